// The chosen bed, and the panel for making a new one.
import icons { Icon }
import widgets/toasts
import ../rules/garden { Bed }
import ../rules/names { typed_bed_name }
import ../rules/new_beds { new_bed, spare_ground }
import ../rules/space { Ground }
import ../state/hand
import ../state/notebook
import ./fields { PanelHeading, SizeFields }

fn rename(typed: Str) {
  name = typed_bed_name(typed) else return
  hand.apply(:put_bed(Bed { ..(hand.chosen_bed else return), name }))
}

fn resize(width: Int, depth: Int) {
  bed = hand.chosen_bed else return
  hand.apply(:put_bed(Bed {
    ..bed,
    ground: Ground(bed.ground.x.start, bed.ground.y.start, width, depth),
  }))
}

pub view BedPanel(bed: Bed) {
  <PanelHeading title={bed.name} detail="{(F64(bed.ground.area()) / 10_000.0).to_fixed(1)} m²">
    <Icon name={icons.shovel}/>
  </PanelHeading>
  <label>"Name" <input maxlength="40" value={bed.name} on.change={rename(value)}/></label>
  <div class="fields"><SizeFields ground={bed.ground} on.resize={resize(value.0, value.1)}/></div>
  <p class="muted">
    "Drag the bed by its boards to move it, or by a corner to resize it. To plant it, choose some seeds."
  </p>
  <button class="ghost remove" on.click={hand.remove_chosen()}>
    <Icon name={icons.trash_2}/>"Remove bed"
  </button>
}

fn place_a_bed() {
  match spare_ground(notebook.saved) {
    some(ground) => hand.apply(:put_bed(new_bed(ground, notebook.saved)))
    none => toasts.show("There's no room for another bed with a path round it.", kind: :warning)
  }
}

pub view SpadePanel() {
  <PanelHeading title="A new bed" detail="Drag across the lawn to draw it.">
    <Icon name={icons.shovel}/>
  </PanelHeading>
  <p class="muted">
    "The lawn grows as you add beds to the right or below. You can type an exact size afterward."
  </p>
  <button on.click={place_a_bed()}>"Place one for me"</button>
}
