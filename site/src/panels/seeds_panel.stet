// The crop that's in hand, as the back of its seed packet would describe it.
import icons { Icon }
import ../rules/crops { Crop }
import ../rules/garden { Bed }
import ../rules/new_patches { new_patch }
import ../state/calendar
import ../state/hand
import ../state/notebook
import ../views/plant_art { CropIcon }
import ../views/words { day_text, days_text }
import ./crop_dialog { CropDialog }
import ./fields { PanelHeading }

fn fill(bed: Bed, crop: Crop) {
  hand.apply(
    :put_patch(new_patch(crop, bed.ground, calendar.season, calendar.week, notebook.saved))
  )
}

pub view SeedsPanel(crop: Crop) {
  <PanelHeading title={crop.label} detail={crop.family.label}>
    <CropIcon picture={crop.picture}/>
  </PanelHeading>
  <dl class="facts">
    <div><dt>"Spacing"</dt><dd>"{crop.spacing} cm"</dd></div>
    <div><dt>"Matures in"</dt><dd>"{crop.growing} days"</dd></div>
    <div><dt>"Plant from"</dt><dd>{day_text(calendar.season.earliest_day(crop))}</dd></div>
  </dl>
  <CropButtons key={crop.id} crop={crop}/>
  if notebook.saved.beds.is_empty() {
    <p>"There's nowhere to plant yet. Draw a bed first."</p>
  } else {
    <p>
      "Drag across a bed to plant {crop.name()} in the week of "
      <strong>{days_text(calendar.week)}</strong>
      ". For another week, move the slider."
    </p>
    <p class="muted">
      "Keep off any amber stripes that name a crop and a year. A relative grew there."
    </p>
    <h3>"Or fill a whole bed"</h3>
    <div class="row">
      for bed in notebook.saved.beds {
        <button class="small" aria-label="Fill {bed.name}" on.click={fill(bed, crop)}>
          {bed.name}
        </button>
      }
    </div>
  }
}

view CropButtons(crop: Crop) {
  var is_editing = false

  <div class="row">
    <button class="small" on.click={@is_editing = true}>
      <Icon name={icons.pencil}/>"Edit crop"
    </button>
    if crop.id is :own(_) {
      <button class="ghost small remove" on.click={hand.apply(:remove_crop(crop.id))}>
        <Icon name={icons.trash_2}/>"Remove crop"
      </button>
    }
  </div>
  if @is_editing {
    <CropDialog saved={crop} on.close={@is_editing = false}/>
  }
}
