// The form for adding or changing a crop, from its seed packet.
import editing { Draft }
import widgets/dialog
import ../rules/crops { Crop, Family, Hardiness, Staple }
import ../rules/edits { Edit }
import ../rules/names { typed_crop_name }
import ../state/hand
import ../state/notebook
import ../views/plant_art { CropIcon }
import ./fields { WithUnit }

// A crop with no name yet, which is otherwise like the staple as this garden has it.
fn started_from(staple: Staple) -> Crop {
  catalog = notebook.saved.catalog
  Crop { ..catalog.staple(staple), id: catalog.next_id(), label: "" }
}

// It adds a crop, unless it's given one to change.
pub view CropDialog(saved: Crop? = none, on.close) {
  live crop = saved else started_from(:lettuce)
  live title = if saved is none { "Add a crop" } else { "Edit {@crop.name()}" }
  var draft = Draft<Crop>.blank().preset((edit new) => new.set(@crop))
  var problem: Text? = none

  fn start_from(staple: Staple) {
    @draft.set(Crop { ..started_from(staple), label: @draft.label.text() })
  }

  fn save(entry: Crop) {
    label = typed_crop_name(@crop.id, entry.label, notebook.crops)
    change = Edit.put_crop(Crop { ..entry, id: @crop.id, label })
    @problem = notebook.objection_to(change)
    if @problem is not none { return Window.scroll_into_view("crop-problem") }
    if hand.apply(change) { on.close() }
  }

  <dialog.AlertDialog class="crop-dialog" aria-label={@title} on.close={on.close()}>
    // If another tab changes the crop, the form starts again from that.
    <form edits={edit @draft} key={saved} on.submit={save(form)} on.input={@problem = none}>
      <header>
        if @draft.picture.value() is some(picture) { <CropIcon picture={picture}/> }
        <h2>{@title}</h2>
      </header>
      <div class="fields">
        if @crop.id is :own(_) {
          <label>"Name" <input autocomplete="off" value={edit @draft.label}/></label>
          <label>
            if saved is none { "Start from" } else { "Picture" }
            <select
              value={edit @draft.picture}
              on.change={if saved is none { start_from(@draft.picture.value() else return) }}
            >
              for staple in Staple.all { <option value={staple.name}>{staple.label}</option> }
            </select>
          </label>
          <KindFields draft={edit @draft}/>
        }
        <FigureFields draft={edit @draft}/>
      </div>
      if saved is not none {
        <small class="muted">
          "Patches that are already drawn keep their own spacing, growing time and length of harvest."
        </small>
      }
      if @crop.id is :staple(staple) {
        <p>
          <button type="button" class="small" on.click={save(Crop(staple))}>
            "Use the usual figures"
          </button>
        </p>
      }
      if @problem is some(text) {
        <p id="crop-problem" class="form-error" role="alert">{text}</p>
      }
      <footer>
        <button type="button" on.click={on.close()}>"Cancel"</button>
        <button class="primary">
          if saved is none { "Add crop" } else { "Save" }
        </button>
      </footer>
    </form>
  </dialog.AlertDialog>
}

view KindFields(edit draft: Draft<Crop>) {
  <label class="wordy">
    "Family"
    <select value={edit @draft.family}>
      for family in Family.all.sorted_by(it => (it == :own, it.label)) {
        <option value={family.name}>"{family.label[..1].upper_ascii()}{family.label[1..]}"</option>
      }
    </select>
  </label>
  <label class="wordy">
    "Hardiness"
    <select value={edit @draft.hardiness}>
      for hardiness in Hardiness.all {
        <option value={hardiness.name}>{hardiness.label}</option>
      }
    </select>
  </label>
}

fn week_text(week: Int) -> Text {
  "{week.abs().with_noun("week", "weeks")} {if week < 0 { "before" } else { "after" }} the spring frost"
}

// Each number has a cell to itself, since its message is put just after its label.
view FigureFields(edit draft: Draft<Crop>) {
  <div>
    <WithUnit label="Spacing" unit="cm">
      <input type="number" aria-label="Spacing" value={edit @draft.spacing}/>
    </WithUnit>
  </div>
  <div>
    <WithUnit label="Growing time" unit="days">
      <input type="number" aria-label="Growing time" value={edit @draft.growing}/>
    </WithUnit>
  </div>
  <div>
    <WithUnit label="Harvest lasts" unit="days">
      <input type="number" aria-label="Harvest lasts" value={edit @draft.picking}/>
    </WithUnit>
  </div>
  <div>
    <WithUnit label="Weeks indoors" unit="weeks">
      <input type="number" aria-label="Weeks indoors" value={edit @draft.indoors}/>
    </WithUnit>
  </div>
  <label class="whole-row">
    "Earliest planting"
    <select value={edit @draft.earliest}>
      for week in -12..=12 { <option value={week}>{week_text(week)}</option> }
    </select>
  </label>
}
