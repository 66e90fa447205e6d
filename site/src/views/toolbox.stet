// The things to draw with: a spade for beds, and seeds of each crop.
import icons { Icon }
import text_search
import widgets/combobox { Combobox }
import widgets/toasts
import ../panels/crop_dialog { CropDialog }
import ../rules/crops { Crop }
import ../state/hand
import ../state/notebook
import ./plant_art { CropIcon }

pub view Toolbox() {
  live chosen = hand.chosen_crop?.id

  // Seeds that were just added or found may be far down the list.
  task show_chosen {
    restart on @chosen
    if @chosen is not none { Window.scroll_into_view("chosen-seeds") }
  }

  <section class="toolbox" aria-label="Tools">
    <button class="spade" aria-pressed={hand.choice == :spade} on.click={hand.toggle(:spade)}>
      <Icon name={icons.shovel}/>"Draw a bed"
    </button>
    <AddCropButton/>
    <CropFinder/>
    <div class="seeds">
      for crop in notebook.crops {
        <button
          id={if @chosen == crop.id { "chosen-seeds" } else { none }}
          class="plain family-{crop.family.name}"
          aria-pressed={hand.choice == :seeds(crop.id)}
          on.click={hand.toggle(:seeds(crop.id))}
        >
          <CropIcon picture={crop.picture}/><span>{crop.label}</span>
        </button>
      }
    </div>
  </section>
}

view AddCropButton() {
  var is_adding = false

  fn open() {
    if notebook.saved.catalog.is_full() {
      toasts.show(notebook.crop_refusal_text(:too_many), kind: :warning)
    } else {
      @is_adding = true
    }
  }

  <button class="add-crop" on.click={open()}><Icon name={icons.plus}/>"Add a crop"</button>
  if @is_adding { <CropDialog on.close={@is_adding = false}/> }
}

view CropFinder() {
  var typed = ""

  // A name that's typed in full comes before the longer ones that have it.
  live found = notebook.crops
    .filter(crop => text_search.contains(crop.label, @typed.trim()))
    .sorted_by(crop => not text_search.equals_no_case(crop.label, @typed.trim()))

  // The focus leaves the field, or a phone's keyboard would cover the map.
  fn pick(crop: Crop) {
    @typed = ""
    hand.choose(:seeds(crop.id))
    Window.focus("chosen-seeds")
  }

  <div class="finder">
    <Combobox
      aria-label="Find a crop"
      placeholder="Find a crop"
      text={@typed}
      options={@found}
      mode={:auto_highlight}
      option_class="found-crop"
      on.input={@typed = value}
      on.pick={pick(value)}
    >
      view row(crop) {
        <CropIcon picture={crop.picture}/><span>{crop.label}</span>
      }
    </Combobox>
  </div>
}
