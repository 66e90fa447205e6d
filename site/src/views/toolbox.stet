// The things to draw with: a spade for beds, and seeds of each crop.
import icons { Icon }
import widgets/toasts
import ../panels/crop_dialog { CropDialog }
import ../state/hand
import ../state/notebook
import ./plant_art { CropIcon }

pub view Toolbox() {
  <section class="toolbox" aria-label="Tools">
    <button class="spade" aria-pressed={hand.choice == :spade} on.click={hand.toggle(:spade)}>
      <Icon name={icons.shovel}/>"Draw a bed"
    </button>
    <AddCropButton/>
    <div class="seeds">
      for crop in notebook.crops {
        <button
          class="plain family-{crop.family.name}"
          aria-pressed={hand.choice == :seeds(crop.id)}
          on.click={hand.toggle(:seeds(crop.id))}
        >
          <CropIcon picture={crop.picture}/><span>{crop.label}</span>
        </button>
      }
    </div>
  </section>
}

view AddCropButton() {
  var is_adding = false

  fn open() {
    if notebook.saved.catalog.is_full() {
      toasts.show(notebook.crop_refusal_text(:too_many), kind: :warning)
    } else {
      @is_adding = true
    }
  }

  <button class="add-crop" on.click={open()}><Icon name={icons.plus}/>"Add a crop"</button>
  if @is_adding { <CropDialog on.close={@is_adding = false}/> }
}
