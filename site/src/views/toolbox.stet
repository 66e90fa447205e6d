// The things to draw with: a spade for beds, and seeds of each crop.
import icons { Icon }
import ../rules/crops { Crop, usual_crops }
import ../state/hand
import ./plant_art { CropIcon }

pub view Toolbox() {
  <section class="toolbox" aria-label="Tools">
    <button class="spade" aria-pressed={hand.choice == :spade} on.click={hand.toggle(:spade)}>
      <Icon name={icons.shovel}/>"Draw a bed"
    </button>
    <div class="seeds">
      for crop in usual_crops {
        <button
          class="plain family-{crop.family.name}"
          aria-pressed={hand.choice == :seeds(crop)}
          on.click={hand.toggle(:seeds(crop))}
        >
          <CropIcon picture={crop.picture}/>{crop.label}
        </button>
      }
    </div>
  </section>
}
