// The pieces that a patch is drawn from.
import ../rules/patch { Patch }
import ../rules/plants { Plant, plants_in }
import ../rules/space { Ground }
import ./plant_art { leaf_color }

// A patch that has more plants than this draws each as a dot, to keep the page quick.
const most_leafy_plants = 500

pub view Area(ground: Ground, grow: F64 = 0.0, ...rect) {
  <rect
    x={F64(ground.x.start) - grow}
    y={F64(ground.y.start) - grow}
    width={F64(ground.width()) + 2.0 * grow}
    height={F64(ground.depth()) + 2.0 * grow}
    ...
  />
}

pub view Plants(patch: Patch, day: Int) {
  live plants = plants_in(patch)
  live is_ripe = day >= patch.mature_day()

  // This is in millimeters, as the plants' places are.
  live diameter = F64(patch.spacing * 10) * share_of_full_size(patch, day)

  <g
    class="plants"
    data-crop={patch.crop.name()}
    transform="translate({patch.ground.x.start} {patch.ground.y.start}) scale(0.1)"
  >
    if @plants.size > most_leafy_plants {
      <path
        class="dots"
        d={dots(@plants)}
        stroke={leaf_color(patch.crop.picture)}
        stroke-width={@diameter * 0.8}
      />
    } else {
      for index, plant in @plants key index {
        <use
          href="#{if @is_ripe { "ripe" } else { "young" }}-{patch.crop.picture.name}"
          transform="translate({plant.x} {plant.y}) rotate({turn_of(plant)}) scale({(@diameter / 100.0).to_fixed(2)})"
        />
      }
    }
  </g>
}

fn share_of_full_size(patch: Patch, day: Int) -> F64 {
  progress = F64(day - patch.planted.day_number()) / F64(patch.growing)
  0.28 + 0.72 * progress.clamp(0.0, 1.0)
}

// Each plant faces its own way, so that the rows don't look stamped.
fn turn_of(plant: Plant) -> Int { (plant.row * 97 + plant.column * 137) % 360 }

fn dots(plants: [Plant]) -> Text { plants.map(plant => "M{plant.x} {plant.y}h0").join("") }
