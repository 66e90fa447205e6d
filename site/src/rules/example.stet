// The garden that a first visit shows. It leaves some spells empty, and has one mistake to find:
// the peppers follow last year's potatoes.
import time { Date }
import ./catalog { Catalog }
import ./crops { Crop, Staple }
import ./garden { Bed, Garden }
import ./patch { Patch, Rows }
import ./season { Year, usual_frosts }
import ./space { Ground }

const beds = [
  Bed { id: 1, name: "North bed", ground: Ground(40, 50, 400, 120) },
  Bed { id: 2, name: "South bed", ground: Ground(40, 230, 400, 120) },
  Bed { id: 3, name: "By the shed", ground: Ground(500, 50, 170, 300) },
]

// Each planting ends with its month and day.
const last_year: List<(Staple, Ground, Rows, Int, Int)> = [
  (:onions, Ground(40, 50, 200, 120), :square, 4, 6),
  (:corn, Ground(240, 50, 200, 120), :staggered, 5, 18),
  (:broccoli, Ground(40, 230, 280, 120), :staggered, 5, 18),
  (:potatoes, Ground(320, 230, 120, 120), :square, 4, 20),
  (:beans, Ground(500, 50, 170, 150), :staggered, 5, 25),
  (:lettuce, Ground(500, 200, 170, 150), :staggered, 6, 15),
]

const this_year: List<(Staple, Ground, Rows, Int, Int)> = [
  (:spinach, Ground(40, 50, 200, 120), :staggered, 3, 15),
  (:tomatoes, Ground(40, 50, 200, 120), :square, 5, 10),
  (:peas, Ground(240, 50, 120, 120), :square, 3, 22),
  (:kale, Ground(240, 50, 120, 120), :square, 6, 14),
  (:basil, Ground(360, 50, 80, 120), :staggered, 5, 31),
  (:beans, Ground(40, 230, 110, 120), :staggered, 5, 24),
  (:carrots, Ground(150, 230, 70, 120), :square, 5, 10),
  (:lettuce, Ground(220, 230, 130, 120), :staggered, 6, 14),
  (:peppers, Ground(350, 230, 90, 120), :square, 5, 17),
  (:zucchini, Ground(500, 50, 170, 90), :square, 5, 17),
  (:cabbage, Ground(500, 140, 170, 130), :staggered, 5, 10),
]

// Its patches have the usual figures, whatever the catalog says.
pub fn example_garden(year: Year, catalog: Catalog = Catalog()) -> Garden {
  build(year, catalog) catch _ { panic("the example breaks the garden's rules") }
}

fn build(year: Year, catalog: Catalog) -> Garden {
  var garden = Garden(usual_frosts, catalog: catalog)
  for bed in beds { garden.put_bed(bed) }
  plant(edit garden, last_year, year - 1)
  plant(edit garden, this_year, year)
  garden
}

fn plant(edit garden: Garden, plantings: [(Staple, Ground, Rows, Int, Int)], year: Int) {
  for (staple, ground, rows, month, day) in plantings {
    patch = Patch(garden.next_patch_id(), Crop(staple), ground, Date { year, month, day })
    garden.put_patch(Patch { ..patch, rows, crop: garden.catalog.staple(staple) })
  }
}
