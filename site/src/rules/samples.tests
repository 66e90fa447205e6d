// Helpers that the rules' tests share.
import time { Date }
import ./crops { Crop }
import ./garden { Bed, Garden }
import ./patch { Patch }
import ./season { usual_frosts }
import ./space { Ground }

pub fn date(text: Str) -> Date { Date.parse(text) else panic("a test has a wrong date") }

pub fn day(text: Str) -> Int { date(text).day_number() }

// A patch of one square meter, along the top of the garden.
pub fn square_meter(id: Int, crop: Crop, left: Int, planted: Str) -> Patch {
  Patch(id, crop, Ground(left, 0, 100, 100), date(planted))
}

// A garden with one bed, which is three meters by one.
pub fn garden_with(patches: [Patch]) -> Garden {
  var garden = Garden(usual_frosts)
  garden.put_bed(Bed { id: 1, name: "Long bed", ground: Ground(0, 0, 300, 100) })
  for patch in patches { garden.put_patch(patch) }
  garden
}
