// Helpers that the rules' tests share.
import time { Date }
import ./crops { Crop }
import ./patch { Patch }
import ./space { Ground }

pub fn date(text: Str) -> Date { Date.parse(text) else panic("a test has a wrong date") }

pub fn day(text: Str) -> Int { date(text).day_number() }

// A patch of one square meter, along the top of the garden.
pub fn square_meter(id: Int, crop: Crop, left: Int, planted: Str) -> Patch {
  Patch(id, crop, Ground(left, 0, 100, 100), date(planted))
}
