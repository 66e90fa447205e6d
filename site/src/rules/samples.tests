// Helpers that the rules' tests share.
import time { Date }
import ./crops { Crop }
import ./garden { Bed, Garden }
import ./patch { Patch }
import ./season { usual_frosts }
import ./space { Ground, Span }

pub fn date(text: Str) -> Date { Date.parse(text) else panic("a test has a wrong date") }

pub fn day(text: Str) -> Int { date(text).day_number() }

// A patch of one square meter, along the top of the garden.
pub fn square_meter(id: Int, crop: Crop, left: Int, planted: Str) -> Patch {
  Patch(id, crop, Ground(left, 0, 100, 100), date(planted))
}

// A garden with one bed, which is three meters by one.
pub fn garden_with(patches: [Patch]) -> Garden {
  var garden = Garden(usual_frosts)
  garden.put_bed(Bed { id: 1, name: "Long bed", ground: Ground(0, 0, 300, 100) })
  for patch in patches { garden.put_patch(patch) }
  garden
}

type Column = Int where 0 <= it < 15
type Row = Int where 0 <= it < 5
type DayOfYear = Int where 0 <= it < 365

// A patch to generate. These lie on a grid of 20 cm, so that they often touch and overlap.
pub data Sketch {
  crop: Crop,
  columns: (Column, Column),
  rows: (Row, Row),
  day: DayOfYear,
  is_last_year: Bool,
}

pub fn sketched_garden(sketches: [Sketch]) -> Garden {
  var garden = garden_with([])
  for id, sketch in sketches {
    ground = Ground {
      x: covering(sketch.columns.0, sketch.columns.1),
      y: covering(sketch.rows.0, sketch.rows.1),
    }

    new_year = day(if sketch.is_last_year { "2026-01-01" } else { "2027-01-01" })
    garden.put_patch(Patch(id, sketch.crop, ground, Date.from_day_number(new_year + sketch.day)))
  }

  garden
}

fn covering(one: Int, other: Int) -> Span {
  Span { start: 20 * min(one, other), end: 20 * max(one, other) + 20 }
}
