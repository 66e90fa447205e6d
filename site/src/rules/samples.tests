// Helpers that the rules' tests share.
import random { Rng }
import time { Date }
import ./crops { Crop, Family, Hardiness, Staple, usual_crops }
import ./garden { Bed, Garden }
import ./patch { Patch, Rows }
import ./season { Frosts, Season, new_year, usual_frosts }
import ./space { Ground, Span, Spell }

pub fn date(text: Str) -> Date { Date.parse(text) else panic("a test has a wrong date") }

pub fn day(text: Str) -> Int { date(text).day_number() }

pub const this_season = Season(2027, usual_frosts)

pub const pumpkins = Crop {
  ..Crop(:zucchini),
  id: :own(1),
  label: "Pumpkins",
  spacing: 100,
  growing: 100,
  picking: 21,
}

pub const garlic = Crop {
  ..Crop(:onions),
  id: :own(2),
  label: "Garlic",
  hardiness: :winter,
  spacing: 15,
  growing: 260,
  indoors: 0,
  earliest: -6,
}

// A gardener's own crop, which is like one of the 21.
pub fn numbered_crop(number: Int) -> Crop {
  Crop { ..usual_crops[number % 21], id: :own(u32(number)), label: "Crop {number}" }
}

// A patch of one square meter, along the top of the garden.
pub fn square_meter_of(id: Int, crop: Crop, left: Int, planted: Str) -> Patch {
  Patch(id, crop, Ground(left, 0, 100, 100), date(planted))
}

pub fn square_meter(id: Int, staple: Staple, left: Int, planted: Str) -> Patch {
  square_meter_of(id, Crop(staple), left, planted)
}

// A spell that's a meter deep, along the top of the garden. It ends the day before `until`.
pub fn spell_across(left: Int, width: Int, from: Str, until: Str) -> Spell {
  Spell { ground: Ground(left, 0, width, 100), days: Span { start: day(from), end: day(until) } }
}

// A garden with one bed, which is usually three meters by one. It knows its patches' crops.
pub fn garden_with(
  patches: [Patch],
  bed: Ground = Ground(0, 0, 300, 100),
  frosts: Frosts = usual_frosts,
) -> Garden {
  var garden = Garden(frosts)
  garden.put_bed(Bed { id: 1, name: "Long bed", ground: bed })
  for patch in patches {
    garden.put_crop(patch.crop)
    garden.put_patch(patch)
  }

  garden
}

// The page wrote this before a gardener could add or change a crop.
pub const saved_with_the_21 = `{"beds":[{"id":1,"name":"Long bed",`
  + `"ground":{"x":{"start":0,"end":300},"y":{"start":0,"end":100}}}],`
  + `"patches":[{"id":4,"crop":"kale",`
  + `"ground":{"x":{"start":200,"end":300},"y":{"start":0,"end":100}},`
  + `"spacing":33,"rows":"square","planted":"2026-05-01","growing":55,"picking":56}],`
  + `"frosts":{"spring":"2000-04-25","autumn":"2000-10-15"}}`

// The page wrote this before there was a planting day.
pub const saved_without_a_day = `{"beds":[{"id":1,"name":"Long bed",`
  + `"ground":{"x":{"start":0,"end":300},"y":{"start":0,"end":100}}}],`
  + `"patches":[{"id":4,"crop":"kale",`
  + `"ground":{"x":{"start":200,"end":300},"y":{"start":0,"end":100}},`
  + `"spacing":40,"rows":"square","planted":"2026-05-01","growing":55,"picking":56}],`
  + `"frosts":{"spring":"2000-04-25","autumn":"2000-10-15"},`
  + `"crops":[{"id":{"own":2},"label":"Garlic","picture":"onions","family":"onion",`
  + `"hardiness":"winter","spacing":15,"growing":260,"picking":14,"indoors":0,"earliest":-6}]}`

type Column = Int where 0 <= it < 15
type Row = Int where 0 <= it < 5
type DayOfYear = Int where 0 <= it < 365

// A patch to generate. These lie on a grid of 20 cm, so that they often touch and overlap.
pub data Sketch {
  staple: Staple,
  columns: (Column, Column),
  rows: (Row, Row),
  day: DayOfYear,
  is_last_year: Bool,
}

pub fn sketched_garden(sketches: [Sketch]) -> Garden {
  var garden = garden_with([])
  for id, sketch in sketches {
    ground = Ground {
      x: covering(sketch.columns.0, sketch.columns.1),
      y: covering(sketch.rows.0, sketch.rows.1),
    }

    first = day(if sketch.is_last_year { "2026-01-01" } else { "2027-01-01" })
    garden.put_patch(
      Patch(id, Crop(sketch.staple), ground, Date.from_day_number(first + sketch.day))
    )
  }

  garden
}

fn covering(one: Int, other: Int) -> Span {
  Span { start: 20 * min(one, other), end: 20 * max(one, other) + 20 }
}

// Up to three beds of any size, which may touch, any frosts, and some crops and figures of the
// gardener's. Its patches have their own figures, and are planted from two years before `year`
// to the one after.
pub fn random_garden(seed: Int, year: Int, patches: Int = 8) -> Garden {
  var rng = random.new(seed)
  var garden = Garden(random_frosts(edit rng))
  for id in 1..=1 + rng.below(3) {
    left = max(garden.right_edge(), 40) + 30 * rng.below(2)
    garden.put_bed(Bed {
      id,
      name: "Bed {id}",
      ground: Ground(left, 50, 30 + rng.below(170), 30 + rng.below(120)),
    })
  }

  for _ in 0..patches { garden.put_patch(random_patch(edit rng, garden, year)) }

  // The crops come last, and take over some of the patches.
  for number in 1..=rng.below(5) {
    crop = random_crop(edit rng, number)
    garden.put_crop(crop)
    for patch in copy garden.patches {
      if rng.below(4) == 0 { garden.put_patch(Patch { ..patch, crop }) }
    }
  }

  garden
}

// It's one of the gardener's own or a staple, with any figures that could be entered.
fn random_crop(edit rng: Rng, number: Int) -> Crop {
  staple = usual_crops[rng.below(21)]
  is_own = rng.below(4) > 0
  hardiness = if is_own { Hardiness.all[rng.below(Hardiness.all.size)] } else { staple.hardiness }
  Crop {
    id: if is_own { :own(u32(number)) } else { staple.id },
    label: if is_own { "Crop{number}" } else { staple.label },
    picture: staple.picture,
    family: if is_own { Family.all[rng.below(Family.all.size)] } else { staple.family },
    hardiness,
    spacing: 3 + rng.below([30, 198][rng.below(2)]),
    growing: 7 + rng.below([60, 359][rng.below(2)]),
    picking: 1 + rng.below([10, 365][rng.below(2)]),
    indoors: rng.below(17),
    earliest: if hardiness == :tender { 1 + rng.below(12) } else { rng.below(25) - 12 },
  }
}

// They're entered in a leap year, and the season can be anything from a day to the whole year.
fn random_frosts(edit rng: Rng) -> Frosts {
  (first, last) = (day("2028-01-01"), day("2028-12-31"))
  spring = first + rng.below(180)
  autumn = last - min(rng.below(last - spring), rng.below(last - spring))
  Frosts { spring: Date.from_day_number(spring), autumn: Date.from_day_number(autumn) }
}

fn random_patch(edit rng: Rng, garden: Garden, year: Int) -> Patch {
  bed = garden.beds[rng.below(garden.beds.size)].ground
  first = new_year(year + [-2, -1, -1, 0, 0, 0, 0, 1][rng.below(8)]).day_number()
  patch = Patch {
    id: garden.next_patch_id(),
    crop: usual_crops[rng.below(usual_crops.size)],
    ground: Ground { x: random_part(edit rng, bed.x), y: random_part(edit rng, bed.y) },
    spacing: 3 + rng.below([1, 20, 20, 198][rng.below(4)]),
    rows: Rows.all[rng.below(2)],
    planted: Date.from_day_number(first + rng.below(365)),
    growing: 7 + rng.below([60, 359][rng.below(2)]),
    picking: 1 + rng.below([30, 365][rng.below(2)]),
  }

  if garden.patches.is_empty() or rng.below(3) > 0 { return patch }

  // Some sow the same crop on another's ground, within a day of when it's cleared.
  other = garden.patches[rng.below(garden.patches.size)]
  planted = Date.from_day_number(other.days().end - 1 + rng.below(3))
  Patch { ..patch, crop: other.crop, ground: other.ground, planted }
}

fn random_part(edit rng: Rng, whole: Span) -> Span {
  if rng.below(2) == 0 { return whole }
  (one, other) = (rng.below(whole.length()), rng.below(whole.length()))
  Span { start: whole.start + min(one, other), end: whole.start + max(one, other) + 1 }
}
