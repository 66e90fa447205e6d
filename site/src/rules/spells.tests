import ./patch { Patch }
import ./samples {
  Sketch, day, garden_with, sketched_garden, spell_across, square_meter, this_season,
}
import ./space { Ground, Span, Spot }

test "an empty bed is free for the whole season, whatever grew there last year" {
  garden = garden_with([square_meter(1, :beans, 0, "2026-06-01")])
  expect empty_spells(garden, this_season) == [spell_across(0, 300, "2027-03-14", "2027-10-15")]
}

test "there are empty spells beside, before and after a patch" {
  garden = garden_with([square_meter(1, :beans, 0, "2027-06-01")])
  expect empty_spells(garden, this_season) == [
    spell_across(100, 200, "2027-03-14", "2027-10-15"),
    spell_across(0, 100, "2027-03-14", "2027-06-01"),
    spell_across(0, 100, "2027-08-16", "2027-10-15"),
  ]
}

test "a crop that stands through the winter delays the first empty spell" {
  leeks = Patch { ..square_meter(1, :leeks, 0, "2026-07-01"), picking: 200 }
  expect empty_spells(garden_with([leeks]), this_season)[1]
    == spell_across(0, 100, "2027-04-27", "2027-10-15")
}

test "the empty spells never overlap, and miss no square that's bare for four weeks" (
  sketches: List<Sketch>,
) {
  garden = sketched_garden(sketches)
  spells = empty_spells(garden, this_season)
  for index, spell in spells {
    expect not spells[..index].any(other => other.overlaps(spell))
  }

  accounted_for = spells + garden.patches.map(patch => patch.spell())
  for x in 0..300 by 20 {
    for y in 0..100 by 20 {
      here = accounted_for.filter(spell => spell.ground.has(x, y))
      var missed = 0
      for today in day("2027-03-14")..day("2027-10-15") {
        missed = if here.any(it => it.has(Spot { x, y, day: today })) { 0 } else { missed + 1 }
        expect missed < 28
      }
    }
  }
}
