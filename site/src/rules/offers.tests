import ./crops { Staple, usual_crops }
import ./planting_day { PlantingDay }
import ./samples {
  Sketch, day, garden_with, pumpkins, random_garden, sketched_garden, spell_across, square_meter,
  this_season,
}
import ./season { usual_frosts }
import ./space { Ground, Span }
import ./spells { empty_spells }
import ./warnings { warnings_in }

fn offered(spell: Spell, patches: [Patch]) -> List<Staple> {
  offers_for(spell, garden_with(patches), this_season).map(offer => offer.crop.picture)
}

test "late in the season, only the quick crops are offered" {
  expect offered(spell_across(0, 100, "2027-08-29", "2027-10-15"), [])
    == [:spinach, :radishes, :basil]
  expect offered(spell_across(0, 100, "2027-09-13", "2027-10-15"), []) == [:radishes]
  expect offered(spell_across(0, 100, "2027-09-14", "2027-10-15"), []).is_empty()
}

test "a tender crop waits for the warmth, and its harvest is cut short to fit" {
  offers =
    offers_for(spell_across(0, 100, "2027-03-14", "2027-08-01"), garden_with([]), this_season)
  tomatoes = offers.first_where(offer => offer.crop == Crop(:tomatoes)) else panic("no tomatoes")
  expect tomatoes.days() == Span { start: day("2027-05-09"), end: day("2027-08-01") }
  expect tomatoes.growing == 75 and tomatoes.picking == 9
}

test "a narrow strip leaves out the wide crops" {
  strip = spell_across(0, 45, "2027-03-14", "2027-10-15")
  expect left_out_by(:too_wide, usual_crops, strip, garden_with([]), this_season)
    == [Crop(:tomatoes), Crop(:zucchini)]
}

test "a family is left out if it came before, or is planned for afterward" {
  garden =
    garden_with([square_meter(1, :peas, 0, "2026-04-01"), square_meter(2, :leeks, 0, "2028-05-01")])
  expect left_out_by(
    :relative,
    usual_crops,
    spell_across(0, 100, "2027-03-14", "2027-10-15"),
    garden,
    this_season,
  ) == [Crop(:peas), Crop(:beans), Crop(:onions), Crop(:leeks)]
}

test "nothing is offered for ground that's taken or outside the beds, or for after the frost" {
  expect offered(spell_across(0, 100, "2027-05-01", "2027-10-15"), [
    square_meter(1, :peas, 99, "2027-04-01"),
  ]).is_empty()
  expect offered(spell_across(0, 301, "2027-05-01", "2027-10-15"), []).is_empty()
  expect offered(spell_across(0, 100, "2027-05-01", "2027-10-16"), []).is_empty()
}

test "taking any offer adds a patch, and no warning" (sketches: [Sketch; 5]) {
  garden = sketched_garden(sketches)
  before = warnings_in(this_season, garden.patches)
  for spell in empty_spells(garden, this_season) {
    for offer in offers_for(spell, garden, this_season) {
      var planted = copy garden
      planted.put_patch(offer)
      expect planted.patches.size == 6 and warnings_in(this_season, planted.patches) == before
    }
  }
}

test "parsnips need all of their 120 days, and a week of picking" {
  expect offered(spell_across(0, 100, "2027-06-10", "2027-10-15"), []).has(:parsnips)
  expect not offered(spell_across(0, 100, "2027-06-11", "2027-10-15"), []).has(:parsnips)
}

test "a crop that's picked in under a week is offered with its own harvest, given a week's room" {
  var garden = garden_with([])
  crop = Crop { ..pumpkins, picking: each(1, 6) }
  garden.put_crop(crop)
  offer = offers_for(spell_across(0, 100, "2027-06-30", "2027-10-15"), garden, this_season).last()
  expect offer?.crop == crop and offer?.picking == crop.picking
  late = spell_across(0, 100, "2027-07-01", "2027-10-15")
  expect left_out_by(:too_slow, garden.catalog.crops, late, garden, this_season).last() == crop
}

test "in any garden and year, an offer ripens before the entered frost, and troubles no year" (
  seed: u32,
  year: Year,
) {
  garden = random_garden(seed, year)
  (shown, frost) = (Season(year, garden.frosts), garden.frosts.autumn)
  seasons =
    [year - 1, year, year + 1].filter_map(it => Year.of(it)).map(it => Season(it, garden.frosts))
  before = seasons.map(it => warnings_in(it, garden.patches))
  for spell in empty_spells(garden, shown) {
    for offer in offers_for(spell, garden, shown) {
      ripe = Date.from_day_number(offer.planted.day_number() + offer.crop.growing)
      expect offer.planted.year == year
      expect (ripe.year, ripe.month, ripe.day) < (year, frost.month, frost.day)

      var planted = copy garden
      planted.put_patch(offer)
      expect planted.patches == garden.patches + [offer]
      expect seasons.map(it => warnings_in(it, planted.patches)) == before
    }
  }
}

test "an offer that waits for the planting day still needs a week of picking" {
  // Sep 6 is a Monday, and radishes can go in until Sep 13.
  var garden = garden_with([])
  garden.planting_day = :saturday
  offers = offers_for(spell_across(0, 100, "2027-09-06", "2027-10-15"), garden, this_season)
  expect offers.map(it => (it.crop, it.planted.day_number(), it.picking))
    == [(Crop(:radishes), day("2027-09-11"), 9)]

  late = spell_across(0, 100, "2027-09-12", "2027-10-15")
  expect offered(late, []) == [:radishes] and not has_offer(late, garden, this_season)
  expect left_out_by(:too_slow, usual_crops, late, garden, this_season) == usual_crops
}

test "in any garden, the planting day keeps the spells, and only puts off their offers" (
  seed: u32,
  year: Year,
  planting_day: PlantingDay,
) {
  any_day = random_garden(seed, year)
  var garden = copy any_day
  garden.planting_day = planting_day
  season = Season(year, garden.frosts)
  spells = empty_spells(garden, season)
  expect spells == empty_spells(any_day, season)
  for spell in spells {
    var expected = List<Patch>()
    for usual in offers_for(spell, any_day, season) {
      var offer = copy usual
      while planting_day != :any_day and offer.planted.weekday() != Int(planting_day) {
        offer.planted = Date.from_day_number(offer.planted.day_number() + 1)
      }

      days_left = spell.days.end - offer.mature_day()
      if days_left >= 7 {
        expected.push(Patch { ..offer, picking: min(offer.picking, days_left) })
      }
    }

    expect offers_for(spell, garden, season) == expected
  }
}
