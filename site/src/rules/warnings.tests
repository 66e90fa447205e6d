import ./crops { Crop, Staple }
import ./samples {
  Sketch, garlic, pumpkins, random_garden, sketched_garden, square_meter, square_meter_of,
  this_season,
}
import ./season { usual_frosts }

fn troubles(patches: [Patch]) -> List<(Int, Trouble)> {
  warnings_in(this_season, patches).map(it => (it.patch.id, it.trouble))
}

test "a conflict is listed once, and before other troubles" {
  early_beans = square_meter(1, :beans, 200, "2027-04-01")
  lettuce = square_meter(2, :lettuce, 0, "2027-04-01")
  expect troubles([early_beans, lettuce, square_meter(3, :peas, 50, "2027-05-01")])
    == [(3, :conflict(lettuce)), (1, :too_early)]
}

test "a conflict with a patch from last year is listed, whichever was drawn first" {
  leeks = Patch { ..square_meter(each(1, 3), :leeks, 0, "2026-07-01"), picking: 200 }
  expect troubles([leeks, square_meter(2, :peas, 0, "2027-04-01")]) == [(2, :conflict(leeks))]
}

test "a relative counts if it grew on the same ground last year, or earlier this year" {
  kale = square_meter(1, :kale, 0, "2027-07-01")
  radishes = square_meter(2, :radishes, 99, each("2026-01-01", "2027-04-01"))
  expect troubles([kale, radishes]) == [(1, :repeat(radishes))]
}

test "a relative that stood into last year counts too" {
  winter_kale = square_meter(2, :kale, 0, "2025-10-01")
  expect troubles([square_meter(1, :cabbage, 0, "2027-05-01"), winter_kale])
    == [(1, :repeat(winter_kale))]
}

test "other ground, another family and a year's rest are all fine" {
  expect troubles([
    square_meter(1, :tomatoes, 0, "2027-05-20"),
    square_meter(2, :potatoes, 100, "2026-05-01"),
    square_meter(3, :beans, 0, "2026-05-10"),
    square_meter(4, :potatoes, 0, "2025-05-01"),
  ]).is_empty()
}

test "beans are too early until a week after the spring frost" {
  expect troubles([square_meter(1, :beans, 0, "2027-05-01")]) == [(1, :too_early)]
  expect troubles([square_meter(1, :beans, 0, "2027-05-02")]).is_empty()
}

test "a crop that matures on the day of the frost is too late" {
  expect troubles([square_meter(1, :beans, 0, "2027-08-21")]) == [(1, :too_late)]
  expect troubles([square_meter(1, :beans, 0, "2027-08-20")]) == [(1, :cut_short)]
}

test "the frost cuts short the seven tender crops, and no others" {
  cut_short = Staple.all.filter(crop => {
    troubles([Patch { ..square_meter(1, crop, 0, "2027-06-01"), picking: 365 }])
      .has((1, :cut_short))
  })

  expect cut_short == [:beans, :tomatoes, :peppers, :zucchini, :cucumbers, :corn, :basil]
}

test "a patch that's narrower than its spacing has no plants" {
  expect troubles([Patch { ..square_meter(1, :beans, 0, "2027-06-01"), spacing: 101 }])
    == [(1, :no_plants)]
}

test "a crop with a family of its own repeats itself, and no other such crop" {
  alone = Crop { ..pumpkins, family: :own }
  (last_year, this_year) =
    (square_meter_of(1, alone, 0, "2026-05-20"), square_meter_of(2, alone, 0, "2027-05-20"))
  expect troubles([last_year, this_year]) == [(2, :repeat(last_year))]
  for other in [Crop(:zucchini), Crop { ..alone, id: :own(7), label: "Gourds" }] {
    expect troubles([square_meter_of(1, other, 0, "2026-05-20"), this_year]).is_empty()
  }
}

test "a crop that stands the winter is never too late, but may be too early" {
  expect troubles([square_meter_of(1, garlic, 0, each("2027-03-14", "2027-10-20", "2027-12-31"))])
    .is_empty()
  expect troubles([square_meter_of(1, garlic, 0, "2027-03-13")]) == [(1, :too_early)]
  expect troubles([square_meter_of(1, Crop { ..garlic, hardiness: :hardy }, 0, "2027-10-20")])
    == [(1, :too_late)]
}

// Each 20 cm square that a patch covers, on each of its days.
fn squares_and_days(patch: Patch) -> (Set<(Int, Int)>, Set<Int>) {
  var squares = Set<(Int, Int)>(), days = Set<Int>()
  for x in patch.ground.x.start..patch.ground.x.end by 20 {
    for y in patch.ground.y.start..patch.ground.y.end by 20 { squares.add((x, y)) }
  }

  for n in 0..patch.growing + patch.picking { days.add(patch.planted.day_number() + n) }
  (squares, days)
}

test "each pair that shares a square and a day is listed exactly once" (sketches: [Sketch; 5]) {
  patches = sketched_garden(sketches).patches
  found = troubles(patches)
  for index, one in patches {
    for other in patches[..index] {
      (mine, theirs) = (squares_and_days(one), squares_and_days(other))
      shares = mine.0.any(it => theirs.0.has(it)) and mine.1.any(it => theirs.1.has(it))
      is_this_year = max(one.planted.year, other.planted.year) == 2027
        or mine.1.any(it => theirs.1.has(it) and Date.from_day_number(it).year == 2027)
      listed =
        found.count(it => it == (one.id, :conflict(other)) or it == (other.id, :conflict(one)))
      expect listed == if shares and is_this_year { 1 } else { 0 }
    }
  }
}

test "no warning is listed twice, and the conflicts come first" (seed: u32) {
  garden = random_garden(seed, 2027)
  listed = warnings_in(Season(2027, garden.frosts), garden.patches)
  for index, warning in listed {
    expect not listed[..index].has(warning)
    expect (warning.trouble is :conflict(_))
      == (index < listed.count(it => it.trouble is :conflict(_)))
  }
}
