import ./planting_day { PlantingDay }
import ./samples { date, day, garden_with, random_garden, square_meter }
import ./season { Frosts, usual_frosts }

test "a new patch waits for the warmth, even if the frost then cuts its harvest short" {
  // These peppers would end on Oct 1 if they went in on Monday, but it's too cold until Thursday.
  season = Season(2027, Frosts { spring: date("2027-05-13"), autumn: date("2027-10-02") })
  week = Span { start: day("2027-05-31"), end: day("2027-06-07") }
  patch = new_patch(Crop(:peppers), Ground(0, 0, 100, 100), season, week, garden_with([]))
  expect patch.planted == date("2027-06-03") and patch.picking == 49
  expect troubles_of(patch, [], season) == [:cut_short]
}

test "a week that lacks the planting day still waits for the ground to be cleared" {
  var garden = garden_with([square_meter(1, :lettuce, 0, "2027-10-31")])
  garden.planting_day = :saturday
  season = Season(2027, usual_frosts)
  patch = new_patch(Crop(:kale), garden.patches[0].ground, season, season.week(52), garden)
  expect patch.planted == date("2027-12-29")
}

test "in any garden, the planting day changes just a new patch's date, in a week that has it" (
  seed: u32,
  year: Year,
  planting_day: PlantingDay,
) {
  any_day = random_garden(seed, year)
  var garden = copy any_day
  garden.planting_day = planting_day
  (season, ground) = (Season(year, garden.frosts), garden.beds[0].ground)
  for number in [0, 1, 1 + seed % 50, season.last_week() - 1, season.last_week()] {
    week = season.week(number)
    usual = new_patch(Crop(:beans), ground, season, week, any_day)
    dates = List.filled_by(week.length(), n => Date.from_day_number(week.start + n))
    planted = dates.first_where(it => it.weekday() == Int(planting_day)) else usual.planted
    expect new_patch(Crop(:beans), ground, season, week, garden) == Patch { ..usual, planted }
  }
}
