import ./samples { date, garlic, square_meter, square_meter_of, this_season }

test "a better date is the nearest one, earlier or later, and there may be none" {
  tomatoes = [square_meter(1, :tomatoes, 0, "2027-06-01")]
  expect better_date(square_meter(2, :lettuce, 0, "2027-04-10"), tomatoes, this_season, :any_day)
    == date("2027-04-03")
  expect better_date(square_meter(2, :beans, 100, "2027-04-10"), tomatoes, this_season, :any_day)
    == date("2027-05-02")
  expect better_date(square_meter(2, :beans, 0, "2027-06-10"), tomatoes, this_season, :any_day)
    is none
}

test "a better date takes no account of a harvest that's cut short" {
  expect better_date(square_meter(1, :tomatoes, 0, "2027-08-10"), [], this_season, :any_day)
    == date("2027-07-31")
  expect better_date(square_meter(1, :tomatoes, 0, "2027-07-26"), [], this_season, :any_day) is none
}

test "a better date is the nearest planting day, or the later of two that are equally near" {
  // This lettuce can go in until Apr 3 or from Jul 30. The Saturdays are Apr 3 and Jul 31, and the
  // Fridays are Apr 2 and Jul 30.
  others = [square_meter(1, :lettuce, 0, "2027-06-01")]
  (planted, planting_day, better) = each(
    ("2027-06-01", PlantingDay.saturday, "2027-04-03"),
    ("2027-06-02", PlantingDay.saturday, "2027-07-31"),
    ("2027-06-01", PlantingDay.friday, "2027-07-30"),
    ("2027-05-28", PlantingDay.sunday, "2027-03-28"),
    ("2027-05-30", PlantingDay.sunday, "2027-08-01"),
  )
  patch = square_meter(2, :lettuce, 0, planted)
  expect better_date(patch, others, this_season, planting_day) == date(better)
}

test "a better date for a crop that stands the winter can be after the frost" {
  kale = square_meter(1, :kale, 0, "2027-07-10")
  expect better_date(square_meter_of(2, garlic, 0, "2027-10-20"), [kale], this_season, :any_day)
    == date("2027-10-29")
}
