import ./samples { day, square_meter }

test "lettuce matures in 45 days, and is picked for 14" {
  lettuce = square_meter(1, :lettuce, 0, "2027-04-01")
  expect lettuce.mature_day() == day("2027-05-16")
  expect lettuce.days() == Span { start: day("2027-04-01"), end: day("2027-05-30") }
}

test "the ground is free on the day after the last harvest, and no sooner" {
  lettuce = square_meter(1, :lettuce, 0, "2027-04-01")
  expect lettuce.conflicts_with(square_meter(2, :beans, 0, "2027-05-29"))
  expect not lettuce.conflicts_with(square_meter(2, :beans, 0, "2027-05-30"))
}

test "neighbors can share an edge" {
  lettuce = square_meter(1, :lettuce, 0, "2027-04-01")
  expect lettuce.conflicts_with(square_meter(2, :beans, 99, "2027-04-01"))
  expect not lettuce.conflicts_with(square_meter(2, :beans, 100, "2027-04-01"))
}

test "a crop that stands through the winter is in the way of the next year's" {
  leeks = Patch { ..square_meter(1, :leeks, 0, "2026-07-01"), picking: 180 }
  expect leeks.conflicts_with(square_meter(2, :peas, 0, "2027-03-20"))
}
