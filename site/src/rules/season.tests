import ./crops { usual_crops }
import ./samples { date, day, garlic }

test "the frosts fall on the same dates every year" {
  season = Season(2027, usual_frosts)
  expect season.spring_frost == date("2027-04-25") and season.autumn_frost == date("2027-10-15")
  expect season.growing_days(usual_crops)
    == Span { start: day("2027-03-14"), end: day("2027-10-15") }
}

test "the growing days start with the earliest of any crop, but not before New Year" {
  crops = usual_crops + [Crop { ..garlic, earliest: -12 }]
  (spring, first) = each(("2027-04-25", "2027-01-31"), ("2027-03-01", "2027-01-01"))
  season = Season(2027, Frosts { spring: date(spring), autumn: date("2027-10-15") })
  expect season.growing_days(crops)?.start == day(first)
}

test "a frost on a leap day falls on February 28 in other years" {
  frosts = Frosts { spring: date("2028-02-29"), autumn: date("2028-11-30") }
  expect Season(2029, frosts).spring_frost == date("2029-02-28")
}

test "the autumn frost has to come after the spring one" {
  expect Frosts.between(date("2027-05-01"), date("2027-05-01")) is none
  expect Frosts.between(date("2027-05-01"), date("2028-10-01")) is none
}

test "each day of a year is in its own week, and the weeks follow each other" (year: Year) {
  season = Season(year, usual_frosts)
  for number in season.days.start..season.days.end {
    expect season.week(season.week_of(number)).has(number)
  }

  for week in 1..=season.last_week() {
    expect season.week(week).start == season.week(week - 1).end
    expect Date.from_day_number(season.week(week).start).weekday() == 1
  }
}

test "a frost of Feb 29 leaves the days on both sides of it to the other one" {
  leap_day = date("2028-02-29")
  early = Frosts { spring: leap_day, autumn: date("2028-10-15") }
  expect early.with_frost(:autumn, date("2027-03-01"))?.spring == leap_day
  expect early.with_frost(:autumn, date("2032-02-29")) is none
  late = Frosts { spring: date("2028-01-10"), autumn: leap_day }
  expect late.with_frost(:spring, date("2100-02-28"))?.autumn == leap_day
}
