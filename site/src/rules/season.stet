// The gardening year, with its weeks and its two frost dates.
import time { Date }
import ./crops { Crop }
import ./space { Span }

pub type Year = Int where 2000 <= it <= 2199

// The last frost of spring and the first of autumn. They fall on the same dates every year.
pub data Frosts { spring: Date, autumn: Date } where spring.year == autumn.year and spring < autumn

pub fn Frosts.between(spring: Date, autumn: Date) -> Frosts? {
  claim (result is not none) == (spring.year == autumn.year and spring < autumn)
  claim if result is some(frosts) { frosts.spring == spring and frosts.autumn == autumn }

  if spring.year == autumn.year and spring < autumn { Frosts { spring, autumn } } else { none }
}

pub type Frost = spring | autumn
pub data FrostsCrossed {}

// The frosts with one of them changed, or none if spring's wouldn't come first.
pub fn Frosts.with_frost(self, frost: Frost, entered: Date) -> Frosts? {
  other = if frost == :spring { @autumn } else { @spring }

  // The two are saved in one year, which has to have both days.
  year = if other.month == 2 and other.day == 29 { other.year } else { entered.year }
  (new, kept) = (Date { ..entered, year }, Date { ..other, year })
  if frost == :spring { Frosts.between(new, kept) } else { Frosts.between(kept, new) }
}

// The months and days of the spring and autumn frosts, once one has been entered. That's all that
// any year takes from them.
pub spec fn once_entered(frosts: Frosts, frost: Frost, entered: Date) -> (Int, Int) {
  match frost {
    :spring => (month_and_day(entered), month_and_day(frosts.autumn))
    :autumn => (month_and_day(frosts.spring), month_and_day(entered))
  }
}

// February 29 is 229.
pub spec fn month_and_day(date: Date) -> Int { 100 * Int(date.month) + Int(date.day) }

pub const usual_frosts = Frosts {
  spring: Date { year: 2000, month: 4, day: 25 },
  autumn: Date { year: 2000, month: 10, day: 15 },
}

pub data Season { year: Year, days: Span, spring_frost: Date, autumn_frost: Date }

pub fn Season.new(year: Year, frosts: Frosts) -> Season {
  claim result.year == year
  claim every date: Date { result.days.has(date.day_number()) == (date.year == year) }
  claim is_anniversary(result.spring_frost, frosts.spring, year)
  claim is_anniversary(result.autumn_frost, frosts.autumn, year)

  Season {
    year,
    days: days_of(year),
    spring_frost: in_year(frosts.spring, year),
    autumn_frost: in_year(frosts.autumn, year),
  }
}

pub fn new_year(year: Int) -> Date { Date { year, month: 1, day: 1 } }
pub fn years_end(year: Int) -> Date { Date { year, month: 12, day: 31 } }

pub fn days_of(year: Int) -> Span {
  Span { start: new_year(year).day_number(), end: new_year(year + 1).day_number() }
}

// February 29 becomes the 28th in a year that doesn't have it.
fn in_year(date: Date, year: Year) -> Date {
  Date { year, month: date.month, day: 1 }.with_day(date.day)
}

// Whether a date is the one in `year` that has the same month and day as the one that was entered.
pub spec fn is_anniversary(date: Date, entered: Date, year: Int) -> Bool {
  is_leap_year = year % 4 == 0 and (year % 100 != 0 or year % 400 == 0)
  is_missing = entered.month == 2 and entered.day == 29 and not is_leap_year
  date.year == year
    and date.month == entered.month
    and date.day == if is_missing { 28 } else { entered.day }
}

// The first day that's warm enough to plant a crop.
pub fn Season.earliest_day(self, crop: Crop) -> Int {
  claim result - @spring_frost.day_number() == crop.earliest * 7

  @spring_frost.day_number() + 7 * crop.earliest
}

// The days from when the earliest of the crops can be planted until the day before the autumn
// frost.
pub fn Season.growing_days(self, crops: [Crop]) -> Span? {
  claim if result is some(days) { days.end == @autumn_frost.day_number() }
  claim every day: Int {
    (result is some(days) and days.has(day))
      == (@days.start <= day < @autumn_frost.day_number()
        and any crop in crops { @earliest_day(crop) <= day })
  }

  earliest = try crops.map(crop => @earliest_day(crop)).min()
  Span.between(max(earliest, @days.start), @autumn_frost.day_number())
}

// Weeks run from Monday to Sunday, and are numbered from 0. The first and the last are cut short by
// the ends of the year.
pub fn Season.week(self, number: Int) -> Span {
  require 0 <= number <= @last_week()

  monday = @first_monday() + 7 * number
  Span { start: max(monday, @days.start), end: min(monday + 7, @days.end) }
}

// A day of another year gives the nearest week of this one.
pub fn Season.week_of(self, day: Int) -> Int {
  (day.clamp(@days.start, @days.end - 1) - @first_monday()) / 7
}

pub fn Season.last_week(self) -> Int { @week_of(@days.end - 1) }

fn Season.first_monday(self) -> Int { new_year(@year).monday().day_number() }
