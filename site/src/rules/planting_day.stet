// The day of the week that the page picks planting dates for. A date that's typed can be any day.
import time { Date }

// Each day's position is its number as a date's weekday.
pub table PlantingDay | label: Str {
  any_day             | "Any day"
  monday              | "Monday"
  tuesday             | "Tuesday"
  wednesday           | "Wednesday"
  thursday            | "Thursday"
  friday              | "Friday"
  saturday            | "Saturday"
  sunday              | "Sunday"
}

pub fn PlantingDay.allows(self, date: Date) -> Bool {
  claim result == falls_on(self, date.day_number())

  self == :any_day or date.weekday() == Int(self)
}

// The first such day on or after this one.
pub fn PlantingDay.first_from(self, day: Int) -> Int {
  claim day <= result < day + 7 and falls_on(self, result)
  claim every earlier in day..result { not falls_on(self, earlier) }

  if self == :any_day { return day }
  day + (Int(self) - Date.from_day_number(day).weekday()).floor_mod(7)
}

// The claims go by this and not by the table. Day 0 is Thursday, January 1, 1970.
pub spec fn falls_on(planting_day: PlantingDay, day: Int) -> Bool {
  match planting_day {
    :any_day => true
    :thursday => day.floor_mod(7) == 0
    :friday => day.floor_mod(7) == 1
    :saturday => day.floor_mod(7) == 2
    :sunday => day.floor_mod(7) == 3
    :monday => day.floor_mod(7) == 4
    :tuesday => day.floor_mod(7) == 5
    :wednesday => day.floor_mod(7) == 6
  }
}
