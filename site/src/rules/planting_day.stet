// The day of the week that the page picks planting dates for. A date that's typed can be any day.

pub table PlantingDay | label: Str {
  any_day             | "Any day"
  monday              | "Monday"
  tuesday             | "Tuesday"
  wednesday           | "Wednesday"
  thursday            | "Thursday"
  friday              | "Friday"
  saturday            | "Saturday"
  sunday              | "Sunday"
}
