import ./season { Season }
import ./warnings { warnings_in }

test "in any year, the example's only mistake is its peppers" (year: Year) {
  warnings = warnings_in(Season(year, usual_frosts), example_garden(year).patches)
  expect warnings.map(warning => warning.patch.crop) == [Crop(:peppers)]
  expect warnings[0].trouble is :repeat(other) and other.crop == Crop(:potatoes)
}
