import test_tabs { BrowserTab, css, open_tab }
import ../gardener { half_bed, half_bed_of, open_garden }
import ../rules/samples { garlic }

with test_tabs

// The labels that have a crop and a year.
const dated = "#map :is(.last-year, .relative) .tag"

test "last year has what was still standing on its New Year's Day, under the year of its planting" {
  (patch, labels): (Patch, List<Text>) = each(
    (half_bed_of(garlic, "2025-10-20"), ["Garlic 2025"]),
    (half_bed(:leeks, "2025-08-27"), ["Leeks 2025"]),
    (half_bed(:leeks, "2025-08-26"), []),
  )
  tab = open_garden([patch])
  tab.click("Show last year")
  expect tab.texts(css(dated)) == labels and tab.count(css(".last-year")) == labels.size
  tab.click("Next year")
  expect tab.count(css(dated)) == 0 and tab.count(css(".last-year")) == 0
}
