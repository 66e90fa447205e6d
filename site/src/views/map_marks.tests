import test_tabs { BrowserTab, css, open_tab }
import time { Date }
import ../gardener { box_of, half_bed, half_bed_of, open_garden, open_saved }
import ../rules/samples { garlic, random_garden }

with test_tabs

// The labels that have a crop and a year.
const dated = "#map :is(.last-year, .relative) .tag"

test "last year has what was still standing on its New Year's Day, under the year of its planting" {
  (patch, labels): (Patch, List<Text>) = each(
    (half_bed_of(garlic, "2025-10-20"), ["Garlic 2025"]),
    (half_bed(:leeks, "2025-08-27"), ["Leeks 2025"]),
    (half_bed(:leeks, "2025-08-26"), []),
  )
  tab = open_garden([patch])
  tab.click("Show last year")
  expect tab.texts(css(dated)) == labels and tab.count(css(".last-year")) == labels.size
  tab.click("Next year")
  expect tab.count(css(dated)) == 0 and tab.count(css(".last-year")) == 0
}

test "in any garden, last year has just the patches that were in the ground on one of its days" {
  set_time_limit(120s)
  garden = random_garden(each(0..6), 2027, patches: 12)
  tab = open_saved(garden)
  tab.click("Show last year")
  for year in 2027..=2030 {
    grown = garden.patches.filter(patch => {
      dates = patch.planted.through(Date.from_day_number(patch.days().end - 1))
      dates.any(date => date.year == year - 1)
    })

    drawn = List.filled_by(
      tab.count(css(".last-year")),
      n => box_of(tab, ":nth-child({n + 1} of .last-year) > rect"),
    )
    expect drawn == grown.map(it => {
      "{it.ground.x.start + 1} {it.ground.y.start + 1} {it.ground.width() - 2} {it.ground.depth() - 2}"
    })

    tab.click("Next year")
  }
}
