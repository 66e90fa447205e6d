import test_tabs { css }
import ../gardener { half_bed, open_garden }
import ../rules/patch { Patch }

with test_tabs

const winter_onions = Patch { ..half_bed(:onions, "2027-09-27"), growing: 260 }
const last_years_leeks = Patch { ..half_bed(:leeks, "2026-07-01"), picking: 200 }

test "a harvest in the next year has its year, in the warning and in the panel" {
  tab = open_garden([winter_onions])
  expect tab.texts(css(".warnings small"))
    == ["The first harvest is Jun 13, 2028, and the frost is Oct 15."]
  tab.click(css(".bar"))
  expect tab.texts(css(".facts dd")) == ["240", "Jun 13, 2028", "Jun 26, 2028"]
}

test "which of a patch's dates have a year depends on the year that's shown" {
  tab = open_garden([last_years_leeks])
  expect tab.name_of(css(".bar")) == "Leeks, Jul 1, 2026 – Apr 26"
  tab.click(css(".bar"))
  expect tab.texts(css(".facts dd")) == ["104", "Oct 9, 2026", "Apr 26"]
  expect tab.name_of(css(".patch")) == "Leeks planted Jul 1, 2026"
  tab.click("Previous year")
  expect tab.texts(css(".facts dd")) == ["104", "Oct 9", "Apr 26, 2027"]
  expect tab.name_of(css(".bar")) == "Leeks, Jul 1 – Apr 26, 2027"
}
