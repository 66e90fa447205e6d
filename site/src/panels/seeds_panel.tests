import test_tabs { css, open_tab }
import ../gardener { choose_seeds, edit_crop, half_bed_of, open_garden, saved_garden }
import ../rules/patch { Patch }
import ../rules/samples { pumpkins }

with test_tabs

test "a seed packet gives its crop's figures, and the week that it would go in" {
  tab = open_tab("/")
  tab.click(css(".seeds button", text: "Corn"))
  expect tab.texts(css(".facts dd")) == ["30 cm", "80 days", "May 9"]
  expect tab.texts(css(".panel p strong")) == ["Jul 26 – Aug 1"]
}

const still_planted = "This crop can't be removed while it's planted."

test "a crop is renamed in every year, and is only removed after its patch, and both come back" {
  set_time_limit(120s)
  tab = open_garden([half_bed_of(pumpkins, "2026-05-20")])
  choose_seeds(tab, "Pumpkins")
  tab.click("Remove crop")
  expect tab.is_visible("{still_planted} 1 patch has it, in 2026.") and tab.is_disabled("Undo")

  edit_crop(tab, "Pumpkins", [("Name", "Winter squash")])
  renamed = saved_garden(tab)
  tab.click("Previous year")
  tab.click("Seedlings & dates")
  expect tab.texts(css(".counts li")) == ["2 Winter squash"]
  tab.click("Plan")
  tab.click(css(".bar", text: "Winter squash"))
  tab.click("Remove patch")
  choose_seeds(tab, "Winter squash")
  tab.click("Remove crop")
  expect tab.count(css(".seeds button")) == 21

  tab.click("Undo")
  expect tab.count(css(".seeds button")) == 22 and tab.count(css(".bar")) == 0
  tab.click("Undo")
  expect saved_garden(tab) == renamed and tab.texts(css(".bar")) == ["Winter squash"]
}

test "a refusal counts every patch of the crop, and names each year once, in order" {
  dates = ["2029-05-20", "2020-05-20", "2029-09-20"]
  tab = open_garden(List.filled_by(3, id => Patch { ..half_bed_of(pumpkins, dates[id]), id }))
  choose_seeds(tab, "Pumpkins")
  tab.click("Remove crop")
  expect tab.is_visible("{still_planted} 3 patches have it, in 2020 and 2029.")
}

test "undoing a change to a crop doesn't turn to the year of its patch" {
  tab = open_garden([half_bed_of(pumpkins, "2026-05-20")])
  edit_crop(tab, "Pumpkins", [("Spacing", "90")])
  tab.click("Undo")
  expect tab.texts(css(".year, .facts dd")) == ["2027", "100 cm", "100 days", "May 9"]
}
