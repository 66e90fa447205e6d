import test_tabs { css, open_tab }
import ../gardener {
  choose_seeds, click_at, drag_across, edit_crop, half_bed_of, open_garden, saved_garden,
}
import ../rules/patch { Patch }
import ../rules/samples { pumpkins }

with test_tabs

test "a seed packet gives its crop's figures, and the week that it would go in" {
  tab = open_tab("/")
  tab.click(css(".seeds button", text: "Corn"))
  expect tab.texts(css(".facts dd")) == ["30 cm", "80 days", "May 9"]
  expect tab.texts(css(".panel p strong")) == ["Jul 26 – Aug 1"]
}

test "a drag, a click and filling a bed each plant on the planting day of the slider's week" {
  set_time_limit(120s)
  (day, week, label, planted) = each(
    ("Any day", "20", "May 17 – May 23", "2027-05-17"),
    ("Wednesday", "20", "May 17 – May 23", "2027-05-19"),
    ("Saturday", "20", "May 17 – May 23", "2027-05-22"),
    ("Saturday", "0", "Jan 1 – Jan 3", "2027-01-02"),
    ("Saturday", "52", "Dec 27 – Dec 31", "2027-12-27"),
  )
  tab = open_garden([])
  tab.type("Planting day", day)
  tab.type("Week", week)
  expect tab.texts(css(".week-label")) == [label]
  for way in 0..3 {
    choose_seeds(tab, "Lettuce")
    match way {
      0 => drag_across(tab, (41, 51), (240, 170))
      1 => click_at(tab, 100, 100)
      else => tab.click("Fill Long bed")
    }

    expect tab.value("Planting date") == planted
    tab.click("Undo")
  }
}

const still_planted = "This crop can't be removed while it's planted."

test "a crop is renamed in every year, and is only removed after its patch, and both come back" {
  set_time_limit(120s)
  tab = open_garden([half_bed_of(pumpkins, "2026-05-20")])
  choose_seeds(tab, "Pumpkins")
  tab.click("Remove crop")
  expect tab.is_visible("{still_planted} 1 patch has it, in 2026.") and tab.is_disabled("Undo")

  edit_crop(tab, "Pumpkins", [("Name", "Winter squash")])
  renamed = saved_garden(tab)
  tab.click("Previous year")
  tab.click("Seedlings & dates")
  expect tab.texts(css(".counts li")) == ["2 Winter squash"]
  tab.click("Plan")
  tab.click(css(".bar", text: "Winter squash"))
  tab.click("Remove patch")
  choose_seeds(tab, "Winter squash")
  tab.click("Remove crop")
  expect tab.count(css(".seeds button")) == 21

  tab.click("Undo")
  expect tab.count(css(".seeds button")) == 22 and tab.count(css(".bar")) == 0
  tab.click("Undo")
  expect saved_garden(tab) == renamed and tab.texts(css(".bar")) == ["Winter squash"]
}

test "a refusal counts every patch of the crop, and names each year once, in order" {
  dates = ["2029-05-20", "2020-05-20", "2029-09-20"]
  tab = open_garden(List.filled_by(3, id => Patch { ..half_bed_of(pumpkins, dates[id]), id }))
  choose_seeds(tab, "Pumpkins")
  tab.click("Remove crop")
  expect tab.is_visible("{still_planted} 3 patches have it, in 2020 and 2029.")
}

test "undoing a change to a crop doesn't turn to the year of its patch" {
  tab = open_garden([half_bed_of(pumpkins, "2026-05-20")])
  edit_crop(tab, "Pumpkins", [("Spacing", "90")])
  tab.click("Undo")
  expect tab.texts(css(".year, .facts dd")) == ["2027", "100 cm", "100 days", "May 9"]
}
