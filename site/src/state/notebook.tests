import json
import test_tabs { css, open_tab }
import ../gardener {
  drag_across, enter, half_bed, open_garden, place_of, point, press_at, saved_garden,
}
import ../rules/patch { Patch }
import ../rules/samples { garden_with }

with test_tabs

test "two tabs work on one garden, and neither undoes the other's work" {
  (first, second) = (open_tab("/"), open_tab("/"))
  drag_across(first, (580, 200), (580, 280))
  expect first.is_enabled("Undo")
  drag_across(second, (580, 100), (580, 130))
  expect place_of(first, "zucchini") == "500 80" and place_of(second, "cabbage") == "500 220"
  expect first.is_disabled("Undo")
}

test "a drag comes to nothing if another tab changes the garden meanwhile, heard or not" {
  tab = open_tab("/")
  press_at(tab, 580, 200)
  point(tab, 580, 280)
  theirs = json.encode(garden_with([]))
  tab.store(:local, "garden", theirs, is_heard: each(true, false))
  tab.pointer_up()
  expect tab.stored(:local, "garden") == theirs and tab.texts(css(".bed text")) == ["Long bed"]
}

test "a yes to removing one bed doesn't remove another that has since taken its place" {
  tab = open_tab("/")
  tab.press_in("North bed", "enter")
  tab.click("Remove bed")
  tab.store(:local, "garden", json.encode(garden_with([])))
  tab.click("Remove")
  expect saved_garden(tab) == garden_with([])
}

test "each change is saved, touches nothing else, and is undone and redone exactly" {
  set_time_limit(120s)
  last_year = half_bed(:lettuce, "2026-04-01")
  spring = Patch { ..half_bed(:lettuce, "2027-04-01"), id: 2 }
  summer = Patch { ..half_bed(:beans, "2027-06-01"), id: 3 }
  tab = open_garden([last_year, spring, summer])
  first = saved_garden(tab)

  enter(tab, "First autumn frost", "2027-11-03")
  second = saved_garden(tab)
  expect second.patches == first.patches and second.frosts != first.frosts

  tab.click(css(".bar", text: "Lettuce"))
  tab.click("Remove patch")
  third = saved_garden(tab)
  expect third.patches == [last_year, summer]

  tab.click(css(".bar", text: "Beans"))
  enter(tab, "Spacing", "20")
  fourth = saved_garden(tab)
  expect fourth.patches == [last_year, Patch { ..summer, spacing: 20 }]

  for garden in [third, second, first] {
    tab.click("Undo")
    expect saved_garden(tab) == garden
  }

  for garden in [second, third, fourth] {
    tab.click("Redo")
    expect saved_garden(tab) == garden
  }
}
