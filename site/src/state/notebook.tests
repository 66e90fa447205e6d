import json
import test_tabs { css, open_tab }
import ../gardener { drag_across, place_of, point, press_at }
import ../rules/samples { garden_with }

with test_tabs

test "two tabs work on one garden, and neither undoes the other's work" {
  (first, second) = (open_tab("/"), open_tab("/"))
  drag_across(first, (580, 200), (580, 280))
  expect first.is_enabled("Undo")
  drag_across(second, (580, 100), (580, 130))
  expect place_of(first, "zucchini") == "500 80" and place_of(second, "cabbage") == "500 220"
  expect first.is_disabled("Undo")
}

test "a drag comes to nothing if another tab changes the garden meanwhile, heard or not" {
  tab = open_tab("/")
  press_at(tab, 580, 200)
  point(tab, 580, 280)
  theirs = json.encode(garden_with([]))
  tab.store(:local, "garden", theirs, is_heard: each(true, false))
  tab.pointer_up()
  expect tab.stored(:local, "garden") == theirs and tab.texts(css(".bed text")) == ["Long bed"]
}
