import json
import test_tabs { BrowserTab, css, open_tab }
import ../gardener { choose_seeds, enter, open_garden, saved_garden }
import ../rules/example { example_garden }
import ../rules/samples { date, garden_with }
import ../rules/season { Frosts }

with test_tabs

test "a frost date is kept for every year, but can't cross the other one" {
  tab = open_tab("/")
  enter(tab, "First autumn frost", "2027-11-03")
  tab.type("Last spring frost", "2027-11-03")
  expect tab.is_visible("Choose Jan 1 to Nov 2, 2027.")
  tab.click("Next year")
  expect tab.value("Last spring frost") == "2028-04-25"
    and tab.value("First autumn frost") == "2028-11-03"
}

test "the planting day is any day at first, and one that's chosen is the same in every year" {
  tab = open_tab("/")
  expect tab.texts(css(".panel option"))
    == ["Any day", "Monday", "Tuesday", "Wednesday", "Thursday", "Friday", "Saturday", "Sunday"]
  expect tab.value("Planting day") == "any_day"
  tab.type("Planting day", "Saturday")
  tab.click("Next year")
  expect tab.value("Planting day") == "saturday"
}

test "choosing a day leaves the example as it is, and is one step for Undo" {
  tab = open_tab("/")
  tab.type("Planting day", "Saturday")
  expect saved_garden(tab).patches == example_garden(2027).patches
  expect tab.is_visible("Start my own garden") and tab.is_visible("1 thing to look at")
  tab.click("Undo")
  expect tab.value("Planting day") == "any_day" and tab.is_disabled("Undo")
  tab.click("Redo")
  expect tab.value("Planting day") == "saturday"
}

test "two tabs share the planting day" {
  (first, second) = (open_tab("/"), open_tab("/"))
  first.type("Planting day", "Saturday")
  expect second.value("Planting day") == "saturday"
  second.type("Planting day", "Monday")
  expect first.value("Planting day") == "monday" and first.is_disabled("Undo")
}

test "a day isn't saved over another tab's work, and the field doesn't go on showing it" {
  tab = open_tab("/")
  tab.store(:local, "garden", json.encode(garden_with([])), is_heard: false)
  tab.type("Planting day", "Saturday")
  expect saved_garden(tab) == garden_with([]) and tab.value("Planting day") == "any_day"
}

test "Help mentions the planting day, which is in sight when it opens" {
  set_time_limit(120s)
  tab = open_tab("/")
  tab.click("Help")
  expect tab.has_text(css("dialog li:first-child"), "Planting day")
  expect tab.bounding_box(css("dialog li:first-child")).y > tab.bounding_box(css("dialog")).y
}

fn frosts_shown(tab: BrowserTab) -> (Text, Text) {
  (tab.value("Last spring frost"), tab.value("First autumn frost"))
}

test "a spring frost of Feb 29 outlasts a change to the autumn one in a year without that day" {
  set_time_limit(120s)
  tab = open_tab("/")
  tab.click("Next year")
  enter(tab, "Last spring frost", "2028-02-29")
  tab.click("Previous year")
  expect tab.value("Last spring frost") == "2027-02-28"
  enter(tab, "First autumn frost", "2027-11-01")
  tab.click("Next year")
  for _ in 0..2 {
    expect frosts_shown(tab) == ("2028-02-29", "2028-11-01")
    choose_seeds(tab, "Tomatoes")
    expect tab.texts(css(".facts dd"))[2] == "Mar 14"
    tab.reload()
  }

  tab.click("Previous year")
  enter(tab, "Last spring frost", "2027-02-27")
  tab.click("Next year")
  expect frosts_shown(tab) == ("2028-02-27", "2028-11-01")
}

test "so does an autumn frost of Feb 29 outlast a change to the spring one" {
  set_time_limit(120s)
  tab = open_garden([], frosts: Frosts { spring: date("2028-01-10"), autumn: date("2028-02-29") })
  enter(tab, "Last spring frost", "2027-01-05")
  tab.click("Next year")
  expect frosts_shown(tab) == ("2028-01-05", "2028-02-29")
}
