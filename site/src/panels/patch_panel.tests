import test_tabs { css, open_tab, wait }
import ../gardener { drag_across, enter, place_of, plants_drawn }

with test_tabs

test "spacing, rows and size change the plants that are drawn and counted" {
  tab = open_tab("/")
  tab.press_in("Tomatoes planted May 10", "enter")
  expect tab.texts(css(".facts dd")) == ["8", "Jul 24", "Sep 17"]
  enter(tab, "Spacing", "32")
  expect tab.texts(css(".segmented small")) == ["18", "22"] and plants_drawn(tab, "tomatoes") == 18
  tab.click("Staggered rows")
  expect tab.texts(css(".facts dd"))[0] == "22" and plants_drawn(tab, "tomatoes") == 22
  enter(tab, "Width", "100")
  enter(tab, "Depth", "900")
  expect tab.value("Depth") == "120" and plants_drawn(tab, "tomatoes") == 10
}

test "the dates follow the growing time, and the map follows the patch" {
  tab = open_tab("/")
  tab.press_in("Tomatoes planted May 10", "enter")
  enter(tab, "Growing time", "60")
  enter(tab, "Harvest lasts", "10")
  enter(tab, "Planting date", "2027-05-20")
  expect tab.texts(css(".facts dd")) == ["8", "Jul 19", "Jul 28"]
  expect tab.texts(css(".week-label")) == ["May 17 – May 23"]
}

test "an entry that makes no sense changes nothing" {
  set_time_limit(120s)
  (field, text) = each(
    ("Spacing", "0"),
    ("Spacing", ""),
    ("Growing time", "-5"),
    ("Width", "0"),
    ("Planting date", "0027-05-10"),
  )
  tab = open_tab("/")
  tab.press_in("Tomatoes planted May 10", "enter")
  before = tab.value(field)
  enter(tab, field, text)
  tab.focus("Remove patch")
  expect tab.is_disabled("Undo") and tab.value(field) == before
}

test "a spacing that's typed just before a drag isn't lost" {
  tab = open_tab("/")
  tab.click("Cabbage planted May 10")
  tab.type("Spacing", "60")
  drag_across(tab, (580, 200), (580, 280))
  expect place_of(tab, "cabbage") == "500 220" and tab.value("Spacing") == "60"
}

test "a spacing that's typed goes to its own patch when another is clicked" {
  tab = open_tab("/")
  tab.click("Tomatoes planted May 10")
  tab.type("Spacing", "60")
  tab.click("Kale planted Jun 14")
  expect plants_drawn(tab, "tomatoes") == 6 and tab.value("Spacing") == "40"
}

test "a very dense patch has a dot for each plant" {
  tab = open_tab("/")
  tab.press_in("Carrots planted May 10", "enter")
  enter(tab, "Spacing", "3")
  expect tab.texts(css(".facts dd"))[0] == "920"
  expect (tab.attribute(css(".dots"), "d") else "").bytes.count(byte => byte == 'M') == 23 * 40
}

test "a date that's picked takes effect after a moment, without Enter" {
  tab = open_tab("/")
  tab.press_in("Tomatoes planted May 10", "enter")
  tab.type("Planting date", "2027-05-21")
  wait(1s)
  expect tab.is_visible("Tomatoes planted May 21")
  tab.click("Undo")
  expect tab.value("Planting date") == "2027-05-10" and tab.is_disabled("Undo")
}
