import test_tabs { css, open_tab, wait }
import ../gardener {
  drag_across, enter, half_bed, open_garden, place_of, plant, plants_drawn, warning_titles,
}

with test_tabs

test "spacing, rows and size change the plants that are drawn and counted" {
  tab = open_tab("/")
  tab.press_in("Tomatoes planted May 10", "enter")
  expect tab.texts(css(".facts dd")) == ["8", "Jul 24", "Sep 17"]
  enter(tab, "Spacing", "32")
  expect tab.texts(css(".segmented small")) == ["18", "22"] and plants_drawn(tab, "tomatoes") == 18
  tab.click("Staggered rows")
  expect tab.texts(css(".facts dd"))[0] == "22" and plants_drawn(tab, "tomatoes") == 22
  enter(tab, "Width", "100")
  enter(tab, "Depth", "900")
  expect tab.value("Depth") == "120" and plants_drawn(tab, "tomatoes") == 10
}

test "the dates follow the growing time, and the map follows the patch" {
  tab = open_tab("/")
  tab.press_in("Tomatoes planted May 10", "enter")
  enter(tab, "Growing time", "60")
  enter(tab, "Harvest lasts", "10")
  enter(tab, "Planting date", "2027-05-20")
  expect tab.texts(css(".facts dd")) == ["8", "Jul 19", "Jul 28"]
  expect tab.texts(css(".week-label")) == ["May 17 – May 23"]
}

test "an entry that makes no sense changes nothing" {
  set_time_limit(120s)
  (field, text) = each(
    ("Spacing", "0"),
    ("Spacing", ""),
    ("Growing time", "-5"),
    ("Width", "0"),
    ("Planting date", "0027-05-10"),
  )
  tab = open_tab("/")
  tab.press_in("Tomatoes planted May 10", "enter")
  before = tab.value(field)
  enter(tab, field, text)
  tab.focus("Remove patch")
  expect tab.is_disabled("Undo") and tab.value(field) == before
}

test "a spacing that's typed just before a drag isn't lost" {
  tab = open_tab("/")
  tab.click("Cabbage planted May 10")
  tab.type("Spacing", "60")
  drag_across(tab, (580, 200), (580, 280))
  expect place_of(tab, "cabbage") == "500 220" and tab.value("Spacing") == "60"
}

test "a spacing that's typed goes to its own patch when another is clicked" {
  tab = open_tab("/")
  tab.click("Tomatoes planted May 10")
  tab.type("Spacing", "60")
  tab.click("Kale planted Jun 14")
  expect plants_drawn(tab, "tomatoes") == 6 and tab.value("Spacing") == "40"
}

test "a very dense patch has a dot for each plant" {
  tab = open_tab("/")
  tab.press_in("Carrots planted May 10", "enter")
  enter(tab, "Spacing", "3")
  expect tab.texts(css(".facts dd"))[0] == "920"
  expect (tab.attribute(css(".dots"), "d") else "").bytes.count(byte => byte == 'M') == 23 * 40
}

test "a date that's picked takes effect after a moment, without Enter" {
  tab = open_tab("/")
  tab.press_in("Tomatoes planted May 10", "enter")
  tab.type("Planting date", "2027-05-21")
  wait(1s)
  expect tab.is_visible("Tomatoes planted May 21")
  tab.click("Undo")
  expect tab.value("Planting date") == "2027-05-10" and tab.is_disabled("Undo")
}

const end_the_harvest = "End the harvest on Oct 14"

test "a harvest that's cut short can be ended before the frost, in one step" {
  tab = open_garden([half_bed(:tomatoes, "2027-07-26")])
  tab.click(css(".bar"))
  tab.click(end_the_harvest)
  expect tab.texts(css(".facts dd")) == ["8", "Oct 9", "Oct 14"]
  expect tab.value("Harvest lasts") == "6" and tab.value("Planting date") == "2027-07-26"
  expect tab.count(css(".warnings li")) == 0 and not tab.is_visible(end_the_harvest)
  tab.click("Undo")
  expect tab.value("Harvest lasts") == "56" and tab.is_disabled("Undo")
  expect tab.is_visible("Frost will cut short the tomatoes") and tab.is_visible(end_the_harvest)
}

test "a harvest can be ended after one day, but not before it begins" {
  tab = open_garden([half_bed(:tomatoes, "2027-07-31")])
  tab.click(css(".bar"))
  tab.click(end_the_harvest)
  expect tab.value("Harvest lasts") == "1"
  tab.click("Undo")
  enter(tab, "Planting date", "2027-08-01")
  expect tab.is_visible("Too late for tomatoes") and not tab.is_visible(end_the_harvest)
}

test "a harvest is cut short, and can be ended, only in the year that it's planted" {
  tab = open_garden([Patch { ..half_bed(:tomatoes, "2026-07-26"), picking: 365 }])
  tab.click(css(".bar"))
  expect tab.count(css(".warnings li")) == 0 and not tab.has_text(css(".panel"), "End the harvest")
  tab.click("Previous year")
  expect tab.is_visible("Frost will cut short the tomatoes")
  tab.click(end_the_harvest)
  expect tab.value("Harvest lasts") == "6"
}

test "ending a harvest goes by a growing time that was typed just before" {
  (growing, lasts) = each(("70", "11"), ("20", "56"), ("81", "56"))
  tab = open_garden([half_bed(:tomatoes, "2027-07-26")])
  tab.click(css(".bar"))
  tab.type("Growing time", growing)
  tab.click(end_the_harvest)
  expect tab.value("Growing time") == growing and tab.value("Harvest lasts") == lasts
}

test "a double click on a better date doesn't go on to end the harvest" {
  set_time_limit(120s)
  tab = open_garden([half_bed(:tomatoes, "2027-08-10")])
  tab.click(css(".bar"))
  first_button = tab.bounding_box("Plant on Jul 31 instead")
  tab.double_click("Plant on Jul 31 instead")
  expect tab.value("Planting date") == "2027-07-31" and tab.value("Harvest lasts") == "56"
  expect tab.bounding_box(end_the_harvest).overlaps(first_button)
}

test "a typed date is kept whatever its day, and the better date is on the planting day" {
  (day, better) = each(("Saturday", "May 15"), ("Any day", "May 9"))
  tab = open_garden([])
  tab.type("Planting day", day)
  plant(tab, "Tomatoes", "2027-04-20")
  expect tab.value("Planting date") == "2027-04-20"
  expect warning_titles(tab) == ["Too early for tomatoes"]
  tab.click("Plant on {better} instead")
  expect tab.is_visible("Tomatoes planted {better}") and warning_titles(tab).is_empty()
}

test "there's no button if none of the dates that would do is a planting day" {
  // These can only go in from Sunday, May 9 to Friday, May 14.
  tab = open_garden([Patch { ..half_bed(:tomatoes, "2027-04-20"), growing: 153, picking: 1 }])
  (day, buttons): (Str, List<Text>) =
    each(("Friday", ["Plant on May 14 instead"]), ("Saturday", []))
  tab.type("Planting day", day)
  tab.click(css(".bar"))
  expect tab.texts(css(".panel > .primary")) == buttons
}

test "a better date mends an overlap even if that makes a repeat" {
  tab = open_garden([
    half_bed(:radishes, "2027-05-10"),
    Patch { ..half_bed(:kale, "2027-05-20"), id: 2 },
  ])
  tab.click(css(".bar", text: "Kale"))
  tab.click("Plant on Jun 14 instead")
  expect tab.count(css(".panel > .primary")) == 0
  tab.click("Close")
  expect warning_titles(tab) == ["Kale after this year’s radishes"]
}
