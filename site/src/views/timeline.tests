import test_tabs { BrowserTab, css, open_tab }
import ../gardener { half_bed, open_garden, warning_titles }

with test_tabs

// Presses on a crop's bar, and moves the pointer by some days without letting go.
fn slide(tab: BrowserTab, crop: Str, days: F64) {
  (year, bar) = (tab.bounding_box(css(".backdrop")), tab.bounding_box(css(".bar", text: crop)))
  tab.point_at(css(".app"), bar.x + 20.0, bar.y + 8.0)
  tab.pointer_down()
  tab.point_at(css(".app"), bar.x + 20.0 + days * year.width / 365.0, bar.y + 8.0)
}

test "clicking a bar turns to a week that has its patch" {
  tab = open_tab("/")
  tab.click("Spinach, Mar 15 – May 7")
  expect tab.texts(css(".week-label")) == ["Mar 15 – Mar 21"] and tab.value("Spacing") == "15"
}

test "a bar slides by whole weeks, and shows a conflict before it's let go" {
  set_time_limit(120s)
  tab = open_tab("/")
  slide(tab, "Kale", -15.0)
  expect tab.texts(css(".bar.tone-conflict")) == ["Peas", "Kale"] and tab.is_disabled("Undo")
  tab.pointer_up()
  expect tab.value("Planting date") == "2027-05-31"
}

test "a bar can't be slid out of its year, but its crop can stand into the next" {
  set_time_limit(120s)
  tab = open_tab("/")
  slide(tab, "Kale", 300.0)
  tab.pointer_up()
  expect tab.value("Planting date") == "2027-12-31"
  tab.click("Next year")
  expect tab.name_of(css(".bar")) == "Kale, Dec 31, 2027 – Apr 19"

  // From the next year, it can be chosen but not slid.
  slide(tab, "Kale", -150.0)
  tab.pointer_up()
  tab.click("Kale, Dec 31, 2027 – Apr 19")
  expect tab.texts(css(".year")) == ["2028"] and tab.texts(css(".patch-name")) == ["Kale"]
}

test "a patch keeps its date when a day is chosen, and still slides by whole weeks" {
  set_time_limit(120s)
  tab = open_garden([half_bed(:lettuce, "2027-05-10")])
  tab.type("Planting day", "Saturday")
  expect tab.name_of(css(".bar")) == "Lettuce, May 10 – Jul 7" and warning_titles(tab).is_empty()
  slide(tab, "Lettuce", 7.0)
  tab.pointer_up()
  expect tab.value("Planting date") == "2027-05-17"
  expect warning_titles(tab).is_empty() and not tab.has_text(css(".panel"), "instead")
  tab.click("Undo")
  tab.click("Undo")
  expect tab.value("Planting date") == "2027-05-10" and tab.is_disabled("Undo")
  tab.click("Close")
  expect tab.value("Planting day") == "any_day"
}

test "the week and the frosts are marked on their own days" {
  set_time_limit(120s)
  tab = open_tab("/")
  year = tab.bounding_box(css(".backdrop"))
  day_width = year.width / 365.0
  marks = tab.bounding_boxes(css(".frosty, .needle"))
  expect marks.map(box => ((box.x - year.x) / day_width).round()) == [0.0, 287.0, 206.0]
  expect marks.map(box => (box.width / day_width).round()) == [115.0, 78.0, 7.0]
}

test "the tomatoes' bar darkens after 75 of its 131 days" {
  style = open_tab("/").attribute(css(".bar", text: "Tomatoes"), "style") else ""
  expect style.contains("57%")
}

test "a free bar gives its size where that fits, and never cuts it off" {
  set_time_limit(120s)
  tab = open_tab("/")
  south_bed = css("[aria-label='Timeline of South bed'] .spell-bar")
  expect tab.texts(south_bed) == [
    "+ 130 × 120 cm", "+ 110 × 120 cm", "+ 110 × 120 cm", "+ 70 × 120 cm", "+ 130 × 120 cm",
    "+ 90 × 120 cm", "+ 70 × 120 cm",
  ]
  for width in [1000, 800, 390, 320] {
    tab.resize(width, 800)
    bars = tab.bounding_boxes(css(".spell-bar"))
    for size in tab.bounding_boxes(css(".spell-bar .sized")) {
      expect bars.any(bar => bar.overlaps(size) and size.x + size.width < bar.x + bar.width)
    }
  }

  expect tab.texts(south_bed)[6] == "+ free"
  expect tab.texts(css(".spell-bar[aria-label^='Free Mar 14 – Oct 14']")) == ["+ 170 × 80 cm"]
}
