import test_tabs { BrowserTab, css, role }
import ../gardener { add_crop, open_saved, saved_garden }
import ../rules/samples { garden_with, numbered_crop }

with test_tabs

const widest_name = "W".repeat(24)

fn open_with_99() -> BrowserTab {
  var garden = garden_with([])
  for number in reverse 1..=98 { garden.put_crop(numbered_crop(number)) }
  garden.put_crop(Crop { ..numbered_crop(99), label: widest_name })
  open_saved(garden)
}

fn is_in_sight(tab: BrowserTab, selector: Str, width: Int) -> Bool {
  box = tab.bounding_box(css(selector))
  box.x >= 0.0 and box.x + box.width <= F64(width) and box.y >= 0.0 and box.y + box.height <= 800.0
}

test "part of a name finds a crop, and a whole name comes first" {
  set_time_limit(120s)
  tab = open_with_99()
  tab.type("Find a crop", "CU")
  expect tab.texts(css("[role=listbox] [role=option]")) == ["Cucumbers"]
  tab.type("Find a crop", "crop 7 ")
  expect tab.count(css("[role=listbox] [role=option]")) == 11
  tab.press("enter")
  expect tab.texts(css(".panel h2, .seeds [aria-pressed=true]")) == ["Crop 7", "Crop 7"]
  expect tab.value("Find a crop") == "" and tab.is_focused("Crop 7")
}

test "Backspace in the finder leaves the chosen bed alone" {
  set_time_limit(120s)
  tab = open_with_99()
  tab.press_in("Long bed", "enter")
  tab.press_in("Find a crop", "backspace")
  expect saved_garden(tab).beds.size == 1
}

test "with 100 crops, the chosen seeds, the tools and the map are all in sight, on a phone too" {
  set_time_limit(120s)
  width = each(320, 800, 1280)
  tab = open_with_99()
  tab.resize(width, 800)
  add_crop(tab, :garlic)
  for selector in [".seeds [aria-pressed=true]", ".spade", ".add-crop", ".finder", ".lawn"] {
    expect is_in_sight(tab, selector, width)
  }

  tab.type("Find a crop", "lett")
  tab.click(role(:option, "Lettuce"))
  expect is_in_sight(tab, ".seeds button:first-child", width)
}

test "the widest name spills out of nothing" {
  set_time_limit(120s)
  tab = open_with_99()
  tab.resize(each(320, 1280), 800)
  tab.click(widest_name)
  expect not tab.overflows_horizontally(css("html, .panel, .seeds button"))
  tab.click("Fill Long bed")
  expect not tab.overflows_horizontally(css("html, .panel"))
  label = tab.bounding_boxes(css(".patch-name :is(rect, text)"))
  expect label[1].width <= label[0].width
  tab.click("Seedlings & dates")
  expect not tab.overflows_horizontally(css("html, .counts li, .diary li"))
}

test "Help says how to add, change and remove a crop" {
  tab = open_saved(garden_with([]))
  tab.click("Help")
  for button in ["Add a crop", "Edit crop", "Remove crop"] {
    expect tab.has_text(css("dialog"), button)
  }
}
