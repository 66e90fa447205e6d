import test_tabs { css, open_tab, role }
import ../gardener {
  enter, half_bed, open_garden, place_of, plants_drawn, point, press_at, saved_garden,
}
import ../rules/patch { Patch }
import ../rules/samples { date }
import ../rules/space { Ground }
import ../rules/crops { Crop }

with test_tabs

test "Escape calls off a drag" {
  tab = open_tab("/")
  press_at(tab, 580, 200)
  point(tab, 580, 280)
  tab.press("escape")
  point(tab, 580, 270)
  tab.pointer_up()
  expect place_of(tab, "cabbage") == "500 140" and tab.is_disabled("Undo")
}

test "a patch that's deleted in the middle of a drag stays deleted" {
  tab = open_tab("/")
  press_at(tab, 580, 200)
  point(tab, 580, 280)
  tab.press("delete")
  tab.pointer_up()
  expect plants_drawn(tab, "cabbage") == 0
  tab.press("ctrl+z")
  expect place_of(tab, "cabbage") == "500 140"
}

test "the arrows move a patch within its bed, and a bed with its patches" {
  tab = open_tab("/")
  tab.press_in("Cabbage planted May 10", "enter")
  for key in ["down", "down", "right"] { tab.press(key) }
  expect place_of(tab, "cabbage") == "500 160"
  tab.press_in("By the shed", "enter")
  tab.press("right")
  expect place_of(tab, "cabbage") == "510 160"
}

test "Down doesn't push a patch that's off the grid into the one beside it" {
  tab = open_garden([
    Patch(1, Crop(:lettuce), Ground(40, 50, 73, 60), date("2027-06-01")),
    Patch(2, Crop(:carrots), Ground(113, 50, 60, 60), date("2027-06-01")),
  ])
  tab.press_in("Carrots planted Jun 1", "enter")
  tab.press("down")
  expect place_of(tab, "carrots") == "113 60"
  tab.click("Close")
  expect tab.is_visible("No overlaps, repeats or frost risks.")
}

test "Delete in a field leaves the patch alone" {
  tab = open_tab("/")
  tab.press_in("Cabbage planted May 10", "enter")
  tab.press_in("Spacing", "delete")
  expect plants_drawn(tab, "cabbage") == 9
}

test "Backspace and Delete leave the chosen patch alone while the Garden menu is open" {
  tab = open_tab("/")
  tab.press_in("Cabbage planted May 10", "space")
  expect tab.texts(css(".panel h2")) == ["Cabbage"]
  tab.click("Garden")
  tab.press("backspace")
  tab.press("delete")
  expect plants_drawn(tab, "cabbage") == 9
}

// What's clicked to open each menu or dialog.
const popups: List<List<Text>> = [
  ["Help"],
  ["Add a crop"],
  ["Garden"],
  ["Garden", "Open a file…"],
  ["Garden", "Start an empty garden"],
]

test "no key removes a bed or a patch from behind a menu or a dialog, and both do once it's shut" {
  set_time_limit(120s)
  is_bed_chosen = each(true, false)
  tab = open_garden(if is_bed_chosen { [] } else { [half_bed(:kale, "2027-06-01")] })
  before = saved_garden(tab)
  for key in ["backspace", "delete"] {
    tab.press_in(css(if is_bed_chosen { ".bed" } else { ".patch" }), "enter")
    for clicks in popups {
      for target in clicks { tab.click(target) }
      tab.press(key)
      tab.press("down")
      tab.press(key)
      expect tab.count(role(:menu)) + tab.count(css("dialog")) == 1 and saved_garden(tab) == before
      tab.press("escape")
    }

    tab.press(key)
    expect tab.count(css(".patch")) == 0 and saved_garden(tab) != before
    tab.click("Undo")
  }
}

test "the brackets turn the weeks, as far as the ends of the year" {
  tab = open_tab("/")
  tab.type("Week", "52")
  tab.press("]")
  expect tab.texts(css(".week-label")) == ["Dec 27 – Dec 31"]
  tab.press("[")
  expect tab.texts(css(".week-label")) == ["Dec 20 – Dec 26"]
}

test "Undo turns to the patch that it changes, even in another year" {
  tab = open_tab("/")
  tab.press_in("Cabbage planted May 10", "enter")
  tab.press("delete")
  tab.click("Next year")
  tab.click("Undo")
  expect tab.texts(css(".year")) == ["2027"] and plants_drawn(tab, "cabbage") == 9
}

test "Undo turns to the year of a patch that it takes away" {
  tab = open_tab("/")
  tab.click("Chard")
  tab.click("Fill North bed")
  tab.click("Next year")
  tab.click("Undo")
  expect tab.texts(css(".year")) == ["2027"]
}

test "whatever Undo or Redo does to a patch, it turns to a week where that shows" {
  set_time_limit(120s)
  tab = open_garden([])
  tab.click("Chard")
  tab.click("Fill Long bed")
  enter(tab, "Spacing", "60")
  tab.click("Remove patch")

  is_another_year = each(true, false)
  for (step, plants) in [
    ("Undo", 12), ("Undo", 52), ("Undo", 0), ("Redo", 52), ("Redo", 12), ("Redo", 0),
  ] {
    if is_another_year { tab.click("Next year") } else { tab.type("Week", "3") }
    tab.click(step)
    expect tab.texts(css(".year, .week-label")) == ["2027", "Jul 26 – Aug 1"]
    expect plants_drawn(tab, "chard") == plants
  }
}
