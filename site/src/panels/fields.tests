import test_tabs { BrowserTab, css, open_tab }
import ../gardener { saved_garden }

with test_tabs

test "a frost date that's typed just before a click on the map is kept" {
  tab = open_tab("/")
  tab.type("First autumn frost", "2027-09-20")
  tab.click("Kale planted Jun 14")
  tab.click("Close")
  expect tab.value("First autumn frost") == "2027-09-20"
}

test "a spacing that's typed is kept when another patch is tapped" {
  tab = open_tab("/")
  tab.tap("Tomatoes planted May 10")
  tab.type("Spacing", "60")
  tab.tap("Kale planted Jun 14")
  tab.tap("Tomatoes planted May 10")
  expect tab.value("Spacing") == "60"
}

// Each kind of thing in the example that acts as soon as it's pressed.
table Pressed   | selector: Str      | x: F64 | y: F64 {
  tomatoes      | "#map"             | 100.0  | 100.0
  their_corner  | "#map"             | 240.0  | 170.0
  another_patch | "#map"             | 280.0  | 290.0
  bed           | "#map"             | 497.0  | 300.0
  spell         | "#map"             | 580.0  | 300.0
  lawn          | "#map"             | 470.0  | 200.0
  bar           | ".bar.family-mint" | 20.0   | 8.0
}

fn nudge(tab: BrowserTab, pressed: Pressed, is_finger: Bool) {
  target = css(pressed.selector)
  if is_finger {
    tab.finger_down(target, pressed.x, pressed.y)
    tab.finger_move(target, pressed.x + 30.0, pressed.y)
    tab.finger_up()
  } else {
    tab.point_at(target, pressed.x, pressed.y)
    tab.pointer_down()
    tab.point_at(target, pressed.x + 30.0, pressed.y)
    tab.pointer_up()
  }
}

test "whatever is typed, a press or a drag does the same as it would after Enter" {
  set_time_limit(120s)
  (chosen, key, field, text) = each(
    ("Tomatoes planted May 10", "enter", "Spacing", "60"),
    ("Tomatoes planted May 10", "enter", "Planting date", "2027-05-21"),
    ("North bed", "enter", "Name", "Herbs"),
    ("North bed", "escape", "First autumn frost", "2027-09-20"),
  )
  is_finger = each(false, true)
  tab = open_tab("/")
  for pressed in Pressed.all {
    outcomes = [true, false].map(presses_enter => {
      tab.store(:local, "garden", none)
      tab.press_in(chosen, key)
      tab.type(field, text)
      if presses_enter { tab.press("enter") }
      nudge(tab, pressed, is_finger)
      saved_garden(tab)
    })

    expect outcomes[0] == outcomes[1]
  }
}
