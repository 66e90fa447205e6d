import test_tabs { BrowserTab, css, open_blank_tab, open_tab, role }
import ../gardener { place_of }

with test_tabs

const item = "Save the unreadable garden"

fn open_on(stored: Str) -> BrowserTab {
  tab = open_blank_tab()
  tab.store(:local, "garden", stored)
  tab.visit("/")
  tab
}

fn move_the_cabbage(tab: BrowserTab, arrow: Str) {
  tab.press_in("Cabbage planted May 10", "enter")
  tab.press(arrow)
}

fn all_stored(tab: BrowserTab) -> List<(Text, Text?)> {
  tab.stored_keys(:local).map(key => (key, tab.stored(:local, key)))
}

// The text of the file that the menu gives. Getting it has to change nothing that's stored.
fn handed_back(tab: BrowserTab) -> Text {
  (before, count) = (all_stored(tab), tab.downloads().size)
  tab.click("Garden")
  tab.click(item)
  expect all_stored(tab) == before
  file = tab.downloads()[count]
  expect file.name == "vegetable-beds-unread.json"
  file.text()
}

test "an unreadable garden is handed back just as it was, before and after it's saved over" {
  set_time_limit(120s)
  text = each(`{"beds":[`, "", " Beet \"süß\" 🥕\r\n")
  tab = open_on(text)
  expect tab.has_text(css(".alert"), item)
  expect handed_back(tab) == text and tab.is_disabled("Undo")
  move_the_cabbage(tab, "down")
  expect handed_back(tab) == text
  tab.reload()
  expect handed_back(tab) == text and place_of(tab, "cabbage") == "500 150"
}

test "a browser that has never had an unreadable garden has no such item" {
  tab = open_tab("/")
  if each(false, true) { move_the_cabbage(tab, "down") }
  tab.click("Garden")
  expect tab.texts(role(:menuitem))
    == ["Save to a file", "Open a file…", "Start an empty garden", "Start from the example"]
}

test "the latest is handed back, even if it has been unreadable before, and none is lost" {
  set_time_limit(120s)
  tab = open_tab("/")
  for turn, text in ["first", "second", "first", "first"] {
    tab.store(:local, "garden", text)
    expect handed_back(tab) == text
    move_the_cabbage(tab, ["down", "up"][turn % 2])
    expect handed_back(tab) == text
  }

  expect tab.stored_keys(:local).filter(key => key != "garden").map(key => tab.stored(:local, key))
    == ["first", "second", "first"]
}

test "of those that were set aside on earlier visits, the tenth comes after the ninth" {
  tab = open_blank_tab()
  tab.store(:local, "garden.unread", "garden 1")
  for number in 2..=10 {
    tab.store(:local, "garden.unread.{number}", "garden {number}")
  }

  tab.visit("/")
  expect handed_back(tab) == "garden 10"
}

test "one tab hands back what another has set aside, or what it never heard of" {
  (first, second) = (open_on("damaged"), open_tab("/"))
  move_the_cabbage(second, "down")
  expect handed_back(first) == "damaged"
  first.store(:local, "garden", "damaged again", is_heard: false)
  expect handed_back(first) == "damaged again"
}

test "a full storage doesn't lose an unreadable garden" {
  tab = open_on("damaged")
  tab.set_storage_full(true)
  move_the_cabbage(tab, "down")
  expect handed_back(tab) == "damaged"
}
