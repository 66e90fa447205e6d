import json
import test_tabs { BrowserTab, css, open_tab, role }
import ../gardener { enter, plants_drawn, saved_garden }
import ../rules/samples { date, garden_with, square_meter }
import ../rules/season { Frosts }

with test_tabs

fn pick_from_menu(tab: BrowserTab, item: Str) {
  tab.click("Garden")
  tab.click(item)
}

fn open_from(tab: BrowserTab, contents: [u8]) {
  pick_from_menu(tab, "Open a file…")
  tab.add_file("garden.json", "application/json", contents)
  tab.drop_files(css(".drop-zone"), ["garden.json"])
}

fn thin_the_tomatoes(tab: BrowserTab) {
  tab.press_in("Tomatoes planted May 10", "enter")
  enter(tab, "Spacing", "60")
}

test "a saved file opens in another browser" {
  (home, away) = (open_tab("/"), open_tab("/", browser: "phone"))
  thin_the_tomatoes(home)
  pick_from_menu(home, "Save to a file")
  open_from(away, home.downloads()[0].body)
  expect plants_drawn(away, "tomatoes") == 6
}

test "a file that isn't a garden changes nothing" {
  tab = open_tab("/")
  open_from(tab, `{"beds": 3}`)
  expect tab.is_visible("That file isn't a garden that was saved here.") and tab.is_disabled("Undo")
}

test "leaving the example keeps the frost dates, and hands over the spade" {
  tab = open_tab("/")
  enter(tab, "First autumn frost", "2027-11-03")
  tab.click("Start my own garden")
  expect tab.count(css(".bed")) == 0 and tab.is_visible("A new bed")
  expect tab.texts(css(".week-label")) == ["Apr 19 – Apr 25"]
  tab.click("Close")
  expect tab.value("First autumn frost") == "2027-11-03"
}

test "starting from the example keeps the frost date that was entered" {
  tab = open_tab("/")
  enter(tab, "First autumn frost", "2027-09-20")
  pick_from_menu(tab, "Start from the example")
  expect tab.value("First autumn frost") == "2027-09-20"
}

test "from any garden, nothing in the menu changes the frosts unless a file is opened" {
  set_time_limit(120s)
  tab = open_tab("/")
  enter(tab, "Last spring frost", "2027-05-20")
  enter(tab, "First autumn frost", "2027-09-20")
  match each(0..3) {
    0 => thin_the_tomatoes(tab)
    1 => tab.click("Start my own garden")
    else => {}
  }

  before = tab.stored(:local, "garden")
  tab.click("Garden")
  items = tab.texts(role(:menuitem))
  expect items.size >= 4
  for item in items {
    tab.store(:local, "garden", before)
    tab.reload()
    pick_from_menu(tab, item)
    if tab.count(role(:button, "Replace")) > 0 { tab.click("Replace") }
    expect saved_garden(tab).frosts
      == Frosts { spring: date("2027-05-20"), autumn: date("2027-09-20") }
  }
}

test "a gardener's own work is only replaced if they say so" {
  tab = open_tab("/")
  thin_the_tomatoes(tab)
  pick_from_menu(tab, "Start an empty garden")
  tab.click("Cancel")
  expect plants_drawn(tab, "tomatoes") == 6
  pick_from_menu(tab, "Start from the example")
  tab.click("Replace")
  expect plants_drawn(tab, "tomatoes") == 8
}

test "no yes takes away work that another tab did while the question was open, heard or not" {
  set_time_limit(120s)
  tab = open_tab("/")
  thin_the_tomatoes(tab)
  question = each("Remove bed", "Open a file…", "Start an empty garden", "Start from the example")
  match question {
    "Remove bed" => {
      tab.press_in("North bed", "enter")
      tab.click(question)
    }
    "Open a file…" => open_from(tab, json.encode(garden_with([])))
    else => pick_from_menu(tab, question)
  }

  theirs = garden_with([square_meter(1, :kale, 0, "2027-05-01")])
  tab.store(:local, "garden", json.encode(theirs), is_heard: each(true, false))
  tab.click(if question == "Remove bed" { "Remove" } else { "Replace" })
  expect saved_garden(tab) == theirs and not tab.is_visible("A new bed")
  expect tab.is_visible("The garden was changed in another tab. Please try that again.")
}

test "a fresh start that's refused doesn't hand over the spade" {
  tab = open_tab("/")
  tab.store(:local, "garden", json.encode(garden_with([])), is_heard: false)
  tab.click("Start my own garden")
  expect saved_garden(tab) == garden_with([]) and not tab.is_visible("A new bed")
}

test "a saved garden that can't be read is reported, and set aside at the next save" {
  tab = open_tab("/")
  tab.store(:local, "garden", "damaged")
  expect tab.has_text(css(".alert"), "couldn't be read")
  thin_the_tomatoes(tab)
  expect tab.stored(:local, "garden.unread") == "damaged"
}
