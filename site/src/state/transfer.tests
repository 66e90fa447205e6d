import json
import test_tabs { BrowserTab, css, open_tab, role }
import ../gardener {
  add_crop, edit_tomatoes, enter, open_garden, plant, plants_drawn, saved_garden,
}
import ../rules/crops { Crop, usual_crops }
import ../rules/example { example_garden }
import ../rules/samples {
  date, garden_with, garlic, saved_with_the_21, saved_without_a_day, square_meter,
}
import ../rules/season { Frosts }

with test_tabs

fn pick_from_menu(tab: BrowserTab, item: Str) {
  tab.click("Garden")
  tab.click(item)
}

fn open_from(tab: BrowserTab, contents: [u8]) {
  pick_from_menu(tab, "Open a file…")
  tab.add_file("garden.json", "application/json", contents)
  tab.drop_files(css(".drop-zone"), ["garden.json"])
}

fn thin_the_tomatoes(tab: BrowserTab) {
  tab.press_in("Tomatoes planted May 10", "enter")
  enter(tab, "Spacing", "60")
}

test "a saved file opens in another browser" {
  (home, away) = (open_tab("/"), open_tab("/", browser: "phone"))
  thin_the_tomatoes(home)
  pick_from_menu(home, "Save to a file")
  open_from(away, home.downloads()[0].body)
  expect plants_drawn(away, "tomatoes") == 6
}

test "a file that isn't a garden changes nothing" {
  tab = open_tab("/")
  open_from(tab, `{"beds": 3}`)
  expect tab.is_visible("That file isn't a garden that was saved here.") and tab.is_disabled("Undo")
}

test "a name in a file loses just the spaces at its ends, and is then checked like any other" {
  set_time_limit(120s)
  var garden = garden_with([])
  garden.put_crop(garlic)
  tab = open_tab("/")
  open_from(tab, json.encode(garden).replace("Garlic", "kale "))
  expect tab.is_visible("That file isn't a garden that was saved here.") and tab.is_disabled("Undo")
  open_from(tab, json.encode(garden).replace("Garlic", " Pak  choi "))
  expect saved_garden(tab).catalog.unusual() == [Crop { ..garlic, label: "Pak  choi" }]
}

test "leaving the example keeps the frost dates, and hands over the spade" {
  tab = open_tab("/")
  enter(tab, "First autumn frost", "2027-11-03")
  tab.click("Start my own garden")
  expect tab.count(css(".bed")) == 0 and tab.is_visible("A new bed")
  expect tab.texts(css(".week-label")) == ["Apr 19 – Apr 25"]
  tab.click("Close")
  expect tab.value("First autumn frost") == "2027-11-03"
}

test "starting from the example keeps the frost date that was entered" {
  tab = open_tab("/")
  enter(tab, "First autumn frost", "2027-09-20")
  pick_from_menu(tab, "Start from the example")
  expect tab.value("First autumn frost") == "2027-09-20"
}

test "from any garden, nothing in the menu changes the frosts unless a file is opened" {
  set_time_limit(120s)
  tab = open_tab("/")
  enter(tab, "Last spring frost", "2027-05-20")
  enter(tab, "First autumn frost", "2027-09-20")
  match each(0..3) {
    0 => thin_the_tomatoes(tab)
    1 => tab.click("Start my own garden")
    else => {}
  }

  before = tab.stored(:local, "garden")
  tab.click("Garden")
  items = tab.texts(role(:menuitem))
  expect items.size >= 4
  for item in items {
    tab.store(:local, "garden", before)
    tab.reload()
    pick_from_menu(tab, item)
    if tab.count(role(:button, "Replace")) > 0 { tab.click("Replace") }
    expect saved_garden(tab).frosts
      == Frosts { spring: date("2027-05-20"), autumn: date("2027-09-20") }
  }
}

test "a gardener's own work is only replaced if they say so" {
  tab = open_tab("/")
  thin_the_tomatoes(tab)
  pick_from_menu(tab, "Start an empty garden")
  tab.click("Cancel")
  expect plants_drawn(tab, "tomatoes") == 6
  pick_from_menu(tab, "Start from the example")
  tab.click("Replace")
  expect plants_drawn(tab, "tomatoes") == 8
}

test "no yes takes away work that another tab did while the question was open, heard or not" {
  set_time_limit(120s)
  tab = open_tab("/")
  thin_the_tomatoes(tab)
  question = each("Remove bed", "Open a file…", "Start an empty garden", "Start from the example")
  match question {
    "Remove bed" => {
      tab.press_in("North bed", "enter")
      tab.click(question)
    }
    "Open a file…" => open_from(tab, json.encode(garden_with([])))
    else => pick_from_menu(tab, question)
  }

  theirs = garden_with([square_meter(1, :kale, 0, "2027-05-01")])
  tab.store(:local, "garden", json.encode(theirs), is_heard: each(true, false))
  tab.click(if question == "Remove bed" { "Remove" } else { "Replace" })
  expect saved_garden(tab) == theirs and not tab.is_visible("A new bed")
  expect tab.is_visible("The garden was changed in another tab. Please try that again.")
}

test "a fresh start that's refused doesn't hand over the spade" {
  tab = open_tab("/")
  tab.store(:local, "garden", json.encode(garden_with([])), is_heard: false)
  tab.click("Start my own garden")
  expect saved_garden(tab) == garden_with([]) and not tab.is_visible("A new bed")
}

test "a saved garden that can't be read is reported, and set aside at the next save" {
  tab = open_tab("/")
  tab.store(:local, "garden", "damaged")
  expect tab.has_text(css(".alert"), "couldn't be read")
  thin_the_tomatoes(tab)
  expect tab.stored(:local, "garden.unread") == "damaged"
}

const my_tomatoes = Crop { ..Crop(:tomatoes), spacing: 60, growing: 90, indoors: 8 }
const my_garlic = Crop { ..garlic, id: :own(1) }

fn seeds_and_bars(tab: BrowserTab) -> List<Text> {
  tab.click("Tomatoes")
  tab.texts(css(".seeds button:nth-child(n + 22), .bar, .facts dd"))
}

test "crops and figures outlast a reload, a file and a fresh start, until a file replaces them" {
  set_time_limit(120s)
  home = open_garden([])
  add_crop(home, :garlic)
  plant(home, "Garlic", "2027-10-20")
  edit_tomatoes(home)
  home.reload()
  expect seeds_and_bars(home) == ["Garlic", "Garlic", "60 cm", "90 days", "May 9"]

  pick_from_menu(home, "Save to a file")
  away = open_tab("/", browser: "phone")
  open_from(away, home.downloads()[0].body)
  expect seeds_and_bars(away) == ["Garlic", "Garlic", "60 cm", "90 days", "May 9"]
  expect saved_garden(away) == saved_garden(home)

  pick_from_menu(home, "Start an empty garden")
  expect home.has_text(css("dialog"), "Your beds and every year's patches will go.")
  home.click("Replace")
  expect saved_garden(home).beds.is_empty()
  expect saved_garden(home).catalog.unusual() == [my_tomatoes, my_garlic]

  open_from(home, saved_with_the_21)
  expect home.has_text(css("dialog"), "Your own crops and figures will go.")
  home.click("Replace")
  expect saved_garden(home) == json.decode<Garden>(saved_with_the_21)
  expect saved_garden(home).catalog.crops == usual_crops and home.count(css(".seeds button")) == 21
}

test "the example is the same with a gardener's figures, and keeps them without asking" {
  set_time_limit(120s)
  tab = open_tab("/")
  add_crop(tab, :garlic)
  edit_tomatoes(tab)
  tab.click("Close")
  tab.click("Start my own garden")
  pick_from_menu(tab, "Start from the example")
  expect saved_garden(tab).catalog.unusual() == [my_tomatoes, my_garlic]
  expect saved_garden(tab).stand_in().patches == example_garden(2027).stand_in().patches
  tab.type("Week", "30")
  expect plants_drawn(tab, "tomatoes") == 8 and tab.is_visible("Start my own garden")
}

test "a file asks before it replaces just a crop or just some figures, and a no keeps them" {
  set_time_limit(120s)
  tab = open_tab("/")
  if each(true, false) { add_crop(tab, :garlic) } else { edit_tomatoes(tab) }
  before = saved_garden(tab)
  open_from(tab, saved_with_the_21)
  tab.click("Cancel")
  expect saved_garden(tab) == before
}

test "a browser's garden from before there were crops to add opens with the usual 21" {
  tab = open_tab("/")
  tab.store(:local, "garden", saved_with_the_21)
  tab.click("Previous year")
  expect plants_drawn(tab, "kale") == 9 and tab.count(css(".seeds button")) == 21
}

test "the planting day outlasts a reload, a fresh start and a file, until an older file is opened" {
  set_time_limit(120s)
  home = open_garden([])
  home.type("Planting day", "Saturday")
  home.reload()
  expect home.value("Planting day") == "saturday"

  pick_from_menu(home, "Start an empty garden")
  home.click("Replace")
  home.click("Close")
  expect home.count(css(".bed")) == 0 and home.value("Planting day") == "saturday"

  pick_from_menu(home, "Start from the example")
  expect saved_garden(home).patches == example_garden(2027).patches
  expect home.value("Planting day") == "saturday"

  pick_from_menu(home, "Save to a file")
  away = open_tab("/", browser: "phone")
  open_from(away, home.downloads()[0].body)
  expect away.value("Planting day") == "saturday"

  open_from(away, saved_without_a_day)
  expect away.texts(css(".bed text")) == ["Long bed"] and away.value("Planting day") == "any_day"
}
