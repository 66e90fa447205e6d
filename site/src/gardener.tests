// Steps and questions that the page tests share. Places on the map are in centimeters.
import json
import test_tabs { BrowserTab, css, open_blank_tab, open_tab }
import ./rules/crops { Crop, Staple }
import ./rules/garden { Garden }
import ./rules/patch { Patch }
import ./rules/samples { date, garden_with }
import ./rules/season { Frosts, usual_frosts }
import ./rules/space { Ground }

// Opens the page in 2027.
pub fn open_saved(garden: Garden) -> BrowserTab {
  tab = open_tab("/")
  tab.store(:local, "garden", json.encode(garden))
  tab
}

// Opens the example on a touch screen that's 390 pixels wide, and tall enough for the whole plan.
pub fn open_on_phone() -> BrowserTab {
  tab = open_blank_tab()
  tab.add_touch_screen()
  tab.resize(390, 1600)
  tab.visit("/")
  tab
}

pub fn saved_garden(tab: BrowserTab) -> Garden {
  json.decode<Garden>(tab.stored(:local, "garden") else panic("no garden is saved"))
}

pub fn choose_seeds(tab: BrowserTab, seeds: Str) {
  if tab.texts(css(".seeds [aria-pressed=true]")) != [seeds] { tab.click(seeds) }
}

// Opens the page in 2027, on a garden with one long bed, of 400 × 120 cm.
pub fn open_garden(patches: [Patch], frosts: Frosts = usual_frosts) -> BrowserTab {
  open_saved(garden_with(patches, bed: Ground(40, 50, 400, 120), frosts: frosts))
}

// The long bed's one spell in 2027, while it's empty.
pub const whole_season = "Mar 14 – Oct 14, 400 × 120 cm"

// A patch of 200 × 120 cm, in the left half of the long bed.
pub fn half_bed_of(crop: Crop, planted: Str) -> Patch {
  Patch(1, crop, Ground(40, 50, 200, 120), date(planted))
}

pub fn half_bed(staple: Staple, planted: Str) -> Patch { half_bed_of(Crop(staple), planted) }

// Draws a patch in the left half of the long bed, and leaves it chosen.
pub fn plant(tab: BrowserTab, seeds: Str, planted: Str) {
  choose_seeds(tab, seeds)
  drag_across(tab, (41, 51), (240, 170))
  enter(tab, "Planting date", planted)
}

// Opens a spell from its first day.
pub fn open_spell(tab: BrowserTab, spell: Str) {
  tab.type("Week", "0")
  tab.click("Free {spell}")
}

pub fn warning_titles(tab: BrowserTab) -> List<Text> { tab.texts(css(".warnings strong")) }

pub fn point(tab: BrowserTab, x: Int, y: Int) { tab.point_at(css("#map"), F64(x), F64(y)) }

pub fn press_at(tab: BrowserTab, x: Int, y: Int) {
  point(tab, x, y)
  tab.pointer_down()
}

pub fn click_at(tab: BrowserTab, x: Int, y: Int) {
  press_at(tab, x, y)
  tab.pointer_up()
}

pub fn drag_across(tab: BrowserTab, from: (Int, Int), to: (Int, Int)) {
  press_at(tab, from.0, from.1)
  point(tab, to.0, to.1)
  tab.pointer_up()
}

pub fn plants_drawn(tab: BrowserTab, crop: Str) -> Int {
  tab.count(css("#map [data-crop={crop}] use"))
}

// A selector for each patch that's on the map.
pub fn patches_drawn(tab: BrowserTab) -> List<Text> {
  beds = tab.count(css(".bed"))
  List.filled_by(tab.count(css(".patch")), n => "#map > g:nth-of-type({beds + n + 1})")
}

// The places of a dense patch's dots, each as "X Y".
pub fn dots_in(tab: BrowserTab, patch: Str) -> List<Text> {
  dots = css("{patch} .dots")
  if tab.count(dots) == 0 { return [] }
  path = tab.attribute(dots, "d") else ""
  path.replace("h0", "").split('M').list()[1..].map(place => "{place}")
}

// The top left corner of a crop's only patch on the map, as "X Y".
pub fn place_of(tab: BrowserTab, crop: Str) -> Text {
  transform = tab.attribute(css("#map [data-crop={crop}]"), "transform") else ""
  transform.replace("translate(", "").replace(") scale(0.1)", "")
}

pub fn enter(tab: BrowserTab, field: Str, text: Str) {
  tab.type(field, text)
  tab.press("enter")
}

// A rectangle of the map, as "X Y WIDTH DEPTH".
pub fn box_of(tab: BrowserTab, selector: Str) -> Text {
  ["x", "y", "width", "height"].map(name => tab.attribute(css(selector), name) else "").join(" ")
}

// What's typed to add each crop. `figures` are the spacing, the growing time, the harvest and the
// weeks indoors.
pub table Packet | label: Str | start: Str | family: Str | figures: Str | earliest: Str
    | hardiness: Str {
  pumpkins    | "Pumpkins"    | "Zucchini" | "Squash family" | "100 100 21 3" | "2 weeks after"   | "Tender"
  garlic      | "Garlic"      | "Onions"   | "Onion family"  | "15 260 14 0"  | "6 weeks before"  | "Stands the winter"
  broad_beans | "Broad beans" | "Peas"     | "Bean family"   | "20 90 21 0"   | "10 weeks before" | "Hardy"
}

// Leaves the form open.
pub fn fill_in(tab: BrowserTab, packet: Packet) {
  tab.click("Add a crop")
  tab.type("Name", packet.label)
  tab.type("Start from", packet.start)
  tab.type("Family", packet.family)
  tab.type("Hardiness", packet.hardiness)
  for at, figure in packet.figures.words().list() {
    tab.type(["Spacing", "Growing time", "Harvest lasts", "Weeks indoors"][at], figure)
  }

  tab.type("Earliest planting", "{packet.earliest} the spring frost")
}

pub fn add_crop(tab: BrowserTab, packet: Packet) {
  fill_in(tab, packet)
  tab.click("Add crop")
}

// Each entry is a field and what's typed in it.
pub fn edit_crop(tab: BrowserTab, seeds: Str, entries: [(Str, Str)]) {
  choose_seeds(tab, seeds)
  tab.click("Edit crop")
  for (field, text) in entries { tab.type(field, text) }
  tab.click("Save")
}

pub fn edit_tomatoes(tab: BrowserTab) {
  edit_crop(tab, "Tomatoes", [("Spacing", "60"), ("Growing time", "90"), ("Weeks indoors", "8")])
}
