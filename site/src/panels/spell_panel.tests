import test_tabs { BrowserTab, css, open_tab }
import ../gardener {
  box_of, click_at, enter, half_bed, open_garden, open_saved, open_spell, place_of, plants_drawn,
  saved_garden, whole_season,
}
import ../rules/crops { Crop, Staple }
import ../rules/offers { offers_for }
import ../rules/patch { Patch }
import ../rules/samples { date, garden_with, random_garden }
import ../rules/season { Frosts, Season }
import ../rules/space { Ground }
import ../rules/spells { empty_spells }
import ../rules/warnings { warnings_in }

with test_tabs

test "the timeline has each empty spell that something could grow in" {
  tab = open_tab("/")
  expect tab.count(css("[aria-label='Timeline of By the shed'] .spell-bar")) == 5
  expect tab.is_visible("Free Aug 31 – Oct 14, 170 × 90 cm")
  expect tab.is_visible("Free Mar 14 – May 9, 170 × 130 cm")
  expect tab.is_visible("Free Mar 14 – Oct 14, 170 × 80 cm")
  expect tab.is_visible("Free Aug 7 – Oct 14, 170 × 130 cm")
  expect tab.is_visible("Free Mar 14 – May 16, 170 × 90 cm")
}

test "a spell that's too cold and short for any crop isn't pointed out" {
  // Radishes are the quickest. They can go in on Mar 21, and need 32 days.
  (planted, is_shown) = each(("2027-04-21", false), ("2027-04-22", true))
  tab = open_garden([half_bed(:chard, planted)])
  expect tab.count(css(".spell-bar[aria-label^='Free Mar 14 – Apr']"))
    == if is_shown { 1 } else { 0 }
}

test "the season's panel lists the biggest spells" {
  tab = open_tab("/")
  expect tab.texts(css(".choices small")) == [
    "Mar 14 – Oct 14, 170 × 80 cm",
    "Aug 7 – Oct 14, 170 × 130 cm",
    "Mar 14 – Jun 13, 130 × 120 cm",
  ]
  expect tab.is_visible("The timeline has 11 more, as dashed bars.")
}

test "an offer is planted as it's described, and brings no warning" {
  tab = open_tab("/")
  tab.click("Free Aug 7 – Oct 14, 170 × 130 cm")
  expect tab.texts(css(".offers :is(strong, small)")) == [
    "Lettuce, 12 plants", "Plant Aug 7, pick Sep 21 – Oct 4", "On 170 × 60 cm of it",
    "Spinach, 88 plants", "Plant Aug 7, pick Sep 16 – Sep 29",
    "Chard, 20 plants", "Plant Aug 7, pick Sep 26 – Oct 14",
    "Beets, 221 plants", "Plant Aug 7, pick Oct 1 – Oct 14",
    "Peas, 119 plants", "Plant Aug 7, pick Oct 6 – Oct 14", "On 170 × 70 cm of it",
    "Beans, 44 plants", "Plant Aug 7, pick Oct 1 – Oct 14", "On 170 × 70 cm of it",
    "Zucchini, 2 plants", "Plant Aug 7, pick Sep 26 – Oct 14",
    "Cucumbers, 12 plants", "Plant Aug 7, pick Oct 1 – Oct 14",
    "Basil, 48 plants", "Plant Aug 7, pick Sep 11 – Oct 14",
  ]
  expect tab.is_visible("Would repeat a family: radishes, kale.")
  tab.click("Plant chard")
  expect plants_drawn(tab, "chard") == 20 and place_of(tab, "chard") == "500 140"
  expect tab.is_visible("Chard, Aug 7 – Oct 14") and tab.count(css(".warnings li")) == 0
  expect not tab.is_visible("Free Aug 7 – Oct 14, 170 × 130 cm")
}

test "the offers dwindle as the slider nears the frost" {
  tab = open_tab("/")
  expect box_of(tab, ".spell > rect") == "502 272 166 76"
  click_at(tab, 580, 300)
  tab.type("Week", "37")
  expect tab.texts(css(".offers small")) == ["Plant Sep 13, pick Oct 8 – Oct 14"]
  tab.type("Week", "38")
  expect tab.count(css(".offers li")) == 0
  tab.click("Start from Mar 14")
  expect tab.count(css(".offers li")) == 20
}

test "the offers go by the frost date that's entered" {
  tab = open_tab("/")
  enter(tab, "First autumn frost", "2027-09-20")
  tab.click("Free Aug 7 – Sep 19, 170 × 130 cm")
  expect tab.texts(css(".offers :is(strong, small)"))
    == ["Basil, 48 plants", "Plant Aug 7, pick Sep 11 – Sep 19"]
}

// Its top left corner is `left` from that of the long bed.
fn along_the_top(staple: Staple, planted: Str, left: Int, width: Int, depth: Int) -> Patch {
  Patch(9, Crop(staple), Ground(40 + left, 50, width, depth), date(planted))
}

fn dates_of(tab: BrowserTab, crop: Str) -> List<Text> {
  tab.texts(css("[aria-label='Plant {crop}'] small"))
}

// An offer only gives its size if it's for a part of the spell.
fn count_and_size_of(tab: BrowserTab, crop: Str) -> List<Text> {
  tab.texts(css("[aria-label='Plant {crop}'] :is(strong, small + small)"))
}

test "a relative in one corner leaves the rest of the bed to its family" {
  tab = open_garden([along_the_top(:kale, "2026-05-01", 0, 40, 40)])
  open_spell(tab, whole_season)
  expect tab.count(css(".offers li")) == 21 and tab.count(css(".left-out")) == 0
  expect count_and_size_of(tab, "radishes") == ["Radishes, 675 plants", "On 360 × 120 cm of it"]
  expect count_and_size_of(tab, "kale") == ["Kale, 27 plants", "On 360 × 120 cm of it"]
  expect count_and_size_of(tab, "cabbage") == ["Cabbage, 16 plants", "On 360 × 120 cm of it"]
  expect count_and_size_of(tab, "broccoli") == ["Broccoli, 16 plants", "On 360 × 120 cm of it"]
  expect count_and_size_of(tab, "lettuce") == ["Lettuce, 64 plants"]
}

test "a spell whose only offer is for a part is shown, and just that part is planted" {
  potatoes = Patch { ..along_the_top(:potatoes, "2027-05-26", 0, 400, 120), id: 1 }
  tab = open_garden([along_the_top(:kale, "2026-05-01", 0, 40, 40), potatoes])
  open_spell(tab, "Sep 7 – Oct 14, 400 × 120 cm")
  expect tab.texts(css(".offers :is(strong, small)"))
    == ["Radishes, 675 plants", "Plant Sep 7, pick Oct 2 – Oct 11", "On 360 × 120 cm of it"]
  tab.click("Plant radishes")
  expect saved_garden(tab).patches[2].ground == Ground(80, 50, 360, 120)
  tab.click("Close")
  expect tab.is_visible("No overlaps, repeats or frost risks.")
  tab.click("Seedlings & dates")
  expect tab.texts(css(".counts li")).has("675 Radishes")
}

test "of two equal sides of a relative, the left one is offered" {
  tab = open_garden([along_the_top(:kale, "2026-05-01", 180, 40, 120)])
  open_spell(tab, whole_season)
  expect count_and_size_of(tab, "radishes") == ["Radishes, 330 plants", "On 180 × 120 cm of it"]
  tab.click("Plant radishes")
  expect place_of(tab, "radishes") == "40 50"
}

test "a crop would repeat its family only if what's left is too narrow for it" {
  tab = open_garden([along_the_top(:kale, "2026-05-01", 0, 360, 120)])
  open_spell(tab, whole_season)
  expect count_and_size_of(tab, "radishes") == ["Radishes, 75 plants", "On 40 × 120 cm of it"]
  expect count_and_size_of(tab, "kale") == ["Kale, 3 plants", "On 40 × 120 cm of it"]
  expect tab.texts(css(".left-out")) == ["Would repeat a family: cabbage, broccoli."]
}

test "each crop keeps off next year's relative, on the largest part that's wide enough for it" {
  (crop, count, size, place) = each(
    ("potatoes", "Potatoes, 11 plants", "On 400 × 40 cm of it", "40 130"),
    ("peppers", "Peppers, 10 plants", "On 400 × 40 cm of it", "40 130"),
    ("tomatoes", "Tomatoes, 2 plants", "On 60 × 120 cm of it", "380 50"),
  )
  tab = open_garden([along_the_top(:tomatoes, "2028-05-15", 0, 340, 80)])
  open_spell(tab, whole_season)
  expect count_and_size_of(tab, crop) == [count, size]
  tab.click("Plant {crop}")
  expect place_of(tab, crop) == place
  tab.click("Close")
  tab.click("Next year")
  expect tab.is_visible("No overlaps, repeats or frost risks.")
}

test "a crop that's offered in neither of two spells may still fit across both" {
  set_time_limit(120s)
  spinach = along_the_top(:spinach, "2027-03-14", 0, 60, 100)
  tab = open_saved(garden_with([spinach], bed: Ground(40, 50, 100, 100)))
  expect tab.count(css(".spell-bar")) == 2
  for spell in ["Mar 14 – Oct 14, 40 × 100 cm", "May 7 – Oct 14, 60 × 100 cm"] {
    open_spell(tab, spell)
    expect tab.texts(css(".left-out"))
      .any(it => it.starts_with("Not enough room:") and it.contains("zucchini"))
  }

  tab.type("Week", "19")
  expect tab.texts(css(".week-label")) == ["May 10 – May 16"]
  tab.click("Zucchini")
  tab.click("Fill Long bed")
  expect plants_drawn(tab, "zucchini") == 1
  tab.click("Close")
  expect tab.is_visible("No overlaps, repeats or frost risks.")
}

test "in any garden, the page offers what the rules do for its year and frosts, and saves just that" {
  set_time_limit(120s)
  garden = random_garden(each(0..4), 2028, patches: 5)
  tab = open_saved(garden)
  tab.click("Next year")
  enter(tab, "First autumn frost", "2028-11-20")
  enter(tab, "Last spring frost", "2028-02-29")

  shown = Season(2028, Frosts { spring: date("2028-02-29"), autumn: date("2028-11-20") })
  warnings = warnings_in(shown, garden.patches)
  by_spell = empty_spells(garden, shown)
    .map(spell => offers_for(spell, garden, shown))
    .filter(offers => not offers.is_empty())
  expect tab.count(css(".spell-bar")) == by_spell.size
  expect tab.count(css(".warnings li")) == warnings.size

  offers = by_spell.last() else panic("the garden is full")
  bed = garden.bed_under(offers[0].ground) else panic("an offer is outside the beds")
  tab.type("Week", "0")
  tab.press_in(
    css("[aria-label='Timeline of {bed.name}'] .lanes > :last-child .spell-bar"),
    "enter",
  )
  expect tab.texts(css(".offers strong")).map(it => "{it.cut(',').0}")
    == offers.map(it => "{it.crop.label}")

  taken = offers[offers.size / 2]
  tab.click("Plant {taken.crop.name()}")
  expect saved_garden(tab).patches == garden.patches + [taken]
  tab.click("Close")
  expect tab.count(css(".warnings li")) == warnings.size
}

test "an offer waits for the planting day, and its spell keeps its dates" {
  (day, year, dates) = each(
    ("Any day", 2027, "Plant Mar 14, pick Apr 23 – May 6"),
    ("Sunday", 2027, "Plant Mar 14, pick Apr 23 – May 6"),
    ("Saturday", 2027, "Plant Mar 20, pick Apr 29 – May 12"),
    ("Saturday", 2028, "Plant Mar 18, pick Apr 27 – May 10"),
  )
  tab = open_garden([])
  tab.type("Planting day", day)
  if year == 2028 { tab.click("Next year") }
  open_spell(tab, whole_season)
  expect tab.texts(css(".panel h2")) == ["Free Mar 14 – Oct 14"]
  expect dates_of(tab, "spinach") == [dates]
}

test "an offer that's taken on the planting day has no warning, and is in the diary" {
  tab = open_garden([])
  tab.type("Planting day", "Saturday")
  open_spell(tab, whole_season)
  expect count_and_size_of(tab, "tomatoes") == ["Tomatoes, 16 plants"]
  expect dates_of(tab, "tomatoes") == ["Plant May 15, pick Jul 29 – Sep 22"]
  tab.click("Plant tomatoes")
  expect tab.value("Planting date") == "2027-05-15" and tab.count(css(".warnings li")) == 0
  tab.click("Seedlings & dates")
  expect tab.texts(css(".diary li")) == [
    "Apr 3 Sow tomatoes indoors 16 plants · Long bed",
    "May 15 Plant out tomatoes 16 plants · Long bed",
  ]
}

test "offers start from the planting day of the slider's week" {
  tab = open_garden([])
  tab.type("Planting day", "Thursday")
  open_spell(tab, whole_season)
  tab.type("Week", "15")
  expect tab.texts(css(".week-label")) == ["Apr 12 – Apr 18"]
  expect dates_of(tab, "radishes") == ["Plant Apr 15, pick May 10 – May 19"]
  expect dates_of(tab, "tomatoes") == ["Plant May 13, pick Jul 27 – Sep 20"]
}

test "a spell isn't pointed out if no crop has the time after waiting for the planting day" {
  // Radishes have just enough from Mar 21, which is a Sunday.
  tab = open_garden([half_bed(:chard, "2027-04-22")])
  for (day, count) in [("Sunday", 1), ("Monday", 0)] {
    tab.type("Planting day", day)
    expect tab.count(css(".spell-bar[aria-label^='Free Mar 14 – Apr']")) == count
  }
}
