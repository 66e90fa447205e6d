import test_tabs { BrowserTab, css, open_tab }
import ../gardener { box_of, drag_across, enter, half_bed, open_garden, warning_titles }
import ../rules/crops { Crop, Staple }
import ../rules/patch { Patch }

with test_tabs

test "an overlap is described, marked only in its own weeks, and mended by a better date" {
  tab = open_tab("/")
  tab.press_in("Kale planted Jun 14", "enter")
  enter(tab, "Width", "80")
  enter(tab, "Planting date", "2027-06-01")
  expect tab.texts(css(".warnings :is(strong, small)"))
    == ["Kale and peas overlap", "They share 80 × 120 cm, Jun 1 – Jun 10."]
  expect tab.texts(css(".bar.tone-conflict")) == ["Peas", "Kale"]
  tab.type("Week", "24")
  expect tab.count(css(".conflict-mark")) == 0
  tab.click(css(".warnings button"))
  expect box_of(tab, ".conflict-mark") == "240 50 80 120"
  tab.click("Plant on Jun 11 instead")
  expect tab.count(css(".warnings li")) == 0 and tab.count(css(".conflict-mark")) == 0
  expect tab.name_of(css(".replaced")) == "Peas planted Mar 22"
}

test "an overlap across New Year is listed in both years, and marked on both bars" {
  leeks = Patch { ..half_bed(:leeks, "2026-07-01"), id: each(0, 2), picking: 200 }
  tab = open_garden([leeks, half_bed(:peas, "2027-04-01")])
  expect tab.texts(css(".warnings strong")) == ["Peas and leeks overlap"]
  expect tab.texts(css(".bar.tone-conflict")) == ["Leeks", "Peas"]
  tab.click(css(".warnings button"))
  expect box_of(tab, ".conflict-mark") == "40 50 200 120"
  tab.click("Previous year")
  expect tab.texts(css(".warnings strong")) == ["Leeks and peas overlap"]
}

test "two of last year's patches that still overlap are listed and striped this year too" {
  leeks = Patch { ..half_bed(:leeks, "2026-07-01"), picking: 200 }
  tab = open_garden([leeks, Patch { ..leeks, id: 2, crop: Crop(:kale) }])
  expect warnings_on(tab)
    == ["Kale and leeks overlap", "They share 200 × 120 cm, Jul 1, 2026 – Apr 26."]
  expect tab.texts(css(".bar.tone-conflict")) == ["Leeks", "Kale"]
  tab.click(css(".warnings button"))
  expect tab.texts(css(".year, .week-label")) == ["2027", "Jan 1 – Jan 3"]
  expect box_of(tab, ".conflict-mark") == "40 50 200 120"
  tab.click("Next year")
  expect tab.is_visible(all_clear)
}

test "a repeat is marked on just the ground where the relative grew" {
  tab = open_tab("/")
  expect tab.texts(css(".warnings strong")) == ["Peppers after last year’s potatoes"]
  drag_across(tab, (400, 290), (340, 290))
  expect box_of(tab, ".repeat-mark") == "320 230 60 120"
}

test "the frost dates decide what's too early and too late" {
  tab = open_tab("/")
  enter(tab, "First autumn frost", "2027-08-08")
  enter(tab, "Last spring frost", "2027-04-27")
  expect tab.texts(css(".warnings .tone-frost :is(strong, small)")) == [
    "Too early for spinach",
    "It’s likely to be too cold until Mar 16.",
    "Too early for tomatoes",
    "It’s likely to be too cold until May 11.",
    "Frost will cut short the tomatoes",
    "The last harvest is Sep 17, and the frost is Aug 8.",
    "Too early for peas",
    "It’s likely to be too cold until Mar 23.",
    "Too late for kale",
    "The first harvest is Aug 8, and the frost is Aug 8.",
    "Frost will cut short the basil",
    "The last harvest is Aug 29, and the frost is Aug 8.",
    "Too early for peppers",
    "It’s likely to be too cold until May 18.",
    "Frost will cut short the peppers",
    "The last harvest is Sep 17, and the frost is Aug 8.",
    "Frost will cut short the zucchini",
    "The last harvest is Aug 30, and the frost is Aug 8.",
  ]
}

const all_clear = "No overlaps, repeats or frost risks."

fn warnings_on(tab: BrowserTab) -> List<Text> { tab.texts(css(".warnings :is(strong, small)")) }

test "a repeat is warned of only in the later year, even for a patch that has no plants" {
  set_time_limit(120s)
  tab = open_garden([
    half_bed(:peppers, "2027-05-17"),
    Patch { ..half_bed(:tomatoes, "2028-05-10"), id: 2 },
  ])
  expect tab.is_visible(all_clear)
  tab.click("Next year")
  expect warning_titles(tab) == ["Tomatoes after last year’s peppers"]
  tab.click(css(".bar"))
  enter(tab, "Width", "40")
  expect tab.texts(css(".facts dd"))[0] == "0"
  expect warnings_on(tab) == [
    "Tomatoes after last year’s peppers",
    "Both are in the nightshade family, so they share pests and diseases.",
    "No room for tomatoes",
    "The patch is narrower than its 50 cm spacing.",
  ]
}

test "a harvest that the frost would kill is warned about, marked and counted" {
  tab = open_garden([half_bed(:tomatoes, "2027-07-26")])
  expect not tab.is_visible(all_clear)
  expect warnings_on(tab)
    == ["Frost will cut short the tomatoes", "The last harvest is Dec 3, and the frost is Oct 15."]
  expect tab.texts(css(".bar.tone-frost")) == ["Tomatoes"] and tab.is_visible("1 thing to look at")
  tab.click("Seedlings & dates")
  expect tab.is_visible("The plan still has 1 thing to look at.")
}

test "a harvest that ends before the frost, or that can stand it, gets the all-clear" {
  (crop, planted) = each(
    (Staple.tomatoes, "2027-06-06"),
    (Staple.kale, "2027-08-02"),
    (Staple.potatoes, "2027-07-10"),
  )
  expect open_garden([half_bed(crop, planted)]).is_visible(all_clear)
}

test "a tender harvest is cut short if it begins before the frost, and lasts until it" {
  (crop, planted, last_harvest) = each(
    (Staple.tomatoes, "2027-06-07", "Oct 15"),
    (Staple.tomatoes, "2027-07-31", "Dec 8"),
    (Staple.basil, "2027-08-02", "Oct 31"),
  )
  expect warnings_on(open_garden([half_bed(crop, planted)])) == [
    "Frost will cut short the {crop.name}",
    "The last harvest is {last_harvest}, and the frost is Oct 15.",
  ]
}

test "a patch that's too late isn't cut short as well" {
  expect warnings_on(open_garden([half_bed(:tomatoes, "2027-08-01")]))
    == ["Too late for tomatoes", "The first harvest is Oct 15, and the frost is Oct 15."]
}

test "in a short season even the earliest tomatoes are cut short, until the frost is moved" {
  tab = open_garden([half_bed(:tomatoes, "2027-06-03")])
  enter(tab, "Last spring frost", "2027-05-20")
  enter(tab, "First autumn frost", "2027-09-20")
  expect warnings_on(tab)
    == ["Frost will cut short the tomatoes", "The last harvest is Oct 11, and the frost is Sep 20."]
  enter(tab, "First autumn frost", "2027-10-12")
  expect tab.is_visible(all_clear)
}
