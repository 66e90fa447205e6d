import test_tabs { BrowserTab, css, open_tab }
import ../gardener {
  dots_in, drag_across, enter, half_bed, open_garden, open_saved, patches_drawn, plants_drawn,
  saved_garden,
}
import ../rules/patch { Patch }
import ../rules/samples { random_garden }
import ../state/commands

with test_tabs

test "each crop's count is the number of its plants that the map draws" {
  tab = open_tab("/")
  in_july = [
    "Carrots", "Beans", "Lettuce", "Kale", "Cabbage", "Tomatoes", "Peppers", "Zucchini", "Basil",
  ]
  var drawn = in_july.map(crop => "{plants_drawn(tab, crop.lower_ascii())} {crop}")
  tab.type("Week", "14")
  drawn.push("{plants_drawn(tab, "spinach")} Spinach")
  drawn.push("{plants_drawn(tab, "peas")} Peas")

  tab.click("Seedlings & dates")
  expect tab.texts(css(".counts li")).sorted() == drawn.sorted()
  expect tab.texts(css("[aria-label='Seedlings to raise or buy'] li"))
    == ["23 Lettuce", "9 Kale", "9 Cabbage", "8 Tomatoes", "6 Peppers", "2 Zucchini", "21 Basil"]
  expect tab.texts(css("[aria-label='Plants to start in the ground'] li"))
    == ["113 Spinach", "120 Carrots", "144 Peas", "59 Beans"]
  expect tab.is_visible("514 plants in 11 patches, with no spares added.")
  expect tab.is_visible("The plan still has 1 thing to look at.")
}

// Slides through the year, and counts each patch's plants in the week that it first appears.
fn count_on_the_map(tab: BrowserTab) -> Map<Text, Int> {
  var counts = Map<Text, Int>(), seen = List<Text>()
  for week in 0..=52 {
    tab.type("Week", "{week}")
    earlier = copy seen
    for patch in patches_drawn(tab) {
      name = tab.name_of(css(patch))
      is_from_another_year = name.has(',')
      if is_from_another_year or earlier.has(name) { continue }
      counts.get_or_insert(name.cut(' ').0, 0) += tab.count(css("{patch} use"))
        + dots_in(tab, patch).size
      seen.push(name)
    }
  }

  counts
}

test "in any garden and year, the list counts the plants that the map draws" {
  set_time_limit(120s)
  seed = each(0..8)
  tab = open_saved(random_garden(seed, 2027 + seed % 2))
  if seed % 2 == 1 { tab.click("Next year") }
  drawn = count_on_the_map(tab)
  tab.click("Seedlings & dates")
  expect tab.texts(css(".counts li")).sorted()
    == drawn.map((crop, count) => "{count.with_commas()} {crop}").sorted()
  expect tab.texts(css("hgroup p"))[0].starts_with("{drawn.values().sum().with_commas()} plant")
}

test "a second patch of a crop adds to its count" {
  tab = open_tab("/")
  tab.click(css(".seeds button", text: "Kale"))
  drag_across(tab, (501, 271), (670, 350))
  enter(tab, "Spacing", "25")
  expect plants_drawn(tab, "kale") == 9 + 18
  tab.click("Seedlings & dates")
  expect tab.texts(css(".counts .family-cabbage")) == ["27 Kale", "9 Cabbage"]
}

test "the diary and the table give each patch's dates" {
  tab = open_tab("/")
  tab.click("Seedlings & dates")
  expect tab.texts(css(".diary h4")) == ["March 2027", "April 2027", "May 2027", "June 2027"]
  expect tab.texts(css(".diary article:first-child li")) == [
    "Mar 15 Start spinach outdoors 113 plants · North bed",
    "Mar 22 Start peas outdoors 144 plants · North bed",
    "Mar 22 Sow peppers indoors 6 plants · South bed",
    "Mar 29 Sow tomatoes indoors 8 plants · North bed",
    "Mar 29 Sow cabbage indoors 9 plants · By the shed",
  ]
  expect tab.texts(css(".diary li")).last() == "Jun 14 Plant out lettuce 23 plants · South bed"
  expect tab.texts(css("tbody tr"))[..3] == [
    "Spinach North bed 113 15 cm Staggered Mar 15 Apr 24 May 7",
    "Peas North bed 144 10 cm Square Mar 22 May 21 Jun 10",
    "Tomatoes North bed 8 50 cm Square May 10 Jul 24 Sep 17",
  ]
}

test "a date in another year has its year in the table, and its month's heading in the diary" {
  tab = open_garden([Patch { ..half_bed(:leeks, "2027-02-01"), picking: 300 }])
  tab.click("Seedlings & dates")
  expect tab.texts(css(".diary :is(h4, time)"))
    == ["December 2026", "Dec 7", "February 2027", "Feb 1"]
  expect tab.texts(css("tbody tr")) == ["Leeks Long bed 104 15 cm Square Feb 1 May 12 Mar 6, 2028"]
}

test "a year with no patches says so" {
  tab = open_tab("/")
  tab.click("Seedlings & dates")
  tab.click("Next year")
  expect tab.has_text(css(".empty"), "Nothing is planted this year.")
}

test "Delete does nothing to a patch that was left chosen on the plan" {
  tab = open_tab("/")
  tab.press_in("Cabbage planted May 10", "enter")
  tab.click("Seedlings & dates")
  tab.press("delete")
  expect tab.is_disabled("Undo")
}

test "Backspace does nothing to a patch that Undo has just changed" {
  tab = open_garden([half_bed(:tomatoes, "2027-05-20")])
  tab.click(css(".bar"))
  enter(tab, "Spacing", "100")
  tab.click("Seedlings & dates")
  tab.click("Undo")
  tab.press("backspace")
  expect tab.texts(css(".counts li")) == ["8 Tomatoes"]
}

test "on the list, no two keys make a garden that isn't in the history" {
  set_time_limit(120s)
  tab = open_garden([half_bed(:tomatoes, "2027-05-20")])
  first = saved_garden(tab)
  tab.click(css(".bar"))
  enter(tab, "Spacing", "100")
  history = [first, saved_garden(tab)]
  tab.click("Seedlings & dates")
  for one in commands.all {
    for other in commands.all {
      for command in [one, other] {
        tab.press(command.keys.replace("mod", "ctrl"))
        expect history.has(saved_garden(tab))
      }
    }
  }
}
