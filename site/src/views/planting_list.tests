import test_tabs { css, open_tab }
import ../gardener { drag_across, enter, half_bed, open_garden, plants_drawn }
import ../rules/patch { Patch }

with test_tabs

test "each crop's count is the number of its plants that the map draws" {
  tab = open_tab("/")
  in_july = [
    "Carrots", "Beans", "Lettuce", "Kale", "Cabbage", "Tomatoes", "Peppers", "Zucchini", "Basil",
  ]
  var drawn = in_july.map(crop => "{plants_drawn(tab, crop.lower_ascii())} {crop}")
  tab.type("Week", "14")
  drawn.push("{plants_drawn(tab, "spinach")} Spinach")
  drawn.push("{plants_drawn(tab, "peas")} Peas")

  tab.click("Seedlings & dates")
  expect tab.texts(css(".counts li")).sorted() == drawn.sorted()
  expect tab.texts(css("[aria-label='Seedlings to raise or buy'] li"))
    == ["23 Lettuce", "9 Kale", "9 Cabbage", "8 Tomatoes", "6 Peppers", "2 Zucchini", "21 Basil"]
  expect tab.texts(css("[aria-label='Plants to start in the ground'] li"))
    == ["113 Spinach", "120 Carrots", "144 Peas", "59 Beans"]
  expect tab.is_visible("514 plants in 11 patches, with no spares added.")
  expect tab.is_visible("The plan still has 1 thing to look at.")
}

test "a second patch of a crop adds to its count" {
  tab = open_tab("/")
  tab.click(css(".seeds button", text: "Kale"))
  drag_across(tab, (501, 271), (670, 350))
  enter(tab, "Spacing", "25")
  expect plants_drawn(tab, "kale") == 9 + 18
  tab.click("Seedlings & dates")
  expect tab.texts(css(".counts .family-cabbage")) == ["27 Kale", "9 Cabbage"]
}

test "the diary and the table give each patch's dates" {
  tab = open_tab("/")
  tab.click("Seedlings & dates")
  expect tab.texts(css(".diary h4")) == ["March 2027", "April 2027", "May 2027", "June 2027"]
  expect tab.texts(css(".diary article:first-child li")) == [
    "Mar 15 Start spinach outdoors 113 plants · North bed",
    "Mar 22 Start peas outdoors 144 plants · North bed",
    "Mar 22 Sow peppers indoors 6 plants · South bed",
    "Mar 29 Sow tomatoes indoors 8 plants · North bed",
    "Mar 29 Sow cabbage indoors 9 plants · By the shed",
  ]
  expect tab.texts(css(".diary li")).last() == "Jun 14 Plant out lettuce 23 plants · South bed"
  expect tab.texts(css("tbody tr"))[..3] == [
    "Spinach North bed 113 15 cm Staggered Mar 15 Apr 24 May 7",
    "Peas North bed 144 10 cm Square Mar 22 May 21 Jun 10",
    "Tomatoes North bed 8 50 cm Square May 10 Jul 24 Sep 17",
  ]
}

test "a date in another year has its year in the table, and its month's heading in the diary" {
  tab = open_garden([Patch { ..half_bed(:leeks, "2027-02-01"), picking: 300 }])
  tab.click("Seedlings & dates")
  expect tab.texts(css(".diary :is(h4, time)"))
    == ["December 2026", "Dec 7", "February 2027", "Feb 1"]
  expect tab.texts(css("tbody tr")) == ["Leeks Long bed 104 15 cm Square Feb 1 May 12 Mar 6, 2028"]
}

test "a year with no patches says so" {
  tab = open_tab("/")
  tab.click("Seedlings & dates")
  tab.click("Next year")
  expect tab.has_text(css(".empty"), "Nothing is planted this year.")
}

test "Delete does nothing to a patch that was left chosen on the plan" {
  tab = open_tab("/")
  tab.press_in("Cabbage planted May 10", "enter")
  tab.click("Seedlings & dates")
  tab.press("delete")
  expect tab.is_disabled("Undo")
}
