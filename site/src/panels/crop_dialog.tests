import json
import test_tabs { BrowserTab, css }
import ../gardener {
  add_crop, enter, fill_in, half_bed, open_free, open_garden, open_saved, plant, plants_drawn,
  saved_garden, warning_titles,
}
import ../rules/samples { garden_with, garlic, numbered_crop, pumpkins }

with test_tabs

const whole_season = "Mar 14 – Oct 14, 400 × 120 cm"

fn offer_of(tab: BrowserTab, crop: Str) -> List<Text> {
  tab.texts(css("[aria-label='Plant {crop}'] :is(strong, small)"))
}

fn reasons(tab: BrowserTab) -> List<Text> {
  tab.texts(css("dialog :is(.field-error, .form-error)"))
}

test "a new crop takes the picture and the settings of the one that it starts from" {
  tab = open_garden([])
  tab.click("Add a crop")
  tab.type("Name", "  my Gourds ")
  tab.type("Spacing", "77")
  tab.type("Start from", "Zucchini")
  tab.click("Add crop")
  expect saved_garden(tab).catalog.unusual()
    == [Crop { ..Crop(:zucchini), id: :own(1), label: "my Gourds" }]
  expect tab.texts(css(".seeds button"))[20..] == ["Basil", "my Gourds"]
  expect tab.texts(css(".panel hgroup > *")) == ["my Gourds", "squash family"]
  expect tab.attribute(css(".seeds [aria-pressed=true] use"), "href") == "#ripe-zucchini"
}

test "pumpkins are offered last, and are drawn, counted and sown as themselves" {
  set_time_limit(120s)
  tab = open_garden([])
  add_crop(tab, :pumpkins)
  expect saved_garden(tab).catalog.unusual() == [pumpkins]
  open_free(tab, whole_season)
  expect tab.count(css(".offers li")) == 22
  expect tab.texts(css(".offers li:last-child :is(strong, small)"))
    == ["Pumpkins, 4 plants", "Plant May 9, pick Aug 17 – Sep 6"]
  tab.click("Plant Pumpkins")
  expect plants_drawn(tab, "Pumpkins") == 4 and warning_titles(tab).is_empty()
  tab.click("Seedlings & dates")
  expect tab.texts(css("[aria-label='Seedlings to raise or buy'] li")) == ["4 Pumpkins"]
  expect tab.texts(css(".diary li"))[0] == "Apr 18 Sow Pumpkins indoors 4 plants · Long bed"
}

test "pumpkins of 152 days are offered with a week of picking, and those of 153 aren't" {
  set_time_limit(120s)
  (growing, offer, left_out): (Str, List<Text>, List<Text>) = each(
    ("152", ["Pumpkins, 4 plants", "Plant May 9, pick Oct 8 – Oct 14"], []),
    ("153", [], ["Not enough time: Pumpkins."]),
  )
  tab = open_garden([])
  fill_in(tab, :pumpkins)
  tab.type("Growing time", growing)
  tab.click("Add crop")
  open_free(tab, whole_season)
  expect offer_of(tab, "Pumpkins") == offer and tab.texts(css(".left-out")) == left_out
}

test "pumpkins get a tender crop's warnings" {
  set_time_limit(120s)
  tab = open_garden([])
  add_crop(tab, :pumpkins)
  plant(tab, "Pumpkins", "2027-06-16")
  expect warning_titles(tab).is_empty()
  for (planted, warning) in [
    ("2027-06-17", "Frost will cut short the Pumpkins"),
    ("2027-07-07", "Too late for Pumpkins"),
    ("2027-05-08", "Too early for Pumpkins"),
  ] {
    enter(tab, "Planting date", planted)
    expect warning_titles(tab) == [warning]
  }
}

test "garlic isn't offered, but stands the winter with no warning, and holds its ground" {
  set_time_limit(120s)
  tab = open_garden([])
  add_crop(tab, :garlic)
  open_free(tab, whole_season)
  expect offer_of(tab, "Garlic").is_empty()
  expect tab.texts(css(".left-out")) == ["Not enough time: Garlic."]

  plant(tab, "Garlic", "2027-10-20")
  expect tab.texts(css(".facts dd")) == ["104", "Jul 6, 2028", "Jul 19, 2028"]
  expect warning_titles(tab).is_empty()
  tab.click("Seedlings & dates")
  expect tab.texts(css("[aria-label='Plants to start in the ground'] li")) == ["104 Garlic"]
  tab.click("Next year")
  expect tab.count(css(".counts li")) == 0

  tab.click("Plan")
  plant(tab, "Lettuce", "2028-07-19")
  expect warning_titles(tab) == ["Lettuce and Garlic overlap"]
  enter(tab, "Planting date", "2028-07-20")
  expect warning_titles(tab).is_empty()
}

test "broad beans bring the spell forward for themselves alone, until they're undone" {
  set_time_limit(120s)
  tab = open_garden([])
  add_crop(tab, :broad_beans)
  open_free(tab, "Feb 14 – Oct 14, 400 × 120 cm")
  expect offer_of(tab, "Broad beans")
    == ["Broad beans, 120 plants", "Plant Feb 14, pick May 15 – Jun 4"]
  expect offer_of(tab, "spinach")[1] == "Plant Mar 14, pick Apr 23 – May 6"
  tab.click("Undo")
  expect tab.count(css(".seeds button")) == 21 and tab.is_disabled("Undo")
  expect tab.name_of(css(".gap")) == "Free {whole_season}"
}

test "seeds that Undo takes away are no longer in hand" {
  tab = open_garden([half_bed(:kale, "2027-06-01")])
  add_crop(tab, :pumpkins)
  expect tab.count(css("#map.drawing")) == 1
  tab.click("Undo")
  expect tab.count(css("#map.drawing")) == 0 and tab.is_visible("The 2027 season")
}

test "a new crop that breaks a rule is refused with the reason, and changes nothing" {
  set_time_limit(120s)
  tab = open_garden([])
  add_crop(tab, :garlic)
  before = saved_garden(tab)
  for (field, text, reason) in [
    ("Name", " KALE ", "There's already a crop called “Kale”."),
    ("Name", "garlic", "There's already a crop called “Garlic”."),
    ("Name", "   ", "Enter a name of 1 to 24 characters."),
    ("Name", "", "Enter a name of 1 to 24 characters."),
    ("Name", "a".repeat(25), "Enter a name of 1 to 24 characters."),
    ("Weeks indoors", "17", "Enter from 0 to 16 weeks."),
    ("Spacing", "2", "Enter a spacing from 3 to 200 cm."),
    ("Growing time", "366", "Enter from 7 to 365 days."),
    ("Harvest lasts", "0", "Enter from 1 to 365 days."),
    ("Hardiness", "Tender", too_tender),
  ] {
    tab.click("Add a crop")
    tab.type("Name", "Rocket")
    tab.type(field, text)
    tab.click("Add crop")
    expect reasons(tab) == [reason] and saved_garden(tab) == before
    tab.click("Cancel")
  }
}

const too_tender =
  "A tender crop's earliest planting has to be at least a week after the spring frost."

test "the hundredth crop can be added, and then the page says that there's no more room" {
  set_time_limit(120s)
  var garden = garden_with([])
  for number in 1..=99 { garden.put_crop(numbered_crop(number)) }
  tab = open_saved(garden)
  add_crop(tab, :garlic)
  expect tab.count(css(".seeds button")) == 121
  tab.click("Add a crop")
  expect tab.is_visible("You can add up to 100 crops. To add another, remove one first.")
  expect tab.count(css("dialog")) == 0
}

test "a crop that another tab adds while the form is open is kept, heard or not" {
  set_time_limit(120s)
  tab = open_garden([])
  fill_in(tab, :garlic)
  var theirs = saved_garden(tab)
  theirs.put_crop(pumpkins)
  is_heard = each(true, false)
  tab.store(:local, "garden", json.encode(theirs), is_heard: is_heard)
  if not is_heard {
    tab.click("Add crop")
    expect saved_garden(tab) == theirs
  }

  tab.click("Add crop")
  expect saved_garden(tab).catalog.unusual() == [pumpkins, garlic]
}
