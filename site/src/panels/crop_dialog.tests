import json
import random { Rng }
import test_tabs { BrowserTab, css }
import unicode
import ../gardener {
  add_crop, choose_seeds, edit_crop, edit_tomatoes, enter, fill_in, half_bed, half_bed_of,
  open_garden, open_saved, open_spell, plant, plants_drawn, saved_garden, warning_titles,
  whole_season,
}
import ../rules/patch { Patch }
import ../rules/samples { garden_with, garlic, numbered_crop, pumpkins }

with test_tabs

fn offer_of(tab: BrowserTab, crop: Str) -> List<Text> {
  tab.texts(css("[aria-label='Plant {crop}'] :is(strong, small)"))
}

fn reasons(tab: BrowserTab) -> List<Text> {
  tab.texts(css("dialog :is(.field-error, .form-error)"))
}

test "a new crop takes the picture and the settings of the one that it starts from" {
  tab = open_garden([])
  tab.click("Add a crop")
  tab.type("Name", "  my Gourds ")
  tab.type("Spacing", "77")
  tab.type("Start from", "Zucchini")
  tab.click("Add crop")
  expect saved_garden(tab).catalog.unusual()
    == [Crop { ..Crop(:zucchini), id: :own(1), label: "my Gourds" }]
  expect tab.texts(css(".seeds button"))[20..] == ["Basil", "my Gourds"]
  expect tab.texts(css(".panel hgroup > *")) == ["my Gourds", "squash family"]
  expect tab.attribute(css(".seeds [aria-pressed=true] use"), "href") == "#ripe-zucchini"
}

test "pumpkins are offered last, and are drawn, counted and sown as themselves" {
  set_time_limit(120s)
  tab = open_garden([])
  add_crop(tab, :pumpkins)
  expect saved_garden(tab).catalog.unusual() == [pumpkins]
  open_spell(tab, whole_season)
  expect tab.count(css(".offers li")) == 22
  expect tab.texts(css(".offers li:last-child :is(strong, small)"))
    == ["Pumpkins, 4 plants", "Plant May 9, pick Aug 17 – Sep 6"]
  tab.click("Plant Pumpkins")
  expect plants_drawn(tab, "Pumpkins") == 4 and warning_titles(tab).is_empty()
  tab.click("Seedlings & dates")
  expect tab.texts(css("[aria-label='Seedlings to raise or buy'] li")) == ["4 Pumpkins"]
  expect tab.texts(css(".diary li"))[0] == "Apr 18 Sow Pumpkins indoors 4 plants · Long bed"
}

test "pumpkins of 152 days are offered with a week of picking, and those of 153 aren't" {
  set_time_limit(120s)
  (growing, offer, left_out): (Str, List<Text>, List<Text>) = each(
    ("152", ["Pumpkins, 4 plants", "Plant May 9, pick Oct 8 – Oct 14"], []),
    ("153", [], ["Not enough time: Pumpkins."]),
  )
  tab = open_garden([])
  fill_in(tab, :pumpkins)
  tab.type("Growing time", growing)
  tab.click("Add crop")
  open_spell(tab, whole_season)
  expect offer_of(tab, "Pumpkins") == offer and tab.texts(css(".left-out")) == left_out
}

test "pumpkins get a tender crop's warnings" {
  set_time_limit(120s)
  tab = open_garden([])
  add_crop(tab, :pumpkins)
  plant(tab, "Pumpkins", "2027-06-16")
  expect warning_titles(tab).is_empty()
  for (planted, warning) in [
    ("2027-06-17", "Frost will cut short the Pumpkins"),
    ("2027-07-07", "Too late for Pumpkins"),
    ("2027-05-08", "Too early for Pumpkins"),
  ] {
    enter(tab, "Planting date", planted)
    expect warning_titles(tab) == [warning]
  }
}

test "garlic isn't offered, but stands the winter with no warning, and holds its ground" {
  set_time_limit(120s)
  tab = open_garden([])
  add_crop(tab, :garlic)
  open_spell(tab, whole_season)
  expect offer_of(tab, "Garlic").is_empty()
  expect tab.texts(css(".left-out")) == ["Not enough time: Garlic."]

  plant(tab, "Garlic", "2027-10-20")
  expect tab.texts(css(".facts dd")) == ["104", "Jul 6, 2028", "Jul 19, 2028"]
  expect warning_titles(tab).is_empty()
  tab.click("Seedlings & dates")
  expect tab.texts(css("[aria-label='Plants to start in the ground'] li")) == ["104 Garlic"]
  tab.click("Next year")
  expect tab.count(css(".counts li")) == 0

  tab.click("Plan")
  plant(tab, "Lettuce", "2028-07-19")
  expect warning_titles(tab) == ["Lettuce and Garlic overlap"]
  enter(tab, "Planting date", "2028-07-20")
  expect warning_titles(tab).is_empty()
}

test "broad beans bring the spell forward for themselves alone, until they're undone" {
  set_time_limit(120s)
  tab = open_garden([])
  add_crop(tab, :broad_beans)
  expect tab.texts(css(".spell-bar")) == ["+ 400 × 120 cm"]
  open_spell(tab, "Feb 14 – Oct 14, 400 × 120 cm")
  expect offer_of(tab, "Broad beans")
    == ["Broad beans, 120 plants", "Plant Feb 14, pick May 15 – Jun 4"]
  expect offer_of(tab, "spinach")[1] == "Plant Mar 14, pick Apr 23 – May 6"
  tab.click("Undo")
  expect tab.count(css(".seeds button")) == 21 and tab.is_disabled("Undo")
  expect tab.name_of(css(".spell-bar")) == "Free {whole_season}"
}

test "seeds that Undo takes away are no longer in hand" {
  tab = open_garden([half_bed(:kale, "2027-06-01")])
  add_crop(tab, :pumpkins)
  expect tab.count(css("#map.drawing")) == 1
  tab.click("Undo")
  expect tab.count(css("#map.drawing")) == 0 and tab.is_visible("The 2027 season")
}

test "a new crop that breaks a rule is refused with the reason, and changes nothing" {
  set_time_limit(120s)
  tab = open_garden([])
  add_crop(tab, :garlic)
  before = saved_garden(tab)
  for (field, text, reason) in [
    ("Name", " KALE ", "There's already a crop called “Kale”."),
    ("Name", "garlic", "There's already a crop called “Garlic”."),
    ("Name", "   ", "Enter a name of 1 to 24 characters."),
    ("Name", "", "Enter a name of 1 to 24 characters."),
    ("Name", "a".repeat(25), "Enter a name of 1 to 24 characters."),
    ("Weeks indoors", "17", "Enter from 0 to 16 weeks."),
    ("Spacing", "2", "Enter a spacing from 3 to 200 cm."),
    ("Growing time", "366", "Enter from 7 to 365 days."),
    ("Harvest lasts", "0", "Enter from 1 to 365 days."),
    ("Hardiness", "Tender", too_tender),
  ] {
    tab.click("Add a crop")
    tab.type("Name", "Rocket")
    tab.type(field, text)
    tab.click("Add crop")
    expect reasons(tab) == [reason] and saved_garden(tab) == before
    tab.click("Cancel")
  }
}

const too_tender =
  "A tender crop's earliest planting has to be at least a week after the spring frost."

test "on a small phone, the reason for a refusal is brought into sight" {
  set_time_limit(120s)
  tab = open_garden([])
  tab.resize(320, 480)
  tab.click("Add a crop")
  enter(tab, "Name", "Kale")
  reason = tab.bounding_box(css(".form-error"))
  expect reason.y + reason.height <= 480.0
}

test "the hundredth crop can be added, and then the page says that there's no more room" {
  set_time_limit(120s)
  var garden = garden_with([])
  for number in 1..=99 { garden.put_crop(numbered_crop(number)) }
  tab = open_saved(garden)
  add_crop(tab, :garlic)
  expect tab.count(css(".seeds button")) == 121
  tab.click("Add a crop")
  expect tab.is_visible("You can add up to 100 crops. To add another, remove one first.")
  expect tab.count(css("dialog")) == 0
}

test "a crop that another tab adds while the form is open is kept, heard or not" {
  set_time_limit(120s)
  tab = open_garden([])
  fill_in(tab, :garlic)
  var theirs = saved_garden(tab)
  theirs.put_crop(pumpkins)
  is_heard = each(true, false)
  tab.store(:local, "garden", json.encode(theirs), is_heard: is_heard)
  if not is_heard {
    tab.click("Add crop")
    expect saved_garden(tab) == theirs
  }

  tab.click("Add crop")
  expect saved_garden(tab).catalog.unusual() == [pumpkins, garlic]
}

fn first_job(tab: BrowserTab) -> Text {
  tab.click("Seedlings & dates")
  job = tab.texts(css(".diary li"))[0]
  tab.click("Plan")
  job
}

test "a packet's figures go to offers and the diary, but not to a patch, and can be put back" {
  set_time_limit(120s)
  right_half = "Mar 14 – Oct 14, 200 × 120 cm"
  tab = open_garden([half_bed(:tomatoes, "2027-05-10")])
  before = saved_garden(tab)
  edit_tomatoes(tab)
  expect tab.texts(css(".facts dd")) == ["60 cm", "90 days", "May 9"]
  tab.click(css(".bar"))
  expect tab.texts(css(".facts dd")) == ["8", "Jul 24", "Sep 17"]
  expect first_job(tab) == "Mar 15 Sow tomatoes indoors 8 plants · Long bed"
  open_spell(tab, right_half)
  expect offer_of(tab, "tomatoes") == ["Tomatoes, 6 plants", "Plant May 9, pick Aug 7 – Oct 1"]

  choose_seeds(tab, "Tomatoes")
  tab.click("Edit crop")
  tab.click("Use the usual figures")
  expect first_job(tab) == "Mar 29 Sow tomatoes indoors 8 plants · Long bed"
  open_spell(tab, right_half)
  expect offer_of(tab, "tomatoes") == ["Tomatoes, 8 plants", "Plant May 9, pick Jul 23 – Sep 16"]
  expect saved_garden(tab) == before
}

test "a new patch has the packet's figures, and so does a new crop that starts from it" {
  set_time_limit(120s)
  tab = open_garden([])
  edit_tomatoes(tab)
  tab.click("Fill Long bed")
  expect tab.value("Spacing") == "60" and tab.value("Growing time") == "90"
  tab.click("Close")
  tab.click("Add a crop")
  tab.type("Start from", "Tomatoes")
  expect tab.value("Spacing") == "60" and tab.value("Weeks indoors") == "8"
}

test "one of the 21 has just its five figures to change, and can't be removed" {
  tab = open_garden([])
  choose_seeds(tab, "Kale")
  expect not tab.is_visible("Remove crop")
  tab.click("Edit crop")
  expect tab.count(css("dialog :is(input, select)")) == 5
}

test "anything about a gardener's own crop can change, in one step, and its patch follows" {
  set_time_limit(120s)
  patch = half_bed_of(pumpkins, "2027-05-20")
  tab = open_garden([patch])
  edit_crop(tab, "Pumpkins", [
    ("Name", "Garlic"),
    ("Family", "Onion family"),
    ("Hardiness", "Stands the winter"),
    ("Spacing", "15"),
    ("Growing time", "260"),
    ("Harvest lasts", "14"),
    ("Weeks indoors", "0"),
    ("Earliest planting", "6 weeks before the spring frost"),
    ("Picture", "Onions"),
  ])
  expect saved_garden(tab).patches == [Patch { ..patch, crop: Crop { ..garlic, id: pumpkins.id } }]
  expect tab.texts(css(".bar.family-onion")) == ["Garlic"] and plants_drawn(tab, "Garlic") == 2
  expect tab.attribute(css(".plants use:first-child"), "href") == "#young-onions"
  tab.click("Undo")
  expect saved_garden(tab).patches == [patch] and tab.is_disabled("Undo")
}

test "a family of its own ends a repeat of another crop, but not of itself" {
  set_time_limit(120s)
  (last_year, warning, left): (Crop, Str, List<Text>) = each(
    (Crop(:cucumbers), "Pumpkins after last year’s cucumbers", []),
    (
      pumpkins,
      "Pumpkins after last year’s Pumpkins",
      [
        "Pumpkins after last year’s Pumpkins",
        "It’s the same crop, so it has the same pests and diseases.",
      ],
    ),
  )
  tab = open_garden([
    half_bed_of(last_year, "2026-05-20"),
    Patch { ..half_bed_of(pumpkins, "2027-05-20"), id: 2 },
  ])
  expect warning_titles(tab) == [warning]
  edit_crop(tab, "Pumpkins", [("Family", "A family of its own")])
  tab.click("Close")
  expect tab.texts(css(".warnings :is(strong, small)")) == left
}

test "garlic that's made hardy is too late" {
  tab = open_garden([half_bed_of(garlic, "2027-10-20")])
  edit_crop(tab, "Garlic", [("Hardiness", "Hardy")])
  tab.click("Close")
  expect warning_titles(tab) == ["Too late for Garlic"]
}

test "no change lets a tender crop go in before the frost, but a name can change its case" {
  set_time_limit(120s)
  tab = open_garden([half_bed_of(garlic, "2027-10-20")])
  before = saved_garden(tab)
  for (seeds, field, text, reason) in [
    ("Garlic", "Hardiness", "Tender", too_tender),
    ("Tomatoes", "Earliest planting", "0 weeks after the spring frost", too_tender),
    ("Garlic", "Name", "leeks", "There's already a crop called “Leeks”."),
  ] {
    edit_crop(tab, seeds, [(field, text)])
    expect reasons(tab) == [reason] and saved_garden(tab) == before
    tab.click("Cancel")
  }

  edit_crop(tab, "Garlic", [("Name", "garlic")])
  expect tab.texts(css(".bar")) == ["garlic"]
}

test "a form that's open doesn't undo what another tab does to its crop, heard or not" {
  set_time_limit(120s)
  tab = open_garden([half_bed_of(garlic, "2027-10-20")])
  choose_seeds(tab, "Garlic")
  tab.click("Edit crop")
  tab.type("Spacing", "20")
  var theirs = saved_garden(tab)
  theirs.put_crop(Crop { ..garlic, indoors: 2 })
  is_heard = each(true, false)
  tab.store(:local, "garden", json.encode(theirs), is_heard: is_heard)
  if not is_heard { tab.click("Save") }
  tab.type("Spacing", "25")
  tab.click("Save")
  expect saved_garden(tab).catalog.unusual() == [Crop { ..garlic, indoors: 2, spacing: 25 }]
}

// Tries to add a crop of this name, and gives the reasons that it's refused for.
fn try_name(tab: BrowserTab, name: Str) -> List<Text> {
  tab.click("Add a crop")
  tab.type("Name", name)
  tab.click("Add crop")
  found = reasons(tab)
  if not found.is_empty() { tab.click("Cancel") }
  found
}

fn own_names(tab: BrowserTab) -> List<Text> {
  saved_garden(tab).catalog.unusual().map(crop => crop.label)
}

fn open_with_names(names: [Str]) -> BrowserTab {
  var garden = garden_with([])
  for at, label in names { garden.put_crop(Crop { ..numbered_crop(at + 1), label }) }
  open_saved(garden)
}

const beans_are_taken = "There's already a crop called “Broad beans”."

test "a name that differs only in its spaces is taken, and one that can't be seen is refused" {
  set_time_limit(120s)
  tab = open_with_names(["Broad beans"])
  expect try_name(tab, "Broad  beans") == [beans_are_taken]
  expect try_name(tab, "Broad\u{a0}beans") == [beans_are_taken]
  expect try_name(tab, "\u{200b}") == ["Enter a name of 1 to 24 characters."]
  expect try_name(tab, "Pak  choi").is_empty() and own_names(tab) == ["Broad beans", "Pak choi"]
}

test "a garden that was saved with such names opens as it is, and their figures can be changed" {
  set_time_limit(120s)
  names: List<Str> = ["Broad beans", "Broad  beans", "\u{200b}"]
  tab = open_with_names(names)
  tab.reload()
  for at in 0..3 {
    tab.click(css(".seeds button:nth-child({22 + at})"))
    tab.click("Edit crop")
    tab.type("Spacing", "77")
    tab.click("Save")
  }

  expect own_names(tab) == names.map(name => "{name}")
  expect saved_garden(tab).catalog.unusual().map(crop => crop.spacing) == [77, 77, 77]
}

test "among older, untidy names, a refusal gives the first look-alike, but a blank has none" {
  set_time_limit(120s)
  tab = open_with_names(["PAK  CHOI", "Pak choi", "\u{200b}"])
  expect try_name(tab, "Pak choi") == ["There's already a crop called “PAK CHOI”."]
  expect try_name(tab, "\u{200b}") == ["Enter a name of 1 to 24 characters."]
}

// The words, with runs of any spaces between and round them, and zero-width ones anywhere.
fn loosely_spelled(edit rng: Rng, words: [Str]) -> Text {
  spaces: List<Str> = [" ", "\u{a0}", "\u{2007}", "\u{202f}"]
  var spaced = ""
  for at, word in words {
    for _ in 0..min(at, 1) + rng.below(3) { spaced.add(spaces[rng.below(4)]) }
    spaced.add(word)
  }

  var text = ""
  for letter in "{spaced}{spaces[rng.below(4)]}".chars {
    text.add("{"\u{200b}".repeat(rng.below(2))}{letter}")
  }

  text
}

test "however a name is spaced, it's saved plainly, counted plainly, and can't be had twice" {
  set_time_limit(120s)
  var rng = random.new(each(0..6))
  words: List<Str> = ["Early", "sprouting", "broccoli"]
  plain = "Early sprouting broccoli"
  tab = open_with_names([])
  expect try_name(tab, loosely_spelled(edit rng, [])) == ["Enter a name of 1 to 24 characters."]
  expect try_name(tab, loosely_spelled(edit rng, words)).is_empty() and own_names(tab) == [plain]
  expect try_name(tab, loosely_spelled(edit rng, words))
    == ["There's already a crop called “{plain}”."]

  // The same goes for a new name for a crop, and beside a name that an older garden has.
  older = unicode.trim(loosely_spelled(edit rng, ["Pak", "choi"]))
  again = open_with_names([older, "Rocket"])
  choose_seeds(again, "Rocket")
  again.click("Edit crop")
  again.type("Name", loosely_spelled(edit rng, ["pak", "choi"]))
  again.click("Save")
  expect reasons(again).size == 1 and own_names(again) == [older, "Rocket"]
  again.type("Name", loosely_spelled(edit rng, ["Wild", "rocket"]))
  again.click("Save")
  expect own_names(again) == [older, "Wild rocket"]
}
