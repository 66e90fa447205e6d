import json
import test_tabs { css, open_tab, wait }
import time { Date }
import ./gardener { warning_titles }
import ./rules/crops { Crop, usual_crops }
import ./rules/garden { Bed, Garden }
import ./rules/patch { Patch }
import ./rules/samples { day }
import ./rules/season { usual_frosts }
import ./rules/space { Ground }

with test_tabs

test "a first visit shows the example garden in high summer" {
  tab = open_tab("/")
  expect tab.texts(css(".bed text")) == ["North bed", "South bed", "By the shed"]
  expect tab.texts(css(".patch-name")).sorted() == [
    "Basil", "Beans", "Cabbage", "Carrots", "Kale", "Lettuce", "Peppers", "Tomatoes", "Zucchini",
  ]
}

test "the README's steps go from an empty garden to its counts and dates" {
  set_time_limit(120s)
  tab = open_tab("/")
  expect tab.texts(css(".year")) == ["2027"]
  expect tab.value("Last spring frost") == "2027-04-25"
  expect tab.value("First autumn frost") == "2027-10-15"
  tab.click("Start my own garden")
  tab.click("Place one for me")
  expect tab.texts(css(".panel h2")) == ["Bed 1"]
  expect tab.value("Width") == "240" and tab.value("Depth") == "120"

  tab.type("Week", "11")
  expect tab.texts(css(".week-label")) == ["Mar 15 – Mar 21"]
  tab.click("Spinach")
  tab.click("Fill Bed 1")
  expect tab.texts(css(".facts dd")) == ["128", "Apr 24", "May 7"]

  tab.type("Week", "17")
  expect tab.texts(css(".week-label")) == ["Apr 26 – May 2"]
  tab.click("Beans")
  tab.click("Fill Bed 1")
  expect warning_titles(tab) == ["Beans and spinach overlap"]
  expect tab.count(css(".conflict-mark")) == 1
  tab.click("Plant on May 8 instead")
  expect warning_titles(tab).is_empty() and tab.count(css(".conflict-mark")) == 0

  tab.click("Free Jul 23 – Oct 14, 240 × 120 cm")
  tab.click(css(".offers strong", text: "Kale, 18 plants"))

  tab.click("Seedlings & dates")
  expect tab.texts(css("[aria-label='Seedlings to raise or buy'] li")) == ["18 Kale"]
  expect tab.texts(css("[aria-label='Plants to start in the ground'] li"))
    == ["128 Spinach", "128 Beans"]
  expect tab.texts(css(".diary li")) == [
    "Mar 15 Start spinach outdoors 128 plants · Bed 1",
    "May 8 Start beans outdoors 128 plants · Bed 1",
    "Jun 18 Sow kale indoors 18 plants · Bed 1",
    "Jul 23 Plant out kale 18 plants · Bed 1",
  ]
}

test "the tomatoes stand in two rows of four, half a meter apart" {
  tab = open_tab("/")
  expect tab.count(css("[data-crop=tomatoes] use")) == 8
  expect tab.attribute(css("[data-crop=tomatoes]"), "transform") == "translate(40 50) scale(0.1)"
  last = tab.attribute(css("[data-crop=tomatoes] use:last-child"), "transform") else ""
  expect last.starts_with("translate(1750 850)")
}

test "the slider shows what's in the ground that week" {
  tab = open_tab("/")
  tab.type("Week", "10")
  expect tab.texts(css(".week-label")) == ["Mar 8 – Mar 14"] and tab.count(css(".patch")) == 0
  tab.type("Week", "11")
  expect tab.texts(css(".patch-name")) == ["Spinach"]
  tab.type("Week", "18")
  expect tab.texts(css(".patch-name")) == ["Spinach", "Peas"]
  expect tab.attribute(css("[data-crop=spinach] use:first-child"), "href") == "#ripe-spinach"
  expect tab.attribute(css("[data-crop=peas] use:first-child"), "href") == "#young-peas"
  tab.type("Week", "19")
  expect tab.texts(css(".patch-name")) == ["Peas", "Tomatoes", "Carrots", "Cabbage"]
}

test "playing stops at the frost, starts again from spring, and gives way to the slider" {
  tab = open_tab("/")
  tab.click("Play the season")
  wait(10s)
  expect tab.texts(css(".week-label")) == ["Oct 11 – Oct 17"]
  tab.click("Play the season")
  expect tab.texts(css(".week-label")) == ["Mar 8 – Mar 14"]
  tab.type("Week", "20")
  wait(2s)
  expect tab.texts(css(".week-label")) == ["May 17 – May 23"]
}

test "each year has its own patches, and a reload stays on the year" {
  tab = open_tab("/")
  tab.click("Previous year")
  tab.reload()
  expect tab.texts(css(".year")) == ["2026"]
  expect tab.texts(css(".bar")) == ["Onions", "Corn", "Broccoli", "Potatoes", "Beans", "Lettuce"]
}

test "a bar covers its patch's days" {
  tab = open_tab("/")
  (year, bar) = (tab.bounding_box(css(".backdrop")), tab.bounding_box("Tomatoes, May 10 – Sep 17"))
  expect (365.0 * (bar.x - year.x) / year.width).round() == 129.0
  expect (365.0 * bar.width / year.width).round() == 131.0
}

test "both sheets fit a phone and a tablet" {
  set_time_limit(120s)
  tab = open_tab("/")
  tab.resize(each(360, 800), 800)
  expect not tab.overflows_horizontally(css("html"))
  tab.click("Seedlings & dates")
  expect not tab.overflows_horizontally(css("html"))
}

// Twenty beds, each with ten patches this year and ten last.
fn market_garden() -> Garden {
  var garden = Garden(usual_frosts)
  for id in 0..20 {
    (left, top) = (50 + id % 4 * 560, 50 + id / 4 * 200)
    garden.put_bed(Bed { id, name: "Bed {id}", ground: Ground(left, top, 500, 120) })
    for n in 0..20 {
      planted = Date.from_day_number(day("2026-04-10") + n / 10 * 365 + n % 2 * 95 + id)
      crop = usual_crops[(id * 5 + n * 8) % usual_crops.size]
      garden.put_patch(Patch(id * 20 + n, crop, Ground(left + n % 5 * 100, top, 100, 120), planted))
    }
  }

  garden
}

test "a market garden can be shown, changed and counted" {
  set_time_limit(120s)
  tab = open_tab("/")
  tab.store(:local, "garden", json.encode(market_garden()))
  expect tab.count(css(".bar")) == 200
  tab.type("Week", "31")
  tab.press_in(css(".bed[aria-label='Bed 0']"), "enter")
  tab.press("down")
  tab.click("Seedlings & dates")
  expect tab.has_text(css("hgroup"), "in 200 patches") and tab.count(css(".counts li")) == 21
}

test "random use breaks nothing" {
  set_time_limit(120s)
  open_tab("/").run_random_steps(60)
}
