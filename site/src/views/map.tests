import test_tabs { css, open_tab, wait }
import ../gardener {
  box_of, click_at, dots_in, drag_across, half_bed, open_garden, open_saved, patches_drawn,
  place_of, plants_drawn, point, press_at,
}
import ../rules/patch { Patch }
import ../rules/plants { plants_in }
import ../rules/samples { day, random_garden }

with test_tabs

test "in any garden, each week shows just the patches that are in the ground" {
  set_time_limit(120s)
  garden = random_garden(each(0..4), 2027)
  tab = open_saved(garden)
  for week in 0..=52 {
    tab.type("Week", "{week}")
    monday = day("2026-12-28") + 7 * week
    (first, last) = (max(monday, day("2027-01-01")), min(monday + 6, day("2027-12-31")))
    growing = garden.patches.filter(
      it => it.planted.day_number() <= last
        and first < it.planted.day_number() + it.growing + it.picking
    )
    expect patches_drawn(tab)
        .map(it => tab.attribute(css("{it} .plants"), "data-crop") else "")
        .sorted()
      == growing.map(it => "{it.crop.name()}").sorted()
  }
}

test "each plant is drawn at its own place, with leaves or as a dot" {
  set_time_limit(120s)
  patch = Patch { ..half_bed(:leeks, "2027-07-01"), spacing: each(5, 30), rows: :staggered }
  tab = open_garden([patch])
  var drawn = dots_in(tab, ".patch")
  for n in 1..=tab.count(css(".patch use")) {
    transform = tab.attribute(css(".patch use:nth-child({n})"), "transform") else ""
    drawn.push(transform.cut(')').0.replace("translate(", ""))
  }

  expect drawn == plants_in(patch).map(plant => "{plant.x} {plant.y}")
}

test "a stretched patch fills with plants as it grows, and is kept" {
  tab = open_tab("/")
  tab.click("Chard")
  press_at(tab, 503, 282)
  point(tab, 620, 380)
  expect tab.texts(css(".footprint")) == ["120 × 70 cm · 8 plants"]
  expect plants_drawn(tab, "chard") == 8
  tab.pointer_up()
  tab.reload()
  expect place_of(tab, "chard") == "500 280" and tab.is_visible("Chard, Jul 26 – Nov 8")
}

test "Space chooses the patch that has the focus" {
  tab = open_tab("/")
  tab.press_in("Cabbage planted May 10", "space")
  expect tab.texts(css(".panel h2")) == ["Cabbage"]
}

test "whatever takes the focus on the map, Space chooses it just as Enter does" {
  set_time_limit(120s)
  tab = open_tab("/")
  stops = List
    .filled_by(tab.count(css("#map > g")), n => "#map > g:nth-of-type({n + 1})[tabindex]")
    .filter(it => tab.count(css(it)) == 1)
  expect stops.size == tab.count(css("#map [tabindex]")) and stops.size == 13
  for stop in stops {
    name = tab.name_of(css(stop))
    var panels = List<List<Text>>()
    for key in ["enter", "space"] {
      tab.press_in(name, key)
      panels.push(tab.texts(css(".panel hgroup")))
      tab.press("escape")
    }

    expect panels[0].size == 1 and panels[1] == panels[0]
  }
}

test "a crop can't be planted on the lawn" {
  tab = open_tab("/")
  tab.click("Chard")
  click_at(tab, 470, 200)
  expect tab.is_visible("Start inside a bed to plant chard.") and tab.is_disabled("Undo")
}

test "a patch is moved by its middle and resized by a corner, each in one step to undo" {
  tab = open_tab("/")
  drag_across(tab, (580, 200), (580, 280))
  expect place_of(tab, "cabbage") == "500 220"
  drag_across(tab, (500, 220), (620, 250))
  expect place_of(tab, "cabbage") == "620 250" and plants_drawn(tab, "cabbage") == 2
  tab.click("Undo")
  tab.click("Undo")
  expect place_of(tab, "cabbage") == "500 140" and tab.is_disabled("Undo")
  tab.click("Redo")
  expect place_of(tab, "cabbage") == "500 220"
}

test "a bed is drawn on the lawn, but not over another" {
  tab = open_tab("/")
  tab.click("Draw a bed")
  drag_across(tab, (740, 50), (600, 200))
  expect tab.is_visible("That would overlap “By the shed”.") and tab.count(css(".bed")) == 3
  drag_across(tab, (740, 50), (690, 200))
  expect box_of(tab, "[aria-label='Bed 4'] .soil") == "690 50 50 150"
}

test "a bed takes last year's patches along too" {
  tab = open_tab("/")
  drag_across(tab, (497, 300), (537, 310))
  expect place_of(tab, "zucchini") == "540 60"
  tab.click("Previous year")
  expect place_of(tab, "beans") == "540 60"
}

test "a drag lands in the right place when the map is zoomed in" {
  tab = open_tab("/")
  tab.click("Zoom in")
  wait(1s)
  tab.click("Chard")
  drag_across(tab, (251, 241), (340, 270))
  expect place_of(tab, "chard") == "250 240" and plants_drawn(tab, "chard") == 3
}
