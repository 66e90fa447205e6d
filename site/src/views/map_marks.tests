// "Show last year" and the amber stripes, with their labels.
import json
import random
import test_tabs { BoundingBox, BrowserTab, css, open_tab, wait }
import time { Date }
import ../gardener {
  box_of, choose_seeds, half_bed, half_bed_of, open_garden, open_on_phone, open_saved, saved_garden,
}
import ../rules/crops { usual_crops }
import ../rules/garden { Bed, Garden }
import ../rules/samples { day, garlic, random_garden }
import ../rules/season { usual_frosts }
import ../rules/space { Ground }

with test_tabs

// The labels that have a crop and a year.
const dated = ".year-label .map-label"

test "picking up seeds shows where their relatives grew" {
  tab = open_tab("/")
  tab.click(css(".seeds button", text: "Beans"))
  expect tab.texts(css(".year-label.amber")) == ["Peas 2027", "Beans 2026"]
  expect tab.count(css(".relative")) == 2
}

test "last year's patches can be laid over the map" {
  tab = open_tab("/")
  tab.click("Show last year")
  expect tab.count(css(".last-year")) == 6
  expect box_of(tab, ".last-year.family-nightshade > rect") == "321 231 118 118"
}

test "last year's patches are drawn over this year's plants, but under all of its labels" {
  tab = open_tab("/")
  labels = tab.texts(css(".map-label"))
  tab.click("Show last year")
  expect labels.size == 10
  expect tab.texts(css(".last-year ~ :not(.year-label) .map-label")) == labels
  expect tab.count(css(":is(.patch-name, .spell) ~ :is(.last-year, .year-label)")) == 0
  expect tab.count(css(".last-year ~ .patch, .year-label ~ .last-year")) == 0
}

test "last year has what was still standing on its New Year's Day, under the year of its planting" {
  (patch, labels): (Patch, List<Text>) = each(
    (half_bed_of(garlic, "2025-10-20"), ["Garlic 2025"]),
    (half_bed(:leeks, "2025-08-27"), ["Leeks 2025"]),
    (half_bed(:leeks, "2025-08-26"), []),
  )
  tab = open_garden([patch])
  tab.click("Show last year")
  expect tab.texts(css(dated)) == labels and tab.count(css(".last-year")) == labels.size
  tab.click("Next year")
  expect tab.count(css(dated)) == 0 and tab.count(css(".last-year")) == 0
}

test "in any garden, last year has just the patches that were in the ground on one of its days" {
  set_time_limit(120s)
  garden = random_garden(each(0..6), 2027, patches: 12)
  tab = open_saved(garden)
  tab.click("Show last year")
  for year in 2027..=2030 {
    grown = garden.patches.filter(patch => {
      dates = patch.planted.through(Date.from_day_number(patch.days().end - 1))
      dates.any(date => date.year == year - 1)
    })

    drawn = List.filled_by(
      tab.count(css(".last-year")),
      n => box_of(tab, ":nth-child({n + 1} of .last-year) > rect"),
    )
    expect drawn == grown.map(it => {
      "{it.ground.x.start + 1} {it.ground.y.start + 1} {it.ground.width() - 2} {it.ground.depth() - 2}"
    })

    tab.click("Next year")
  }
}

fn are_apart(boxes: [BoundingBox]) -> Bool {
  boxes.all(box => boxes.count(other => other.overlaps(box)) == 1)
}

// Whether just one label says this, and it's within that stretch of the map's north bed.
fn is_on(tab: BrowserTab, label: Str, left: F64, right: F64) -> Bool {
  (bed, box) = (
    tab.bounding_box(css("[aria-label='North bed'] .soil")),
    tab.bounding_box(css(dated, text: label)),
  )
  scale = bed.width / 400.0
  bed.x + left * scale <= box.x
    and box.x + box.width <= bed.x + right * scale
    and bed.y <= box.y
    and box.y + box.height <= bed.y + bed.height
}

test "two crops that followed each other last year can both be read, on their own ground" {
  set_time_limit(120s)
  tab = open_tab("/")
  tab.resize(1280, 800)
  tab.click("Next year")
  tab.click("Show last year")
  expect are_apart(tab.bounding_boxes(css(dated)))
  expect is_on(tab, "Spinach 2027", 0.0, 200.0) and is_on(tab, "Tomatoes 2027", 0.0, 200.0)
  expect is_on(tab, "Peas 2027", 200.0, 320.0) and is_on(tab, "Kale 2027", 200.0, 320.0)
}

test "the earlier crop's label is the higher, unless the later one's is amber" {
  set_time_limit(120s)
  tab = open_tab("/")
  tab.resize(1280, 800)
  tab.click("Next year")
  tab.click("Show last year")
  expect tab.count(css(".last-year")) == 11
  expect tab.texts(css(dated)).sorted()
    == [
      "Basil", "Beans", "Cabbage", "Kale", "Lettuce", "Peas", "Peppers", "Spinach", "Tomatoes",
      "Zucchini",
    ].map(crop => "{crop} 2027")

  (spinach, tomatoes) = (css(dated, text: "Spinach 2027"), css(dated, text: "Tomatoes 2027"))
  expect tab.bounding_box(spinach).y < tab.bounding_box(tomatoes).y
  choose_seeds(tab, "Peppers")
  expect tab.count(tomatoes) == 1 and tab.texts(css(".year-label.amber")).has("Tomatoes 2027")
  expect tab.bounding_box(tomatoes).y < tab.bounding_box(spinach).y
}

test "a shallower patch picks its line first, and zooming in on a large garden makes room" {
  set_time_limit(120s)
  shallow = Patch { ..half_bed(:kale, "2026-07-01"), id: 2, ground: Ground(40, 50, 200, 30) }
  tab = open_garden([half_bed(:peas, "2026-04-01"), shallow])
  tab.click("Show last year")
  (kale, peas) = (css(dated, text: "Kale 2026"), css(dated, text: "Peas 2026"))
  expect tab.bounding_box(kale).y < tab.bounding_box(peas).y

  var garden = saved_garden(tab)
  garden.put_bed(Bed { id: 2, name: "Far", ground: Ground(1300, 50, 100, 100) })
  tab.store(:local, "garden", json.encode(garden))
  expect tab.texts(css(dated)) == ["Peas 2026"] and tab.count(css(".last-year")) == 2
  tab.click("Zoom in")
  wait(1s)
  expect tab.texts(css(dated)) == ["Kale 2026", "Peas 2026"]
}

test "a label on amber stripes doesn't cover one of last year's" {
  set_time_limit(120s)
  tab = open_tab("/")
  tab.resize(1280, 800)
  tab.click("Show last year")
  choose_seeds(tab, "Beans")
  expect are_apart(tab.bounding_boxes(css(dated)))
  expect is_on(tab, "Corn 2026", 200.0, 400.0) and is_on(tab, "Peas 2027", 200.0, 320.0)
  expect tab.count(css(dated, text: "Beans 2026")) == 1
}

// Last year's and this year's patches, crowded into one bed. Many are only just wide enough for
// their labels. A far bed makes the lawn large, and so the labels too.
fn crowded_garden(seed: Int) -> Garden {
  var rng = random.new(seed)
  var garden = Garden(usual_frosts)
  scale = 1 + seed % 2
  garden.put_bed(Bed { id: 1, name: "Near", ground: Ground(40, 50, 560 * scale, 240 * scale) })

  if scale == 2 {
    garden.put_bed(Bed { id: 2, name: "Far", ground: Ground(1300, 50, 100, 100) })
  }

  for id in 0..40 {
    (left, top) = (80 * rng.below(6), 10 * rng.below(12))
    (width, depth) = ([80, 80, 160][rng.below(3)], 20 + 10 * rng.below(10))
    ground = Ground(40 + left * scale, 50 + top * scale, width * scale, depth * scale)
    planted = Date.from_day_number(day("2026-01-01") + rng.below(450))
    garden.put_patch(Patch(id, usual_crops[rng.below(21)], ground, planted))
  }

  garden
}

test "in any garden and on any screen, no label with a crop and a year covers another" {
  set_time_limit(120s)
  tab = open_saved(crowded_garden(each(0..4)))
  tab.click("Show last year")
  for width in [1280, 390] {
    tab.resize(width, 800)
    for control in [".seeds .family-daisy", "[aria-label='Zoom in']", ".seeds .family-mint"] {
      tab.click(css(control))
      wait(1s)
      boxes = tab.bounding_boxes(css(dated))
      expect boxes.size >= 10 and are_apart(boxes)
    }
  }
}

test "the labels keep apart on a phone that's never resized" {
  set_time_limit(120s)
  tab = open_on_phone()
  tab.store(:local, "garden", json.encode(crowded_garden(each(0..2))))
  tab.click("Show last year")
  boxes = tab.bounding_boxes(css(dated))
  expect boxes.size >= 10 and are_apart(boxes)
}
