// What fingers do on a phone.
import random
import test_tabs { BrowserTab, css, role }
import ../gardener {
  box_of, half_bed, open_garden, open_on_phone, open_saved, place_of, plants_drawn, point, press_at,
  warning_titles,
}
import ../rules/garden { Bed }
import ../rules/samples { garden_with, square_meter }
import ../rules/space { Ground }

with test_tabs

// These are from the page's top left corner, so they hold still while the map zooms.
data Pixel { x: F64, y: F64 }

fn Pixel.plus(self, right: F64, down: F64) -> Pixel { Pixel { x: @x + right, y: @y + down } }

// Places in the example. Each is some way across and down an element's box.
table Place    | selector: Str                            | across: F64 | down: F64 {
  lawn         | "#map"                                   | 0.627       | 0.5
  tomatoes     | "[aria-label^='Tomatoes planted'] .edge" | 0.5         | 0.5
  their_corner | "[aria-label^='Tomatoes planted'] .edge" | 1.0         | 1.0
  boards       | "[aria-label='South bed'] .boards"       | 0.5         | 0.98
  soil         | ".spell > rect"                          | 0.5         | 0.3
  their_bar    | "[aria-label^='Tomatoes, ']"             | 0.5         | 0.5
  off_the_map  | ".week-label strong"                     | 0.5         | 0.5
}

fn pixel_of(tab: BrowserTab, place: Place) -> Pixel {
  box = tab.bounding_box(css(place.selector))
  Pixel {
    x: (box.x + place.across * box.width).round(),
    y: (box.y + place.down * box.height).round(),
  }
}

fn land(tab: BrowserTab, at: Pixel, finger: Int = 1) {
  tab.finger_down(css(".app"), at.x, at.y, finger: finger)
}

fn slide(tab: BrowserTab, to: Pixel, finger: Int = 1) {
  tab.finger_move(css(".app"), to.x, to.y, finger: finger)
}

// Leaves both fingers down. Each has gone `pixels` away from the other, or toward it if negative.
fn spread(tab: BrowserTab, first: Pixel, second: Pixel, pixels: F64) {
  step = if first.x < second.x { pixels } else { -pixels }
  land(tab, first)
  land(tab, second, finger: 2)
  slide(tab, first.plus(-step, 0.0))
  slide(tab, second.plus(step, 0.0), finger: 2)
}

fn lift_both(tab: BrowserTab) {
  tab.finger_up()
  tab.finger_up(finger: 2)
}

test "a pinch on the lawn and the tomatoes leaves them where they were" {
  set_time_limit(120s)
  tab = open_on_phone()
  (first, second) = each((Place.lawn, Place.tomatoes), (Place.tomatoes, Place.lawn))
  spread(tab, pixel_of(tab, first), pixel_of(tab, second), -40.0)
  lift_both(tab)
  expect place_of(tab, "tomatoes") == "40 50" and tab.is_disabled("Undo")
  expect warning_titles(tab) == ["Peppers after last year’s potatoes"]
}

test "two fingers that are spread on the lawn zoom the map" {
  set_time_limit(120s)
  tab = open_on_phone()
  lawn = pixel_of(tab, :lawn)
  spread(tab, lawn.plus(-40.0, -110.0), lawn.plus(40.0, -110.0), 40.0)
  lift_both(tab)
  expect tab.bounding_box(css("#map")).width.round() == 780.0
}

test "a pinch on the lawn and a bed's soil doesn't move the bed" {
  set_time_limit(120s)
  tab = open_on_phone()
  spread(tab, pixel_of(tab, :lawn), pixel_of(tab, :soil), 30.0)
  lift_both(tab)
  expect box_of(tab, "[aria-label='By the shed'] .soil") == "500 50 170 300"
  expect tab.is_disabled("Undo")
}

test "the finger that's left from a pinch plants nothing, but the next one does" {
  set_time_limit(120s)
  tab = open_on_phone()
  tab.click(css(".seeds button", text: "Lettuce"))
  (soil, before) = (pixel_of(tab, :soil), plants_drawn(tab, "lettuce"))
  spread(tab, pixel_of(tab, :lawn), soil, 20.0)
  tab.finger_up()
  slide(tab, soil.plus(35.0, 15.0), finger: 2)
  tab.finger_up(finger: 2)
  expect plants_drawn(tab, "lettuce") == before and tab.is_disabled("Undo")

  tab.finger_down(css("#map"), 510.0, 290.0)
  tab.finger_move(css("#map"), 560.0, 340.0)
  tab.finger_up()
  expect plants_drawn(tab, "lettuce") == before + 4 and tab.is_enabled("Undo")
}

table Chosen | selector: Str {
  nothing    | "#map"
  patch      | "[aria-label^='Tomatoes planted']"
  bed        | ".bed[aria-label='North bed']"
  spade      | ".spade"
  seeds      | ".seeds .family-daisy"
}

test "two fingers on the lawn draw nothing, and zoom with seeds chosen but not with the spade" {
  set_time_limit(120s)
  (chosen, width, panel) =
    each((Chosen.spade, 390.0, "A new bed"), (Chosen.seeds, 780.0, "Lettuce"))
  tab = open_on_phone()
  tab.click(css(chosen.selector))
  lawn = pixel_of(tab, :lawn)
  spread(tab, lawn.plus(-40.0, -110.0), lawn.plus(40.0, -110.0), 40.0)
  lift_both(tab)
  expect tab.bounding_box(css("#map")).width.round() == width
  expect tab.texts(css(".panel h2")) == [panel]
  expect tab.count(css(".bed")) == 3 and tab.is_disabled("Undo")
}

type Step = move(finger: Int) | lift(finger: Int)

// What may follow once both fingers are down.
const endings: List<List<Step>> = [
  [:lift(1), :lift(2)],
  [:lift(2), :lift(1)],
  [:move(1), :move(2), :lift(1), :lift(2)],
  [:lift(1), :move(2), :lift(2)],
  [:lift(2), :move(1), :lift(1)],
]

test "wherever two fingers land, whatever is chosen and however they go on, nothing changes" {
  set_time_limit(120s)
  (chosen, first) = (each(Chosen.all), each(Place.all))
  var rng = random.new(10 * Int(chosen) + Int(first))
  tab = open_on_phone()
  tab.press_in(css(chosen.selector), "enter")
  panel = tab.texts(css(".panel h2"))
  for second in Place.all {
    var starts: List<Pixel> = [pixel_of(tab, first)]
    land(tab, starts[0])

    // The first finger may have opened a panel, which moves the bars.
    starts.push(pixel_of(tab, second).plus(2.0, 0.0))
    if rng.below(3) == 0 { slide(tab, starts[0].plus(15.0, 0.0)) }
    land(tab, starts[1], finger: 2)
    for step in endings[rng.below(endings.size)] {
      match step {
        :move(finger) => slide(tab, starts[finger - 1].plus(30.0, 0.0), finger: finger)
        :lift(finger) => tab.finger_up(finger: finger)
      }
    }

    expect tab.stored(:local, "garden") is none and tab.texts(css(".panel h2")) == panel
    tab.press_in("Garden map", "0")
  }
}

test "a pinch lasts until every finger has lifted, even if one comes back" {
  set_time_limit(120s)
  tab = open_on_phone()
  tomatoes = pixel_of(tab, :tomatoes)
  spread(tab, tomatoes, pixel_of(tab, :lawn), 5.0)
  tab.finger_up()
  land(tab, tomatoes)
  tab.finger_up(finger: 2)
  slide(tab, tomatoes.plus(40.0, 0.0))
  tab.finger_up()
  expect place_of(tab, "tomatoes") == "40 50" and tab.is_disabled("Undo")
}

test "a finger that the browser has taken for scrolling still makes a pinch" {
  set_time_limit(120s)
  tab = open_on_phone()
  tab.resize(390, 800)
  first = pixel_of(tab, :off_the_map)
  land(tab, first)
  slide(tab, first.plus(0.0, -40.0))
  tab.finger_down(css("#map"), 100.0, 100.0, finger: 2)
  tab.finger_move(css("#map"), 200.0, 100.0, finger: 2)
  tab.finger_up(finger: 2)
  tab.finger_up()
  expect place_of(tab, "tomatoes") == "40 50" and tab.is_disabled("Undo")
}

test "a finger beside the mouse calls off its drag, unless it lands on nothing that can be dragged" {
  set_time_limit(120s)
  (place, panel, cabbage) = each(
    (Place.tomatoes, "Tomatoes", "500 140"),
    (Place.their_bar, "Cabbage", "500 140"),
    (Place.lawn, "The 2027 season", "500 220"),
  )
  tab = open_on_phone()
  press_at(tab, 580, 200)
  point(tab, 580, 280)
  land(tab, pixel_of(tab, place))
  expect tab.texts(css(".panel h2")) == [panel]
  tab.pointer_up()
  tab.finger_up()
  expect place_of(tab, "cabbage") == cabbage and place_of(tab, "tomatoes") == "40 50"
}

test "the right button chooses a patch, but plants nothing" {
  set_time_limit(120s)
  var garden = garden_with([square_meter(1, :kale, 0, "2027-06-14")])
  garden.put_bed(Bed { id: 2, name: "In the middle", ground: Ground(300, 150, 150, 100) })
  tab = open_saved(garden)
  tab.right_click("Kale planted Jun 14")
  expect tab.texts(css(".panel h2")) == ["Kale"]
  tab.click("Chard")
  tab.right_click(css("#map"))
  expect tab.is_disabled("Undo")
  tab.click(css("#map"))
  expect tab.is_enabled("Undo")
}

// One finger lands on a place, goes to each of these offsets from it in turn, and lifts.
fn wander(tab: BrowserTab, place: Place, offsets: [(F64, F64)]) {
  start = pixel_of(tab, place)
  land(tab, start)
  for (right, down) in offsets { slide(tab, start.plus(right, down)) }
  tab.finger_up()
}

test "a tap on the tomatoes or their bar that slips opens their panel, and moves nothing" {
  set_time_limit(120s)
  tab = open_on_phone()
  (place, slip) = each((Place.their_bar, 9.0), (Place.tomatoes, 6.0))
  wander(tab, place, [(slip, 0.0)])
  expect tab.texts(css(".panel h2")) == ["Tomatoes"] and tab.value("Planting date") == "2027-05-10"
  expect place_of(tab, "tomatoes") == "40 50" and tab.is_disabled("Undo")
}

test "a finger that has gone 10 pixels slides a bar, even if it comes back" {
  set_time_limit(120s)
  tab = open_on_phone()
  (offsets, planted): (List<(F64, F64)>, Str) = each(
    ([(10.0, 0.0)], "2027-05-17"),
    ([(21.0, 0.0)], "2027-05-31"),
    ([(21.0, 0.0), (7.0, 0.0)], "2027-05-17"),
  )
  wander(tab, :their_bar, offsets)
  expect tab.texts(css(".panel h2")) == ["Tomatoes"] and tab.value("Planting date") == planted
}

test "a mouse slides a bar with just 7 pixels" {
  set_time_limit(120s)
  tab = open_on_phone()
  start = pixel_of(tab, :their_bar)
  tab.point_at(css(".app"), start.x, start.y)
  tab.pointer_down()
  tab.point_at(css(".app"), start.x + 7.0, start.y)
  tab.pointer_up()
  expect tab.value("Planting date") == "2027-05-17"
}

test "a mouse drags once it has gone 5 pixels, across and down together" {
  set_time_limit(120s)
  (right, place, is_unchanged) = each((2.0, "40 50", true), (3.0, "50 50", false))
  tab = open_on_phone()
  start = pixel_of(tab, :tomatoes)
  tab.point_at(css(".app"), start.x, start.y)
  tab.pointer_down()
  tab.point_at(css(".app"), start.x + right, start.y + 2.0)
  tab.pointer_up()
  expect place_of(tab, "tomatoes") == place and tab.is_disabled("Undo") == is_unchanged
}

test "a finger that never gets 10 pixels away does just what a steady tap does" {
  set_time_limit(120s)
  (chosen, place) = each(
    (Chosen.nothing, Place.tomatoes),
    (Chosen.nothing, Place.boards),
    (Chosen.nothing, Place.soil),
    (Chosen.nothing, Place.their_bar),
    (Chosen.patch, Place.their_corner),
    (Chosen.seeds, Place.soil),
    (Chosen.spade, Place.lawn),
  )
  var rng = random.new(10 * Int(chosen) + Int(place))
  drawn = List.filled_by(4, _ => {
    angle = F64(rng.below(360)).to_radians()
    (9.9 * angle.cos(), 9.9 * angle.sin())
  })

  paths: List<List<(F64, F64)>> = [[], [(7.0, 7.0)], [(9.0, 0.0), (-9.0, 0.0)], drawn]
  tab = open_on_phone()
  outcomes = paths.map(path => {
    tab.store(:local, "garden", none)
    tab.reload()
    tab.press_in(css(chosen.selector), "enter")
    wander(tab, place, path)
    (tab.stored(:local, "garden"), tab.texts(css(".panel hgroup")), tab.texts(role(:alert)))
  })

  expect outcomes.all(it => it == outcomes[0])
  expect chosen is :seeds | :spade or outcomes[0].0 is none
}

test "a bar from last year can still be tapped" {
  set_time_limit(120s)
  tab = open_garden([half_bed(:leeks, "2026-11-01")])
  tab.tap(css(".bar"))
  expect tab.texts(css(".panel h2")) == ["Leeks"]
}
