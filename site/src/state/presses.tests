// What a press does to a field that's being typed in, and what a second pointer does.
import random
import test_tabs { BrowserTab, css, open_tab }
import ../gardener {
  box_of, open_on_phone, open_saved, place_of, plants_drawn, point, press_at, saved_garden,
  warning_titles,
}
import ../pointers { Chosen, Pixel, Place, drag_mouse, land, pixel_of, slide, wander }
import ../rules/garden { Bed }
import ../rules/samples { garden_with, square_meter }
import ../rules/space { Ground }

with test_tabs

test "a frost date that's typed just before a click on the map is kept" {
  tab = open_tab("/")
  tab.type("First autumn frost", "2027-09-20")
  tab.click("Kale planted Jun 14")
  tab.click("Close")
  expect tab.value("First autumn frost") == "2027-09-20"
}

test "a spacing that's typed is kept when another patch is tapped" {
  tab = open_tab("/")
  tab.tap("Tomatoes planted May 10")
  tab.type("Spacing", "60")
  tab.tap("Kale planted Jun 14")
  tab.tap("Tomatoes planted May 10")
  expect tab.value("Spacing") == "60"
}

test "whatever is typed, a press or a drag does the same as it would after Enter" {
  set_time_limit(120s)
  (chosen, key, field, text) = each(
    ("Tomatoes planted May 10", "enter", "Spacing", "60"),
    ("Tomatoes planted May 10", "enter", "Planting date", "2027-05-21"),
    ("North bed", "enter", "Name", "Herbs"),
    ("North bed", "escape", "First autumn frost", "2027-09-20"),
  )
  is_finger = each(false, true)
  tab = open_tab("/")
  for place in Place.all.filter(it => it != :off_the_map) {
    outcomes = [true, false].map(presses_enter => {
      tab.store(:local, "garden", none)
      tab.press_in(chosen, key)
      tab.type(field, text)
      if presses_enter { tab.press("enter") }
      if is_finger { wander(tab, place, [(30.0, 0.0)]) } else { drag_mouse(tab, place, 30.0, 0.0) }
      saved_garden(tab)
    })

    expect outcomes[0] == outcomes[1]
  }
}

// Leaves both fingers down. Each has gone `pixels` away from the other, or toward it if negative.
fn spread(tab: BrowserTab, first: Pixel, second: Pixel, pixels: F64) {
  step = if first.x < second.x { pixels } else { -pixels }
  land(tab, first)
  land(tab, second, finger: 2)
  slide(tab, first.plus(-step, 0.0))
  slide(tab, second.plus(step, 0.0), finger: 2)
}

fn lift_both(tab: BrowserTab) {
  tab.finger_up()
  tab.finger_up(finger: 2)
}

test "a pinch on the lawn and the tomatoes leaves them where they were" {
  set_time_limit(120s)
  tab = open_on_phone()
  (first, second) = each((Place.lawn, Place.tomatoes), (Place.tomatoes, Place.lawn))
  spread(tab, pixel_of(tab, first), pixel_of(tab, second), -40.0)
  lift_both(tab)
  expect place_of(tab, "tomatoes") == "40 50" and tab.is_disabled("Undo")
  expect warning_titles(tab) == ["Peppers after last year’s potatoes"]
}

test "two fingers that are spread on the lawn zoom the map" {
  set_time_limit(120s)
  tab = open_on_phone()
  lawn = pixel_of(tab, :lawn)
  spread(tab, lawn.plus(-40.0, -110.0), lawn.plus(40.0, -110.0), 40.0)
  lift_both(tab)
  expect tab.bounding_box(css("#map")).width.round() == 780.0
}

test "a pinch on the lawn and a bed's soil doesn't move the bed" {
  set_time_limit(120s)
  tab = open_on_phone()
  spread(tab, pixel_of(tab, :lawn), pixel_of(tab, :soil), 30.0)
  lift_both(tab)
  expect box_of(tab, "[aria-label='By the shed'] .soil") == "500 50 170 300"
  expect tab.is_disabled("Undo")
}

test "the finger that's left from a pinch plants nothing, but the next one does" {
  set_time_limit(120s)
  tab = open_on_phone()
  tab.click(css(".seeds button", text: "Lettuce"))
  (soil, before) = (pixel_of(tab, :soil), plants_drawn(tab, "lettuce"))
  spread(tab, pixel_of(tab, :lawn), soil, 20.0)
  tab.finger_up()
  slide(tab, soil.plus(35.0, 15.0), finger: 2)
  tab.finger_up(finger: 2)
  expect plants_drawn(tab, "lettuce") == before and tab.is_disabled("Undo")

  tab.finger_down(css("#map"), 510.0, 290.0)
  tab.finger_move(css("#map"), 560.0, 340.0)
  tab.finger_up()
  expect plants_drawn(tab, "lettuce") == before + 4 and tab.is_enabled("Undo")
}

test "two fingers on the lawn draw nothing, and zoom with seeds chosen but not with the spade" {
  set_time_limit(120s)
  (chosen, width, panel) =
    each((Chosen.spade, 390.0, "A new bed"), (Chosen.seeds, 780.0, "Lettuce"))
  tab = open_on_phone()
  tab.click(css(chosen.selector))
  lawn = pixel_of(tab, :lawn)
  spread(tab, lawn.plus(-40.0, -110.0), lawn.plus(40.0, -110.0), 40.0)
  lift_both(tab)
  expect tab.bounding_box(css("#map")).width.round() == width
  expect tab.texts(css(".panel h2")) == [panel]
  expect tab.count(css(".bed")) == 3 and tab.is_disabled("Undo")
}

// Every pair of these is tried, which is slow, so it leaves out the second patch and bar.
const one_of_each_kind = Place.all.filter(it => it is not :another_patch | :another_bar)

type Step = move(finger: Int) | lift(finger: Int)

// What may follow once both fingers are down.
const endings: List<List<Step>> = [
  [:lift(1), :lift(2)],
  [:lift(2), :lift(1)],
  [:move(1), :move(2), :lift(1), :lift(2)],
  [:lift(1), :move(2), :lift(2)],
  [:lift(2), :move(1), :lift(1)],
]

test "wherever two fingers land, whatever is chosen and however they go on, nothing changes" {
  set_time_limit(120s)
  (chosen, first) = (each(Chosen.all), each(one_of_each_kind))
  var rng = random.new(10 * Int(chosen) + Int(first))
  tab = open_on_phone()
  tab.press_in(css(chosen.selector), "enter")
  panel = tab.texts(css(".panel h2"))
  for second in one_of_each_kind {
    var starts: List<Pixel> = [pixel_of(tab, first)]
    land(tab, starts[0])

    // The first finger may have opened a panel, which moves the bars.
    starts.push(pixel_of(tab, second).plus(2.0, 0.0))
    if rng.below(3) == 0 { slide(tab, starts[0].plus(15.0, 0.0)) }
    land(tab, starts[1], finger: 2)
    for step in endings[rng.below(endings.size)] {
      match step {
        :move(finger) => slide(tab, starts[finger - 1].plus(30.0, 0.0), finger: finger)
        :lift(finger) => tab.finger_up(finger: finger)
      }
    }

    expect tab.stored(:local, "garden") is none and tab.texts(css(".panel h2")) == panel
    tab.press_in("Garden map", "0")
  }
}

test "a pinch lasts until every finger has lifted, even if one comes back" {
  set_time_limit(120s)
  tab = open_on_phone()
  tomatoes = pixel_of(tab, :tomatoes)
  spread(tab, tomatoes, pixel_of(tab, :lawn), 5.0)
  tab.finger_up()
  land(tab, tomatoes)
  tab.finger_up(finger: 2)
  slide(tab, tomatoes.plus(40.0, 0.0))
  tab.finger_up()
  expect place_of(tab, "tomatoes") == "40 50" and tab.is_disabled("Undo")
}

test "a finger that the browser has taken for scrolling still makes a pinch" {
  set_time_limit(120s)
  tab = open_on_phone()
  tab.resize(390, 800)
  first = pixel_of(tab, :off_the_map)
  land(tab, first)
  slide(tab, first.plus(0.0, -40.0))
  tab.finger_down(css("#map"), 100.0, 100.0, finger: 2)
  tab.finger_move(css("#map"), 200.0, 100.0, finger: 2)
  tab.finger_up(finger: 2)
  tab.finger_up()
  expect place_of(tab, "tomatoes") == "40 50" and tab.is_disabled("Undo")
}

test "a touch that's interrupted, or joined by a second finger, changes nothing" {
  set_time_limit(120s)
  tab = open_tab("/")
  tab.finger_down(css("#map"), 580.0, 200.0)
  tab.finger_move(css("#map"), 580.0, 280.0)
  expect place_of(tab, "cabbage") == "500 220"
  if each(true, false) {
    tab.cancel_touch()
  } else {
    tab.finger_down(css("#map"), 100.0, 100.0, finger: 2)
    tab.finger_up()
    tab.finger_up(finger: 2)
  }

  expect place_of(tab, "cabbage") == "500 140" and tab.is_disabled("Undo")
}

test "a finger beside the mouse calls off its drag, unless it lands on nothing that can be dragged" {
  set_time_limit(120s)
  (place, panel, cabbage) = each(
    (Place.tomatoes, "Tomatoes", "500 140"),
    (Place.their_bar, "Cabbage", "500 140"),
    (Place.lawn, "The 2027 season", "500 220"),
  )
  tab = open_on_phone()
  press_at(tab, 580, 200)
  point(tab, 580, 280)
  land(tab, pixel_of(tab, place))
  expect tab.texts(css(".panel h2")) == [panel]
  tab.pointer_up()
  tab.finger_up()
  expect place_of(tab, "cabbage") == cabbage and place_of(tab, "tomatoes") == "40 50"
}

test "the right button chooses a patch, but plants nothing" {
  set_time_limit(120s)
  var garden = garden_with([square_meter(1, :kale, 0, "2027-06-14")])
  garden.put_bed(Bed { id: 2, name: "In the middle", ground: Ground(300, 150, 150, 100) })
  tab = open_saved(garden)
  tab.right_click("Kale planted Jun 14")
  expect tab.texts(css(".panel h2")) == ["Kale"]
  tab.click("Chard")
  tab.right_click(css("#map"))
  expect tab.is_disabled("Undo")
  tab.click(css("#map"))
  expect tab.is_enabled("Undo")
}
