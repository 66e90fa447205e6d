// Telling a tap or a click from a drag.
import random
import test_tabs { css, role }
import ../gardener { half_bed, open_garden, open_on_phone, place_of }
import ../pointers { Chosen, Place, drag_mouse, wander }

with test_tabs

test "a tap on the tomatoes or their bar that slips opens their panel, and moves nothing" {
  set_time_limit(120s)
  tab = open_on_phone()
  (place, slip) = each((Place.their_bar, 9.0), (Place.tomatoes, 6.0))
  wander(tab, place, [(slip, 0.0)])
  expect tab.texts(css(".panel h2")) == ["Tomatoes"] and tab.value("Planting date") == "2027-05-10"
  expect place_of(tab, "tomatoes") == "40 50" and tab.is_disabled("Undo")
}

test "a finger that has gone 10 pixels slides a bar, even if it comes back" {
  set_time_limit(120s)
  tab = open_on_phone()
  (offsets, planted): (List<(F64, F64)>, Str) = each(
    ([(10.0, 0.0)], "2027-05-17"),
    ([(21.0, 0.0)], "2027-05-31"),
    ([(21.0, 0.0), (7.0, 0.0)], "2027-05-17"),
  )
  wander(tab, :their_bar, offsets)
  expect tab.texts(css(".panel h2")) == ["Tomatoes"] and tab.value("Planting date") == planted
}

test "a mouse slides a bar with just 7 pixels" {
  set_time_limit(120s)
  tab = open_on_phone()
  drag_mouse(tab, :their_bar, 7.0, 0.0)
  expect tab.value("Planting date") == "2027-05-17"
}

test "a mouse drags once it has gone 5 pixels, across and down together" {
  set_time_limit(120s)
  (right, place, is_unchanged) = each((2.0, "40 50", true), (3.0, "50 50", false))
  tab = open_on_phone()
  drag_mouse(tab, :tomatoes, right, 2.0)
  expect place_of(tab, "tomatoes") == place and tab.is_disabled("Undo") == is_unchanged
}

test "a finger that never gets 10 pixels away does just what a steady tap does" {
  set_time_limit(120s)
  (chosen, place) = each(
    (Chosen.nothing, Place.tomatoes),
    (Chosen.nothing, Place.boards),
    (Chosen.nothing, Place.soil),
    (Chosen.nothing, Place.their_bar),
    (Chosen.patch, Place.their_corner),
    (Chosen.seeds, Place.soil),
    (Chosen.spade, Place.lawn),
  )
  var rng = random.new(10 * Int(chosen) + Int(place))
  drawn = List.filled_by(4, _ => {
    angle = F64(rng.below(360)).to_radians()
    (9.9 * angle.cos(), 9.9 * angle.sin())
  })

  paths: List<List<(F64, F64)>> = [[], [(7.0, 7.0)], [(9.0, 0.0), (-9.0, 0.0)], drawn]
  tab = open_on_phone()
  outcomes = paths.map(path => {
    tab.store(:local, "garden", none)
    tab.reload()
    tab.press_in(css(chosen.selector), "enter")
    wander(tab, place, path)
    (tab.stored(:local, "garden"), tab.texts(css(".panel hgroup")), tab.texts(role(:alert)))
  })

  expect outcomes.all(it => it == outcomes[0])
  expect chosen is :seeds | :spade or outcomes[0].0 is none
}

test "a bar from last year can still be tapped" {
  set_time_limit(120s)
  tab = open_garden([half_bed(:leeks, "2026-11-01")])
  tab.tap(css(".bar"))
  expect tab.texts(css(".panel h2")) == ["Leeks"]
}
