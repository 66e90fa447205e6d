// Places in the example to press, and the fingers that press them.
import test_tabs { BrowserTab, css }

// These are from the page's top left corner, so they hold still while the map zooms.
pub data Pixel { x: F64, y: F64 }

pub fn Pixel.plus(self, right: F64, down: F64) -> Pixel { Pixel { x: @x + right, y: @y + down } }

// Each is some way across and down an element's box. The lawn's is between the three beds.
pub table Place | selector: Str                            | across: F64 | down: F64 {
  lawn          | "[aria-label='South bed'] .soil"         | 1.075       | -0.25
  tomatoes      | "[aria-label^='Tomatoes planted'] .edge" | 0.5         | 0.5
  their_corner  | "[aria-label^='Tomatoes planted'] .edge" | 1.0         | 1.0
  boards        | "[aria-label='South bed'] .boards"       | 0.5         | 0.98
  soil          | ".spell > rect"                          | 0.5         | 0.3
  their_bar     | "[aria-label^='Tomatoes, ']"             | 0.5         | 0.5
  off_the_map   | ".week-label strong"                     | 0.5         | 0.5
  another_patch | "[aria-label^='Lettuce planted'] .edge"  | 0.5         | 0.5
  another_bar   | "[aria-label^='Basil, ']"                | 0.5         | 0.5
}

pub fn pixel_of(tab: BrowserTab, place: Place) -> Pixel {
  box = tab.bounding_box(css(place.selector))
  Pixel {
    x: (box.x + place.across * box.width).round(),
    y: (box.y + place.down * box.height).round(),
  }
}

// What may be in hand before a press. Enter on its element chooses it.
pub table Chosen | selector: Str {
  nothing        | "#map"
  patch          | "[aria-label^='Tomatoes planted']"
  bed            | ".bed[aria-label='North bed']"
  spade          | ".spade"
  seeds          | ".seeds .family-daisy"
}

pub fn land(tab: BrowserTab, at: Pixel, finger: Int = 1) {
  tab.finger_down(css(".app"), at.x, at.y, finger: finger)
}

pub fn slide(tab: BrowserTab, to: Pixel, finger: Int = 1) {
  tab.finger_move(css(".app"), to.x, to.y, finger: finger)
}

// One finger lands on a place, goes to each of these offsets from it in turn, and lifts.
pub fn wander(tab: BrowserTab, place: Place, offsets: [(F64, F64)]) {
  start = pixel_of(tab, place)
  land(tab, start)
  for (right, down) in offsets { slide(tab, start.plus(right, down)) }
  tab.finger_up()
}

pub fn drag_mouse(tab: BrowserTab, place: Place, right: F64, down: F64) {
  start = pixel_of(tab, place)
  tab.point_at(css(".app"), start.x, start.y)
  tab.pointer_down()
  tab.point_at(css(".app"), start.x + right, start.y + down)
  tab.pointer_up()
}
