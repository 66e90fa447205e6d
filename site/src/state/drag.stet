// A drag that's under way. It's only a preview until the pointer is let go, so one that's
// interrupted leaves nothing behind. presses.stet decides when one begins.
import ../rules/edits { Edit, edited }
import ../rules/garden { Garden }
import ../rules/gestures { Grip, Point, clicked, dragged }
import ./calendar
import ./hand
import ./notebook

// A press that wanders by fewer pixels than this is still a click, or a finger's tap.
const click_slack = 5.0
const tap_slack = 10.0

// `garden` is as it was at the press, and `pending` is what letting go would do to it.
data Drag {
  grip: Grip,
  from: Point,
  pointer: Int,
  pixel: (F64, F64),
  garden: Garden,
  has_moved: Bool = false,
  pending: Edit? = none,
}

var drag: Drag? = none

pub live is_under_way = @drag is not none

// If the garden changes in the middle of a drag, as by Undo, the drag comes to nothing.
pub live pending: Edit? = if @drag is some(drag) and drag.garden == notebook.saved {
  drag.pending
} else {
  none
}

live outcome: Garden? = outcome_of(@pending, notebook.saved)

pub live is_refused = @pending is not none and @outcome is none

// The garden as it should be drawn.
pub live preview = @outcome else notebook.saved

fn outcome_of(change: Edit?, garden: Garden) -> Garden? {
  edited(garden, try change) catch _ { return none }
}

pub fn is_held_by(event: PointerEvent) -> Bool { @drag?.pointer == event.id }

pub fn begin(grip: Grip, from: Point, event: PointerEvent) {
  calendar.play.stop()
  garden = copy notebook.saved
  @drag = Drag {
    grip,
    from,
    pointer: event.id,
    pixel: (event.client_x, event.client_y),
    garden,
    pending: clicked(grip, from, garden),
  }
}

pub fn move(to: Point, event: PointerEvent) {
  if not is_held_by(event) { return }
  if edit @drag is some(drag) {
    if is_past_slack(drag.pixel, event) { drag.has_moved = true }
    if drag.has_moved {
      drag.pending = dragged(drag.grip, drag.from, to, drag.garden)
    }
  }
}

fn is_past_slack(from: (F64, F64), event: PointerEvent) -> Bool {
  (right, down) = (event.client_x - from.0, event.client_y - from.1)
  if event.touch { right.hypot(down) >= tap_slack } else { right.abs() + down.abs() >= click_slack }
}

pub fn finish(event: PointerEvent) {
  if not is_held_by(event) { return }
  change = copy @pending
  cancel()
  hand.apply(change else return)
}

pub fn cancel() { @drag = none }
