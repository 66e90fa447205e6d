// What happens when a pointer lands, from top to bottom in the order that it happens. The page
// hears every press first, then the thing that was pressed does, and then the map that it's on.
// Once a drag has begun, drag.stet follows it.
import browser
import widgets/toasts
import ../rules/gestures { Grip, Point }
import ../rules/patch { Patch }
import ../rules/space { Spell }
import ./calendar
import ./drag
import ./hand { Choice }
import ./lawn
import ./notebook

// What acts as soon as it's pressed. A bed or a patch is given by its id, since the press may just
// have saved a change to it. A corner's `anchor` is the opposite one.
pub type Target =
  | bed(id: Int)
  | patch(id: Int)
  | spell(Spell)
  | corner(anchor: Point)
  | bar(id: Int)
  | map

// Whether the latest press was by a finger that landed while another was down.
var is_pinching = false

// A press on the map chooses something at once, before anyone can tell that a pinch will follow.
var choice_to_put_back: Choice? = none

task hear_every_press {
  document.on_pointerdown(event => {
    pressed = event.target?.as<Element>()
    is_on_map = pressed?.closest("#map") is not none
    is_on_a_bar = pressed?.closest(".bar") is not none

    // 1. The browser would only leave a field after the map or a bar had acted. By then its entry
    // would have gone with its panel, or would call off the drag. So it's left now.
    if is_on_map or is_on_a_bar { document.query_selector("input:focus")?.blur() }

    // 2. A second finger, wherever it lands, takes back what the first has done.
    @is_pinching = event.pointer_type == "touch" and not event.is_primary
    if @is_pinching {
      drag.cancel()
      if @choice_to_put_back.take() is some(choice) { hand.choose(choice) }
    } else {
      @choice_to_put_back = if is_on_map { hand.choice } else { none }
    }
  }, capture: true)
}

// `at` is in centimeters on the map, and in days on the timeline.
pub fn land_on(target: Target, at: Point, event: PointerEvent) {
  // 3. That finger does nothing of its own.
  if @is_pinching { return }

  // 4. Any other press may choose something, and may find something to drag.
  grip = take_hold(target, at, event) else return

  // 5. Only the main button drags.
  if event.button != 0 { return }

  // 6. A pointer that would begin a second drag, such as a finger beside the mouse, is a slip of
  // the hand, and calls off the first.
  if drag.is_under_way and not drag.is_held_by(event) { return drag.cancel() }

  drag.begin(grip, at, event)
}

// 7. The map hears a press after whatever is on it. One that began no drag goes on to pan or zoom.
pub fn land_on_map(event: PointerEvent) {
  land_on(:map, lawn.point_of(event), event)
  if drag.is_held_by(event) { event.stop_propagation() }
}

// Chooses whatever the press chooses, and gives what it would drag.
fn take_hold(target: Target, at: Point, event: PointerEvent) -> Grip? {
  match target {
    :bed(id) => {
      hand.choose(:bed(id))
      :bed(try hand.chosen_bed)
    }
    :patch(id) => {
      hand.choose(:patch(id))
      :patch(try hand.chosen_patch)
    }
    // A click on bare soil chooses its empty spell, and a drag moves its bed.
    :spell(spell) => {
      hand.choose(:spell(spell))
      :bed(try notebook.saved.bed_under(spell.ground))
    }
    :corner(anchor) if hand.chosen_patch is some(patch) => :patch_corner(patch, anchor)
    :corner(anchor) => :bed_corner(try hand.chosen_bed, anchor)
    // A bar isn't chosen until it's let go.
    :bar(id) => {
      patch = try notebook.saved.patch(id)
      if can_slide(patch) { :bar(patch) } else { none }
    }
    :map if hand.choice == :spade => :new_bed
    :map if hand.chosen_crop is some(crop) => {
      if notebook.saved.bed_at(at.x, at.y) is none {
        toasts.show("Start inside a bed to plant {crop.name()}.")
        return none
      }

      :new_patch(crop, calendar.season, calendar.week)
    }
    :map => {
      if event.target_is_self { hand.choose(:nothing) }
      none
    }
  }
}

// A patch from last year can't be slid, since its bar could vanish from under the pointer.
pub fn can_slide(patch: Patch) -> Bool { patch.planted.year == calendar.season.year }
