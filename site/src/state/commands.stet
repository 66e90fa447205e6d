// What the keys do.
import browser
import widgets/shortcuts { Command }
import ../rules/gestures { Arrow, Grip, nudged }
import ./calendar
import ./drag
import ./hand
import ./notebook

pub type Order = undo | redo | earlier_week | later_week | put_down | remove

pub const all: List<Command<Order>> = [
  Command { id: :earlier_week, label: "The week before", keys: "[" },
  Command { id: :later_week, label: "The week after", keys: "]" },
  Command { id: :put_down, label: "Call off a drag, or put down what's chosen", keys: "escape" },
  Command { id: :remove, label: "Remove what's chosen", keys: "delete" },
  Command { id: :remove, label: "The same", keys: "backspace" },
  Command { id: :undo, label: "Undo", keys: "mod+z" },
  Command { id: :redo, label: "Redo", keys: "mod+shift+z" },
]

var listener = shortcuts.Listener()

// Undo chooses the patch that it changes on any sheet, but only the plan shows what's chosen.
pub fn press(event: KeyEvent, is_plan_shown: Bool) {
  order = @listener.press(event, all) else return
  was_dragging = drag.is_under_way
  drag.cancel()
  match order {
    :undo => hand.undo()
    :redo => hand.redo()
    :earlier_week => calendar.show_week(max(calendar.week_number - 1, 0))
    :later_week => calendar.show_week(min(calendar.week_number + 1, calendar.season.last_week()))
    :put_down => if not was_dragging { hand.choose(:nothing) }
    :remove => if is_plan_shown and not is_popup_open() { hand.remove_chosen() }
  }
}

// Menus and dialogs keep their own state, so this asks the document.
fn is_popup_open() -> Bool {
  document.query_selector("[role=menu], dialog[open]") is not none
}

table arrow_for(key: Str) -> Arrow? {
  "ArrowLeft"  => :left
  "ArrowRight" => :right
  "ArrowUp"    => :up
  "ArrowDown"  => :down
  else         => none
}

// On the map, an arrow moves the chosen bed or patch. Otherwise it pans.
pub fn press_on_map(event: KeyEvent) {
  arrow = arrow_for(event.key) else return
  grip = match (hand.chosen_patch, hand.chosen_bed) {
    (some(patch), _) => Grip.patch(patch)
    (_, some(bed)) => Grip.bed(bed)
    else => return
  }

  event.prevent_default()
  event.stop_propagation()
  hand.apply(nudged(grip, arrow, notebook.saved) else return)
}
