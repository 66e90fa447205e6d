// A finger that lands while another is down makes a pinch, which changes nothing.
import browser
import ./drag
import ./hand { Choice }

// Whether the latest press was by such a finger.
pub var is_joined = false

// A press on the map chooses something at once, before anyone can tell that a pinch will follow.
var choice_to_put_back: Choice? = none

// This hears each press before its target does, wherever on the page it lands.
task watch_presses {
  document.on_pointerdown(event => {
    @is_joined = event.pointer_type == "touch" and not event.is_primary
    if @is_joined {
      drag.cancel()
      if @choice_to_put_back.take() is some(choice) { hand.choose(choice) }
    } else {
      is_on_map = event.target?.as<Element>()?.closest("#map") is not none
      @choice_to_put_back = if is_on_map { hand.choice } else { none }
    }
  }, capture: true)
}
