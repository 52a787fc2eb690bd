// Tells the second half of a double press from a press of its own. By the second half, a button may
// be about another pair, or the press may land on another button. Stet drops such a press by itself
// only if the first half put a different control in its place.
import browser

const double_press_ms = 750.0

// How far apart, in pixels, two taps may land that were meant for the same spot.
const fingertip = 40.0

data Press { event: PointerEvent, target: Node? }

// The last press anywhere on the page that wasn't turned down.
var last: Press? = none

pub fn note_press(event: PointerEvent) {
  @last = Press { event, target: browser.event_of(event.handle)?.target?.as<Node>() }
}

// A button that asks, pencils, rubs out or takes a hint acts only if this is true. A press that it
// turns down goes no further, so it doesn't put off the next.
pub fn accept_press(event: PointerEvent) -> Bool {
  earlier = @last else return true
  button = browser.event_of(event.handle)?.current_target?.as<Node>()
    else panic("a button's handler calls this")
  is_double = event.time_stamp - earlier.event.time_stamp < double_press_ms
    and (button.contains(earlier.target) or is_same_spot(earlier.event, event))
  if is_double { event.stop_propagation() }
  not is_double
}

// A key's press has a click count of 0, and no spot.
fn is_same_spot(one: PointerEvent, other: PointerEvent) -> Bool {
  one.click_count > 0
    and other.click_count > 0
    and (one.client_x - other.client_x).hypot(one.client_y - other.client_y) < fingertip
}
