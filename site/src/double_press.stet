// Guards a slider from the rest of a double press that began on something else, such as the button
// that led to its screen. Stet guards the other controls, but a slider moves without a click.
const double_press_ms = 500.0
const double_press_pixels = 40.0

// A slider keeps one of these, and hands it its events. The browser counts a mouse's clicks but not
// a finger's touches, so each has its own field.
pub type Guard {
  // Whether a first click has come down on the slider since the focus was last elsewhere.
  has_own_click: Bool = false,

  // Whether the finger that's down landed just after a lift from something else, in the same place.
  is_second_touch: Bool = false,
}

pub fn Guard.new() -> Guard { Guard {} }

// A mouse is stopped as it comes down, before it has moved the knob.
pub fn Guard.mouse_down(edit self, event: PointerEvent) {
  if event.click_count <= 1 { @has_own_click = true }
  if not @has_own_click { event.prevent_default() }
}

pub fn Guard.blur(edit self) { @has_own_click = false }

pub fn Guard.land(edit self, event: PointerEvent) {
  @is_second_touch = is_soon_after_last_lift(event) and is_near_last_lift(event)
}

// A finger is judged as it lifts, since a second touch that's dragged away is meant. A lift that's
// let through is kept from `note_lift`, so that a quick touch after it counts too.
pub fn Guard.let_through(self, lift: PointerEvent) -> Bool {
  if @is_second_touch and is_near_last_lift(lift) { return false }
  lift.stop_propagation()
  true
}

data Lift { x: F64, y: F64, ms: F64 }

var last_lift: Lift? = none

// The whole page reports its lifts, since a double press can begin before there's any slider.
pub fn note_lift(event: PointerEvent) {
  @last_lift = Lift { x: event.client_x, y: event.client_y, ms: event.time_stamp }
}

fn is_soon_after_last_lift(event: PointerEvent) -> Bool {
  @last_lift is some(lift) and event.time_stamp - lift.ms <= double_press_ms
}

fn is_near_last_lift(event: PointerEvent) -> Bool {
  lift = @last_lift else return false
  (event.client_x - lift.x).hypot(event.client_y - lift.y) <= double_press_pixels
}
