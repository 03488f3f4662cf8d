// Tells the second half of a double tap. A slider has to, since it's given no click by a finger.
const double_tap_ms = 500.0
const double_tap_pixels = 40.0

data Tap { x: F64, y: F64, ended_ms: F64 }

var latest: Tap? = none

pub fn remember(lift: PointerEvent) {
  @latest = Tap { x: lift.client_x, y: lift.client_y, ended_ms: lift.time_stamp }
}

pub fn is_near_latest(event: PointerEvent) -> Bool {
  tap = @latest else return false
  (event.client_x - tap.x).hypot(event.client_y - tap.y) <= double_tap_pixels
}

pub fn repeats_latest(landing: PointerEvent) -> Bool {
  tap = @latest else return false
  landing.time_stamp - tap.ended_ms <= double_tap_ms and is_near_latest(landing)
}
