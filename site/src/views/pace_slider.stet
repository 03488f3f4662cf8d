// The slider for the pace. A browser moves its knob under any press, even one that isn't a choice.
import ../game
import ../rules/practice { Pace, Settings, fastest_ms, pace_step_ms, slowest_ms }
import ../taps

pub view PaceSlider(settings: Settings) {
  // The pace under a finger. It's only chosen as the finger lifts, since it may yet scroll.
  var held: Pace? = none

  // Whether that finger came just after a tap on something else, in the same place.
  var is_second_tap = false

  // Whether a click has begun here since the focus was last elsewhere.
  var is_clicked = false

  // Each touch that's dropped gets a fresh slider, which that finger can't go on moving.
  var dropped = 0
  live shown = Settings { ..settings, beat_ms: @held else settings.beat_ms }
  live words = "{@shown.beat_ms} ms a beat, or {@shown.beats_a_minute()} beats a minute"

  fn slide(beat_ms: Pace) {
    if @held is none { game.choose(Settings { ..settings, beat_ms }) } else { @held = beat_ms }
  }

  fn land(event: PointerEvent) {
    if event.touch or event.pen { @held = @shown.beat_ms }
    @is_second_tap = taps.repeats_latest(event)
  }

  fn lift(event: PointerEvent) {
    beat_ms = @held.take() else return
    if @is_second_tap and taps.is_near_latest(event) {
      drop_touch()
    } else {
      // The page isn't told of this tap, so a quick one after it counts too.
      event.stop_propagation()
      slide(beat_ms)
    }
  }

  // The rest of a double click is ignored, unless it began here.
  fn press_mouse(event: PointerEvent) {
    if event.click_count <= 1 { @is_clicked = true }
    if not @is_clicked { event.prevent_default() }
  }

  fn drop_touch() {
    @held = none
    @dropped += 1
  }

  <label>
    <span class="pace">{@words}</span>
    <input
      key={@dropped}
      type="range"
      aria-label="Pace"
      aria-valuetext={@words}
      min={fastest_ms}
      max={slowest_ms}
      step={pace_step_ms}
      value={@shown.beat_ms}
      on.input={slide(value)}
      on.pointerdown={land(event)}
      on.pointerup={lift(event)}
      on.pointercancel={drop_touch()}
      on.mousedown={press_mouse(event)}
      on.blur={@is_clicked = false}
    />
  </label>
}
