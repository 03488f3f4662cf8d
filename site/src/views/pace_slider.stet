// The slider for the pace. A browser moves its knob under any press, even one that isn't a choice.
import ../double_press
import ../game
import ../rules/practice { Pace, Settings, fastest_ms, pace_step_ms, slowest_ms }

// A finger may yet scroll, so the pace under it is only held until it lifts. Each touch that's
// dropped gets a fresh slider, which that finger can't go on moving.
data Finger { held: Pace? = none, drops: Int = 0 }

fn Finger.drop(edit self) {
  @held = none
  @drops += 1
}

pub view PaceSlider(settings: Settings) {
  // A scroll isn't a choice.
  var finger = Finger {}

  // Nor is the rest of a double press.
  var guard = double_press.Guard()

  live at_knob = Settings { ..settings, beat_ms: @finger.held else settings.beat_ms }
  live words = "{@at_knob.beat_ms} ms a beat, or {@at_knob.beats_a_minute()} beats a minute"

  fn choose(beat_ms: Pace) { game.choose(Settings { ..settings, beat_ms }) }

  fn land(event: PointerEvent) {
    if event.touch or event.pen { @finger.held = @at_knob.beat_ms }
    @guard.land(event)
  }

  fn lift(event: PointerEvent) {
    beat_ms = @finger.held.take() else return
    if @guard.let_through(event) { choose(beat_ms) } else { @finger.drop() }
  }

  <label>
    <span class="pace">{@words}</span>
    <input
      key={@finger.drops}
      type="range"
      aria-label="Pace"
      aria-valuetext={@words}
      min={fastest_ms}
      max={slowest_ms}
      step={pace_step_ms}
      value={@at_knob.beat_ms}
      on.input={if @finger.held is none { choose(value) } else { @finger.held = value }}
      on.pointerdown={land(event)}
      on.pointerup={lift(event)}
      on.pointercancel={@finger.drop()}
      on.mousedown={@guard.mouse_down(event)}
      on.blur={@guard.blur()}
    />
  </label>
}
