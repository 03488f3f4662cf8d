// A row of buttons, with one for each drum of a circle.
import ../rules/drums { Drum }

pub view DrumButtons(circle: [Drum], verb: Str, is_disabled: Bool = false, on.pick: Drum) {
  <div class="drums">
    for drum in circle {
      <button
        class="drum-{drum.name}"
        aria-label="{verb} {drum.title}"
        disabled={is_disabled}
        on.click={on.pick(drum)}
      >
        <b>"{drum.count}"</b>
        {drum.title}
      </button>
    }
  </div>
}
