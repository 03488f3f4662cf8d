// The beat chart, which has a lane for each drum and a numbered dot for each stroke.
import icons { Icon }
import page
import ../player
import ../rules/drums { Drum }
import ../rules/weave { Passage, Piece }

// The chart has the beats that are played, and a beat of margin at each end.
fn left_beat(piece: Piece) -> Int { piece.first_beat - 1 }

fn beats_wide(piece: Piece) -> Int { piece.beats + 1 - left_beat(piece) }

// How much of the chart's width a stretch of time takes, in percent.
pub fn width_of(piece: Piece, ms: Int) -> F64 {
  (100.0 * F64(ms) / F64(piece.time_of(beats_wide(piece)))).clamp(0.0, 100.0).round_to(3)
}

// How far across the chart a time is, in percent.
pub fn across(piece: Piece, ms: Int) -> F64 {
  width_of(piece, ms - piece.time_of(left_beat(piece)))
}

// Each stroke of `charted` has a dot, whatever is being played. The player says which dots are lit.
// A chart that's spread out scrolls to the beat `center`, and its drums can be muted. Otherwise it
// fits its box. The children are laid over the lanes.
pub view Chart(
  charted: Passage,
  now_ms: Int?,
  is_spread: Bool,
  center: Int = 0,
  children: view() = view() {},
) {
  task follow_playhead {
    run while is_spread
    restart on now_ms, center

    await next_draw()
    loop {
      scroll_lanes(charted.piece, center, now_ms)
      await Window.wait_for(["resize"])
    }
  }

  <div class="chart" class.spread={is_spread} style.--beats={beats_wide(charted.piece)}>
    <div class="labels">
      for drum in charted.piece.circle { <Label drum={drum} can_mute={is_spread}/> }
    </div>
    <div
      id="chart-window"
      role="group"
      aria-label="Beat chart"
      tabindex={if is_spread { 0 } else { -1 }}
    >
      <div id="lanes">
        for drum in charted.piece.circle {
          <Lane charted={charted} drum={drum} is_playing={now_ms is not none}/>
        }
        children()
        if now_ms is some(ms) {
          <div class="playhead" style.left="{across(charted.piece, ms)}%"></div>
        }
      </div>
    </div>
  </div>
}

// Keeps a beat in the middle of the window, unless that would lose the playhead.
fn scroll_lanes(piece: Piece, center: Int, now_ms: Int?) {
  window = page.rect("#chart-window")?.width else return
  percent = (page.rect("#lanes")?.width else return) / 100.0
  var left = across(piece, piece.time_of(center)) * percent - window / 2.0
  if now_ms is some(ms) {
    playhead = across(piece, ms) * percent
    left = left.clamp(playhead - 0.8 * window, playhead - 0.1 * window)
  }

  Window.scroll("chart-window", left.to_int_clamped(low: 0), 0)
}

view Label(drum: Drum, can_mute: Bool) {
  live is_muted = player.muted.has(drum)

  <button
    class="label drum-{drum.name}"
    aria-label="Mute {drum.title}"
    aria-pressed={@is_muted}
    disabled={not can_mute}
    on.click={player.toggle_muted(drum)}
  >
    <b>"{drum.count}"</b>
    <span class="wide-only">{drum.title}</span>
    if can_mute {
      <Icon name={if @is_muted { icons.volume_x } else { icons.volume_2 }}/>
    }
  </button>
}

view Lane(charted: Passage, drum: Drum, is_playing: Bool) {
  live part = charted.part(drum)
  live sounding = if is_playing { player.sounding(drum) } else { none }

  piece = charted.piece

  <div
    class="lane drum-{drum.name}"
    class.hushed={player.muted.has(drum)}
    role="group"
    aria-label="{drum.title} strokes"
  >
    <svg
      viewBox="{left_beat(piece)} 0 {beats_wide(piece)} 2"
      preserveAspectRatio="none"
      aria-hidden="true"
    >
      // A thread leads up to each stroke from the one that was due before it.
      for beat in @part {
        <path d="M{beat - drum.count} 2q{F64(drum.count) / 2.0} -3.8 {drum.count} 0"/>
      }
    </svg>
    for beat in @part {
      <span
        class="stroke"
        class.sounding={@sounding == beat}
        style.left="{across(piece, piece.time_of(beat))}%"
      >
        "{beat}"
      </span>
    }
    if charted.hole is some(hole) and hole.drum == drum {
      <span
        class="hole"
        role="img"
        aria-label="Beat {hole.beat} was skipped"
        style.left="{across(piece, piece.time_of(hole.beat))}%"
      >
        "{hole.beat}"
      </span>
    }
  </div>
}
