// All that the page may show of a round before it's answered. The hole isn't in it, so a picture
// that's drawn from a Listening can't give the hole away.
import ./round { opening }
import ./weave { Piece }

pub type Listening {
  pub readonly piece: Piece,
  pub readonly now_ms: Int,
  pub readonly tap_ms: Int?,
  pub readonly is_stopped: Bool = false,
}
  // A tap is never in the opening, or in music that hasn't been heard yet.
  claim if @tap_ms is some(tap) { dusk_ms(@piece) <= tap <= @now_ms }
  // Stopping the drums is no way to an answer.
  claim if @is_stopped {
    @tap_ms is not none or @now_ms > @piece.beats * @piece.beat_ms
  }

// When the opening is over, and taps begin to count.
pub fn dusk_ms(piece: Piece) -> Int { piece.time_of(opening(piece) + 1) }

pub fn Listening.new(piece: Piece, now_ms: Int) -> Listening {
  claim result.piece == piece and result.now_ms == now_ms and result.tap_ms is none
  claim not result.is_stopped

  Listening { piece, now_ms, tap_ms: none }
}

// The fire dies down at dusk, and without an opening it's down from the first click.
pub fn Listening.is_dark(self) -> Bool { @now_ms >= dusk_ms(@piece) or not @piece.has_opening() }

pub fn Listening.is_over(self) -> Bool { @is_stopped or @now_ms > @piece.end_ms() }

pub fn Listening.can_tap(self) -> Bool { @now_ms >= dusk_ms(@piece) and not @is_over() }

pub fn Listening.can_answer(self) -> Bool {
  claim result == (@tap_ms is not none or @now_ms > @piece.beats * @piece.beat_ms)

  @tap_ms is not none or @is_over()
}

// An audio clock can step back a little when the device's delay changes, but this one never does.
// Nor does it run on once the drums are stopped, through music that nobody hears.
pub fn Listening.advance(edit self, ms: Int) {
  claim @now_ms == if @is_stopped { old @now_ms } else { max(old @now_ms, ms) }
  claim @tap_ms == old @tap_ms and @piece == old @piece and @is_stopped == old @is_stopped

  if not @is_stopped { @now_ms = max(@now_ms, ms) }
}

pub fn Listening.stop(edit self) {
  proved require @can_answer()
  claim @is_stopped and @tap_ms == old @tap_ms and @now_ms == old @now_ms and @piece == old @piece

  @is_stopped = true
}

// Only the latest tap is kept, so a false alarm can be mended, and drumming along gains nothing.
pub fn Listening.tap(edit self) {
  claim if not @is_stopped
      and (opening(@piece) + 1) * @piece.beat_ms <= @now_ms <= @piece.beats * @piece.beat_ms {
    @tap_ms == some(@now_ms)
  } else {
    @tap_ms == old @tap_ms
  }

  claim @now_ms == old @now_ms and @piece == old @piece and @is_stopped == old @is_stopped

  if @can_tap() { @tap_ms = @now_ms }
}
