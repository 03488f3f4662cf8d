// An answered round, and how it's judged.
import json { Json }
import ./drums { Drum }
import ./listening { Listening }
import ./round { Round, catch_ms }

pub data Outcome { round: Round, tap_ms: Int?, named: Drum?, answered_ms: Int }
pub Outcome is Json

// Each time is the distance between the tap and the hole.
pub type Timing = caught(ms: Int) | early(ms: Int) | late(ms: Int) | no_tap

pub fn judge(round: Round, listening: Listening, named: Drum?) -> Outcome {
  Outcome { round, tap_ms: listening.tap_ms, named, answered_ms: listening.now_ms }
}

pub fn Outcome.timing(self) -> Timing {
  tap = @tap_ms else return :no_tap
  delay = tap - @round.hole_ms()
  if delay < 0 { :early(-delay) } else if delay <= catch_ms { :caught(delay) } else { :late(delay) }
}

pub fn Outcome.is_caught(self) -> Bool {
  claim result
    == (@tap_ms is some(tap) and 0 <= tap - @round.hole.beat * @round.piece.beat_ms <= 2000)

  @timing() is :caught(_)
}

// An answer stops the music, so a hasty one can come before anybody has skipped.
pub fn Outcome.reached_hole(self) -> Bool { @answered_ms >= @round.hole_ms() }

// Whether the round shows if its hole was heard. One that's cut short without a catch doesn't.
pub fn Outcome.is_conclusive(self) -> Bool {
  claim result == (@is_caught() or @answered_ms >= @round.hole.beat * @round.piece.beat_ms + 2000)

  @is_caught() or @answered_ms >= @round.hole_ms() + catch_ms
}

pub fn Outcome.is_named(self) -> Bool {
  claim result
    == (@named == some(@round.hole.drum)
      and @answered_ms >= @round.hole.beat * @round.piece.beat_ms)

  @reached_hole() and @named == some(@round.hole.drum)
}

// A listener who hears the hole is never robbed of it by the opening, or by the music's ending.
pub proof fn a_prompt_tap_is_always_taken(round: Round, listening: Listening) {
  require listening.piece == round.piece and 0 <= listening.now_ms - round.hole_ms() <= 2000
  claim listening.is_dark() and listening.is_over() == listening.is_stopped
  claim listening.can_tap() == not listening.is_stopped
}

// A round is judged by the tap that was kept, and by the time at which it was answered.
pub proof fn the_verdict_is_the_listeners(round: Round, listening: Listening, named: Drum?) {
  spec hole_ms = round.hole.beat * round.piece.beat_ms
  spec judged = judge(round, listening, named)
  claim judged.round == round and judged.answered_ms == listening.now_ms
  claim judged.is_caught() == (listening.tap_ms is some(tap) and hole_ms <= tap <= hole_ms + 2000)
  claim judged.is_named() == (named == some(round.hole.drum) and listening.now_ms >= hole_ms)

  // Nobody wins anything for a hole that they haven't reached.
  claim if listening.now_ms < hole_ms { not judged.is_caught() and not judged.is_named() }
}
