// A round is a piece with one stroke left out, which is its hole. These are the rules for which
// stroke that may be.
import json { Json }
import ./cues { cues, start_ms, strikes, times_match_beats }
import ./drums { Drum, Stroke }
import ./weave { Passage, Piece }

// How long after the hole a tap still catches it.
pub const catch_ms = 2000

// After the opening, the listener gets this many beats to settle.
const settling_beats = 2

// A hole is exposed if no other drum strikes on its beat, and otherwise buried.
pub table Kind | title: Str {
  exposed      | "Exposed"
  buried       | "Buried"
}

pub Kind is Json

// The last beat of the clean opening. It goes by the slowest drum in the circle, and not by the
// one that will skip, so its length says nothing about who that is.
pub fn opening(piece: Piece) -> Int {
  claim every drum in piece.circle { 4 * drum.count <= result }

  4 * (piece.circle.map(drum => drum.count).max() else 0)
}

// The start of a piece, which is the same whichever hole is dealt.
pub fn before_any_hole(piece: Piece) -> Passage {
  Passage { ..piece.whole(), last: opening(piece) + settling_beats }
}

fn may_skip(piece: Piece, stroke: Stroke) -> Bool {
  piece.circle.has(stroke.drum)
    and stroke.beat % stroke.drum.count == 0
    and stroke.beat > opening(piece) + settling_beats
    and stroke.beat - 4 * stroke.drum.count >= piece.first_beat  // Four strokes have been played.
    and stroke.beat <= piece.beats - catch_ms.ceil_div(piece.beat_ms)
}

fn kind_of(piece: Piece, stroke: Stroke) -> Kind {
  if piece.cover(stroke).is_empty() { :exposed } else { :buried }
}

pub type Round { pub readonly piece: Piece, pub readonly hole: Stroke }
  claim may_skip(@piece, @hole)

pub Round is Json { hole as "gap" }

pub fn Round.kind(self) -> Kind { kind_of(@piece, @hole) }

pub fn Round.hole_ms(self) -> Int { @piece.time_of(@hole.beat) }

// The beats round the hole, with at least two of the skipper's strokes to lead up to it.
pub fn Round.close_up(self) -> Passage {
  // It never reaches back into an opening that wasn't played.
  claim result.first >= @piece.first_beat

  Passage {
    piece: @piece,
    hole: @hole,
    first: @hole.beat - max(2 * @hole.drum.count, 8),
    last: min(@hole.beat + max(@hole.drum.count, 6), @piece.beats),
  }
}

// Every round in which this drum skips a stroke of this kind.
pub fn choices(piece: Piece, drum: Drum, kind: Kind) -> List<Round> {
  claim every round in result {
    round.piece == piece and round.hole.drum == drum and round.kind() == kind
  }

  var rounds = List<Round>()
  for beat in 1..=piece.beats {
    hole = Stroke { drum, beat }
    if may_skip(piece, hole) and kind_of(piece, hole) == kind { rounds.push(Round { piece, hole }) }
  }

  rounds
}

// Nobody is asked to miss a drum that they haven't had four chances to hear, or a stroke that was
// never due. This is about the parts that are played, and not about how the hole was chosen.
pub proof fn the_hole_is_fair(round: Round) {
  spec played = round.piece.whole(hole: round.hole).part(round.hole.drum)
  spec count = round.hole.drum.count
  spec unplayed = (round.piece.first_beat - 1) / count
  claim every nth in 1..=4 {
    played.has((unplayed + nth) * count) and (unplayed + nth) * count < round.hole.beat
  }

  claim round.piece.whole().part(round.hole.drum).has(round.hole.beat)
  claim not played.has(round.hole.beat)
}

// Nobody sits through an opening that they skipped, or has a drum under the clicks.
pub proof fn no_drum_is_early(round: Round) {
  spec played = round.piece.whole(hole: round.hole)
  spec first_ms = round.piece.first_beat * round.piece.beat_ms
  claim start_ms(played) == first_ms - 4 * round.piece.beat_ms
  claim every cue in cues(played) { (cue.sound == :count_in) == (cue.ms < first_ms) }
}

// An exposed hole is a beat on which no drum sounds, and a buried one always has a drum over it.
pub proof fn exposed_means_silent(round: Round) {
  spec played = round.piece.whole(hole: round.hole)
  claim if every drum: Drum { played.part(drum) returns _ } {
    (round.kind() == :buried) == any drum: Drum { played.part(drum).has(round.hole.beat) }
  }
}

// A listener is never misled by a second hole, or by a first one that isn't there. From the first
// beat to the last, the speaker's list has each stroke that's due, apart from the hole.
pub proof fn there_is_only_one_hole(round: Round, drum: Drum, beat: Int) {
  spec is_due = round.piece.circle.has(drum)
    and round.piece.first_beat <= beat <= round.piece.beats
    and beat % drum.count == 0
  spec is_hole = drum == round.hole.drum and beat == round.hole.beat
  spec played = round.piece.whole(hole: round.hole)
  claim if played.part(drum) returns _ {
    strikes(cues(played), drum).has(beat * round.piece.beat_ms) == (is_due and not is_hole)
  }

  times_match_beats(played.part(drum), round.piece, beat)
}
