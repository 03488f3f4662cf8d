// Turns a passage into the list of sounds that the speaker is handed.
import ./drums { Drum, Stroke }
import ./weave { Passage }

pub type Sound = stroke(Drum) | count_in | tick

pub data Cue { sound: Sound, ms: Int, seat: F64 = 0.0 }

pub const count_in_beats = 4

// A passage from the top is counted in, on the beats before beat 1.
pub fn start_ms(passage: Passage) -> Int {
  passage.piece.time_of(if passage.first == 1 { 1 - count_in_beats } else { passage.first })
}

// A cue is faithful unless it's a stroke that's off its drummer's count, or the one that's skipped.
spec fn is_faithful(cue: Cue, passage: Passage) -> Bool {
  :stroke(drum) = cue.sound else return true
  beat = cue.ms / passage.piece.beat_ms
  cue.ms == beat * passage.piece.beat_ms
    and beat % drum.count == 0
    and passage.gap != some(Stroke { drum, beat })
}

pub fn cues(passage: Passage) -> List<Cue> {
  claim every cue in result { is_faithful(cue, passage) }

  piece = passage.piece
  var all = List<Cue>()
  for drum in Drum.all {
    for beat in passage.part(drum) {
      all.push(Cue { sound: :stroke(drum), ms: piece.time_of(beat), seat: piece.seat(drum) })
    }
  }

  for beat in piece.beat_at(start_ms(passage))..=passage.last {
    all.push(Cue { sound: if beat < 1 { :count_in } else { :tick }, ms: piece.time_of(beat) })
  }

  all
}
