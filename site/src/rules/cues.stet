// Turns a passage into the list of sounds that the speaker is handed.
import ./drums { Drum }
import ./weave { Passage }

pub type Sound = stroke(Drum) | count_in | tick

pub data Cue { sound: Sound, ms: Int, seat: F64 = 0.0 }

pub const count_in_beats = 4

// A passage from the top is counted in, on the beats before beat 1.
pub fn start_ms(passage: Passage) -> Int {
  passage.piece.time_of(if passage.first == 1 { 1 - count_in_beats } else { passage.first })
}

pub fn cues(passage: Passage) -> List<Cue> {
  var all = List<Cue>()
  for drum in Drum.all {
    seat = passage.piece.seat(drum)
    for beat in passage.part(drum) {
      all.push(Cue { sound: :stroke(drum), ms: passage.piece.time_of(beat), seat })
    }
  }

  for beat in passage.piece.beat_at(start_ms(passage))..=passage.last {
    all.push(Cue {
      sound: if beat < 1 { :count_in } else { :tick },
      ms: passage.piece.time_of(beat),
    })
  }

  all
}
