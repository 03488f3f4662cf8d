// Turns a passage into the list of sounds that the speaker is handed.
import ./drums { Drum, Stroke }
import ./weave { Passage, Piece }

pub type Sound = stroke(Drum) | count_in | tick

pub data Cue { sound: Sound, ms: Int, seat: F64 = 0.0 }

pub const count_in_beats = 4

// A passage from the top is counted in, on the beats before its first.
pub fn start_ms(passage: Passage) -> Int {
  is_from_top = passage.first == passage.piece.first_beat
  passage.piece.time_of(if is_from_top { passage.first - count_in_beats } else { passage.first })
}

// A cue is faithful unless it's a stroke that's off its drummer's count, or the one that's skipped.
spec fn is_faithful(cue: Cue, passage: Passage) -> Bool {
  :stroke(drum) = cue.sound else return true
  beat = cue.ms / passage.piece.beat_ms
  cue.ms == beat * passage.piece.beat_ms
    and beat % drum.count == 0
    and passage.hole != some(Stroke { drum, beat })
}

spec fn is_early(cue: Cue, passage: Passage) -> Bool {
  cue.ms < passage.first * passage.piece.beat_ms
}

// The times at which a list of cues strikes a drum.
pub spec fn strikes(list: [Cue], drum: Drum) -> [Int] {
  list.filter(cue => cue.sound == :stroke(drum)).map(cue => cue.ms)
}

spec fn times_of(beats: [Int], piece: Piece) -> [Int] { beats.map(beat => beat * piece.beat_ms) }

// No two beats share a time.
pub proof fn times_match_beats(beats: [Int], piece: Piece, beat: Int) {
  claim times_of(beats, piece).has(beat * piece.beat_ms) == beats.has(beat)
}

pub fn cues(passage: Passage) -> List<Cue> {
  claim every cue in result { is_faithful(cue, passage) }

  // Each drum gets its whole part and nothing else, so no stroke is lost, added or doubled.
  claim every drum: Drum {
    strikes(result, drum) == times_of(passage.part(drum), passage.piece)
  }

  // The speaker's clock starts early enough for every cue to sound.
  claim every cue in result { cue.ms >= start_ms(passage) }

  // All that comes before the first beat is the count-in, so no drum sounds under it.
  claim every cue in result { (cue.sound == :count_in) == is_early(cue, passage) }

  clicked = clicks(passage)
  var all = List<Cue>()
  for done, drum in Drum.all {
    invariant every cue in all { cue.sound is :stroke(_) and not is_early(cue, passage) }
    invariant every cue in all { is_faithful(cue, passage) and cue.ms >= start_ms(passage) }
    invariant every other: Drum {
      strikes(all, other)
        == if Int(other) < done { times_of(passage.part(other), passage.piece) } else { [] }
    }

    all.append(strokes(passage, drum))
  }

  all + clicked
}

fn strokes(passage: Passage, drum: Drum) -> List<Cue> {
  claim every cue in result {
    cue.sound == :stroke(drum) and is_faithful(cue, passage) and cue.ms >= start_ms(passage)
  }

  claim every cue in result { not is_early(cue, passage) }
  claim strikes(result, drum) == times_of(passage.part(drum), passage.piece)

  piece = passage.piece
  passage.part(drum)
    .map(beat => Cue { sound: :stroke(drum), ms: piece.time_of(beat), seat: piece.seat(drum) })
}

fn clicks(passage: Passage) -> List<Cue> {
  claim every cue in result { cue.sound is not :stroke(_) and cue.ms >= start_ms(passage) }
  claim every cue in result { (cue.sound == :count_in) == is_early(cue, passage) }

  piece = passage.piece
  var all = List<Cue>()
  for beat in piece.beat_at(start_ms(passage))..=passage.last {
    all.push(Cue {
      sound: if beat < passage.first { :count_in } else { :tick },
      ms: piece.time_of(beat),
    })
  }

  all
}
