import ./night { levels }
import ./round { choices }

const duo = Piece { circle: [:bass, :conga], beats: 6, beat_ms: 100 }

fn times(passage: Passage, sound: Sound) -> List<Int> {
  cues(passage).filter(cue => cue.sound == sound).map(cue => cue.ms)
}

test "a piece is counted in, and ticks on every beat, including the hole's" {
  passage = duo.whole(hole: Stroke { drum: :bass, beat: 4 })
  expect start_ms(passage) == -300
  expect times(passage, :count_in) == [-300, -200, -100, 0]
  expect times(passage, :tick) == [100, 200, 300, 400, 500, 600]
  expect times(passage, :stroke(:bass)) == [200, 600]
  expect times(passage, :stroke(:conga)) == [300, 600]
}

test "a passage from the middle starts at once" {
  passage = Passage { ..duo.whole(), first: 3 }
  expect start_ms(passage) == 300
  expect times(passage, :count_in).is_empty()
}

test "a piece that starts late is counted in to its first beat, with no drum under the clicks" {
  passage = Piece { ..duo, beats: 16, first_beat: 13 }.whole()
  expect start_ms(passage) == 900
  expect times(passage, :count_in) == [900, 1000, 1100, 1200]
  expect times(passage, :tick) == [1300, 1400, 1500, 1600]
  expect times(passage, :stroke(:bass)) == [1400, 1600]
  expect times(passage, :stroke(:conga)) == [1500]
}

test "a drum is tried in the same way, wherever its piece starts" {
  late = Piece { ..duo, beats: 16, first_beat: 13 }
  for drum in duo.circle {
    expect cues(late.first_stroke(drum)) == cues(duo.first_stroke(drum))
  }
}

// The proofs say nothing of a call that panics, so this makes every call that a round can.
test "every round that can be dealt has all of its strokes but one" {
  set_time_limit(2m)
  for level in levels {
    piece = level.piece
    for skipper in piece.circle {
      for round in choices(piece, skipper, :exposed) + choices(piece, skipper, :buried) {
        struck = cues(piece.whole(hole: round.hole)).count(cue => cue.sound is :stroke(_))
        expect struck == piece.circle.sum(drum => piece.beats / drum.count) - 1
      }
    }
  }
}
