// Who strikes on which beat. The sound and the beat chart both come from `Passage.part`.
import json { Json }
import ./drums { Drum, Stroke }

// Beats are counted from 1, and beat n sounds at n * beat_ms on the piece's clock. It's played from
// `first_beat` to beat `beats`.
pub data Piece { circle: List<Drum>, beats: Int, beat_ms: Int, first_beat: Int = 1 }
  where beats >= 1 and beat_ms >= 1 and first_beat >= 1

pub Piece is Json

pub fn Piece.time_of(self, beat: Int) -> Int { beat * @beat_ms }

pub fn Piece.has_opening(self) -> Bool { @first_beat == 1 }

pub fn Piece.end_ms(self) -> Int { @time_of(@beats) }

// The latest beat to have sounded by this time.
pub fn Piece.beat_at(self, ms: Int) -> Int {
  claim result * @beat_ms <= ms < (result + 1) * @beat_ms

  ms.floor_div(@beat_ms)
}

// Where a drummer sits, from -1 on the listener's left to 1 on their right.
pub fn Piece.seat(self, drum: Drum) -> F64 {
  place = @circle.find(drum) else return 0.0
  F64(2 * place + 1) / F64(@circle.size) - 1.0
}

// The other drums that strike on the same beat as this stroke.
pub fn Piece.cover(self, stroke: Stroke) -> List<Drum> {
  claim every drum: Drum {
    result.has(drum)
      == (@circle.has(drum) and drum != stroke.drum and stroke.beat % drum.count == 0)
  }

  @circle.filter(drum => drum != stroke.drum and stroke.beat % drum.count == 0)
}

// The beats from `first` to `last` of a piece, with at most one stroke left out.
pub data Passage { piece: Piece, hole: Stroke?, first: Int, last: Int }

pub fn Piece.whole(self, hole: Stroke? = none) -> Passage {
  Passage { piece: self, hole, first: @first_beat, last: @beats }
}

// A drum's first stroke is always alone, since no other prime divides its count.
pub fn Piece.first_stroke(self, drum: Drum) -> Passage {
  Passage { piece: self, hole: none, first: drum.count, last: drum.count }
}

// Whether this is a stretch of the other passage, that doesn't put back its hole.
pub spec fn Passage.is_within(self, other: Passage) -> Bool {
  @piece == other.piece
    and other.first <= @first
    and @last <= other.last
    and (@hole == other.hole or (other.hole is some(hole) and hole.beat > @last))
}

// So each of its strokes is one of the other's, at the same time.
pub proof fn within_adds_no_stroke(inner: Passage, outer: Passage, drum: Drum, beat: Int) {
  require inner.is_within(outer)
  claim inner.piece.beat_ms == outer.piece.beat_ms
  claim if outer.part(drum) returns _ and inner.part(drum).has(beat) { outer.part(drum).has(beat) }
}

// The beats on which a drum is struck.
pub fn Passage.part(self, drum: Drum) -> List<Int> {
  // Apart from the hole, a drummer in the circle strikes on exactly the multiples of their count.
  claim every beat: Int {
    result.has(beat)
      == (@piece.circle.has(drum)
        and @first <= beat <= @last
        and beat % drum.count == 0
        and @hole != some(Stroke { drum, beat }))
  }

  // No stroke is doubled.
  claim every i in 1..result.size { result[i - 1] < result[i] }

  var beats = List<Int>()
  if not @piece.circle.has(drum) { return beats }
  for beat in @first..=@last {
    if beat % drum.count == 0 and @hole != some(Stroke { drum, beat }) { beats.push(beat) }
  }

  beats
}
