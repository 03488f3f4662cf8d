const trio = Piece { circle: [:bass, :conga, :block], beats: 15, beat_ms: 300 }

test "each drummer strikes on the multiples of their count" {
  expect trio.whole().part(:bass) == [2, 4, 6, 8, 10, 12, 14]
  expect trio.whole().part(:conga) == [3, 6, 9, 12, 15]
  expect trio.whole().part(:block) == [5, 10, 15]
}

test "a drummer outside the circle is silent" { expect trio.whole().part(:bell).is_empty() }

test "a hole takes one stroke from one drummer, even on a shared beat" {
  passage = trio.whole(hole: Stroke { drum: :conga, beat: 12 })
  expect passage.part(:conga) == [3, 6, 9, 15]
  expect passage.part(:bass) == [2, 4, 6, 8, 10, 12, 14]
}

test "a passage from the middle keeps the piece's count" {
  expect Passage { ..trio.whole(), first: 7, last: 12 }.part(:conga) == [9, 12]
}

test "a stroke is covered by the other drums on its beat" {
  expect trio.cover(Stroke { drum: :conga, beat: 30 }) == [:bass, :block]
  expect trio.cover(Stroke { drum: :conga, beat: 21 }).is_empty()
}
