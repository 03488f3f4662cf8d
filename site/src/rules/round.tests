import ../helpers { beats_for }

const trio = Piece { circle: [:bass, :conga, :block], beats: 60, beat_ms: 400 }

test "the opening lasts for four strokes of the slowest drum, in whatever order they sit" {
  expect opening(trio) == 20
  expect opening(Piece { ..trio, circle: [:bell, :bass] }) == 28
}

test "a hole falls after the opening, on a stroke of the kind that was asked for" {
  expect beats_for(trio, :block, :exposed) == [25, 35, 55]
  expect beats_for(trio, :block, :buried) == [30, 40, 45, 50]
  expect beats_for(trio, :conga, :exposed) == [27, 33, 39, 51]
}

test "a hole leaves the whole time to tap before the piece ends" {
  expect beats_for(Piece { ..trio, beat_ms: 399 }, :block, :exposed) == [25, 35]
}

test "there's no hole for an absent drummer, or in a piece that's all opening" {
  expect beats_for(trio, :bell, :exposed).is_empty()
  expect beats_for(Piece { ..trio, circle: [] }, :bass, :exposed).is_empty()
  expect beats_for(Piece { ..trio, beats: 20 }, :bass, :exposed).is_empty()
}

test "strokes that aren't played don't count toward the four before a hole" {
  late = Piece { ..trio, first_beat: 21 }
  expect beats_for(late, :block, :exposed) == [55]
  expect beats_for(late, :block, :buried) == [45, 50]
  expect beats_for(late, :conga, :exposed) == [33, 39, 51]
  expect beats_for(late, :bass, :buried)[0] == 30 and beats_for(late, :bass, :exposed)[0] == 32
}
