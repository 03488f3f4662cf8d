// Its opening is 12 beats, so dusk is at 1.3 seconds, and it ends at 6.
const duo = Piece { circle: [:bass, :conga], beats: 60, beat_ms: 100 }

fn tapped_at(times: [Int], piece: Piece = duo) -> Listening {
  var listening = Listening(piece, 0)
  for ms in times {
    listening.advance(ms)
    listening.tap()
  }

  listening
}

test "a tap counts from dusk to the last beat" {
  expect tapped_at([1299]).tap_ms is none
  expect tapped_at([1300]).tap_ms == 1300
  expect tapped_at([6000]).tap_ms == 6000
  expect tapped_at([6001]).tap_ms is none
}

test "without an opening it's dark in the clicks, but a tap still waits for the first beat" {
  late = Piece { ..duo, first_beat: 13 }
  for ms in [800, 900, 1200, 1299] {
    expect tapped_at([ms], piece: late).is_dark() and not tapped_at([ms]).is_dark()
    expect tapped_at([ms], piece: late).tap_ms is none
  }

  expect tapped_at([1300], piece: late).tap_ms == 1300
}

test "a later tap moves the mark, until the music ends" {
  expect tapped_at([2000, 3000, 7000]).tap_ms == 3000
}

test "a drummer can be named after a tap, or at the end" {
  expect not tapped_at([500]).can_answer()
  expect tapped_at([2000]).can_answer()
  expect Listening(duo, 6001).can_answer()
}

test "the clock doesn't run backward" { expect tapped_at([3000, 2900]).tap_ms == 3000 }

test "once the drums are stopped, the tap and the clock stay where they are" {
  var listening = tapped_at([2000])
  listening.advance(2500)
  listening.stop()
  listening.advance(3000)
  listening.tap()
  expect listening.tap_ms == 2000 and listening.now_ms == 2500
  expect listening.is_over() and listening.can_answer()
}
