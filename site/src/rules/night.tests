import ../helpers { beats_for, night_of }
import ./drums { Drum }

test "in every level, any drummer can skip either kind of stroke" {
  for level in levels {
    for drum in level.piece.circle {
      for kind in Kind.all { expect not choices(level.piece, drum, kind).is_empty() }
    }
  }
}

test "a night is three warm-ups, and four pairs with one hole of each kind" (seed: u32) {
  night = night_of(11, seed: seed)
  var rng = random.new(seed)
  expect night.deal(edit rng) is none

  rounds = night.outcomes.map(outcome => outcome.round)
  expect rounds.map(round => round.piece) == levels.map(level => level.piece)
  expect rounds[..3].map(round => round.kind()) == [:exposed, :exposed, :buried]
  for first in [3, 5, 7, 9] {
    expect rounds[first].piece == rounds[first + 1].piece
    expect rounds[first].kind() != rounds[first + 1].kind()
  }
}

test "each drummer skips about as often, and either kind of hole may open a pair" {
  rounds = List.filled_by(200, seed => night_of(11, seed: seed).outcomes[9].round)
  for drum in Drum.all {
    expect 25 <= rounds.count(round => round.hole.drum == drum) <= 55
  }

  expect 80 <= rounds.count(round => round.kind() == :exposed) <= 120
}

test "the slowest drum's exposed hole can't be learned by heart" {
  expect beats_for(levels[5].piece, :bell, :exposed) == [49, 56, 77, 91, 98, 112]
  expect beats_for(levels[9].piece, :cymbal, :exposed) == [121, 143, 187]
}

// Each round that can be dealt with this kind of hole, and its chance. A drummer is drawn, and then
// one of their beats.
fn chances(piece: Piece, kind: Kind) -> List<(Round, F64)> {
  piece.circle.flat_map(drum => {
    rounds = choices(piece, drum, kind)
    rounds.map(round => (round, 1.0 / F64(piece.circle.size * rounds.size)))
  })
}

// The largest share of these holes that a tap at one fixed moment catches. A tap loses none by
// moving back to the latest hole that it caught, so only those moments need trying.
fn best_blind_tap(dealt: [(Round, F64)]) -> F64 {
  shares = dealt.map(((aim, _)) => {
    (tap_ms, answered_ms) = (aim.hole_ms(), aim.piece.end_ms())
    dealt
      .filter(((round, _)) => Outcome { round, tap_ms, named: none, answered_ms }.is_caught())
      .sum(it => it.1)
  })

  shares.max() else panic("nothing was dealt")
}

test "in a paired piece, no blind tap catches more than a quarter of either kind of hole" {
  for level in levels.filter(level => level.plan is not :warm_up(_)) {
    for kind in Kind.all { expect best_blind_tap(chances(level.piece, kind)) <= 0.25 }
  }

  best = Kind.all.map(kind => best_blind_tap(chances(levels[9].piece, kind)))
  expect best.map(share => share.to_fixed(2)) == ["0.18", "0.11"]
}

test "the deal gives each hole the chance that the test of blind taps supposes" {
  set_time_limit(2m)
  at = each(3, 5, 7, 9)
  night = night_of(at)
  var rng = random.new(2), counts = Map<Round, Int>()
  for _ in 0..4000 {
    counts.get_or_insert(night.deal(edit rng) else panic("the night is over"), 0) += 1
  }

  // Half of the deals are of each kind, and a count may stray by four standard deviations.
  for kind in Kind.all {
    for (round, chance) in chances(levels[at].piece, kind) {
      expected = 2000.0 * chance
      expect F64(counts.get(round) else 0).is_near(expected, 4.0 * expected.sqrt())
    }
  }
}

// Whether a night is read back once some text in one of its rounds has been replaced.
fn is_read(night: Night, at: Int, right: Str, wrong: Str) -> Bool {
  var rounds = night.outcomes.map(outcome => json.encode(outcome))
  expect rounds[at].contains(right)
  rounds[at] = rounds[at].replace(right, wrong)
  Night.from_saved(`{"outcomes":[` + rounds.join(",") + "]}") is not none
}

test "a saved round is only read with its level's piece, and a tap in its dark" (
  other: Piece,
  any_ms: Int,
) {
  var night = night_of(11)
  at = each(0, 10)
  piece = levels[at].piece
  (dusk, end) = (dusk_ms(piece), piece.end_ms())
  night.outcomes[at].tap_ms = dusk
  for ms in [any_ms, dusk - 1, dusk, end, end + 1] {
    expect is_read(night, at, "\"tap_ms\":{dusk}", "\"tap_ms\":{ms}") == (dusk <= ms <= end)
  }

  for saved in [
    Piece { ..piece, circle: other.circle },
    Piece { ..piece, beats: other.beats },
    Piece { ..piece, beat_ms: other.beat_ms },
    Piece { ..piece, first_beat: other.first_beat },
  ] {
    expect is_read(night, at, json.encode(piece), json.encode(saved)) == (saved == piece)
  }
}
