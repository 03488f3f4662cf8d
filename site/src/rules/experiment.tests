import ./round { choices }

test "a kind is named only when luck, unrounded, is 5% or less" {
  expect Pairs {}.finding() == :too_few
  expect Pairs { alike: 1 }.finding() == :unclear
  expect Pairs { only_exposed: 9, only_buried: 9 }.finding() == :unclear
  expect Pairs { only_buried: 5 }.finding() == :unclear
  expect Pairs { only_buried: 6, alike: 90 }.finding() == :easier_to_miss(:buried)
  expect Pairs { only_exposed: 6 }.finding() == :easier_to_miss(:exposed)

  // These are 4.90% and 5.01%, and both show as 5%.
  expect Pairs { only_exposed: 13, only_buried: 4 }.finding() == :easier_to_miss(:exposed)
  expect Pairs { only_exposed: 22, only_buried: 10 }.finding() == :unclear
}

type Hearing = caught | missed | cut_short

data Pair { opens_with: Kind, first: Hearing, second: Hearing }

// A round of each kind, for each level.
const rounds = levels.map(level => {
  Kind.all.map(kind => choices(level.piece, level.piece.circle[0], kind)[0])
})

fn played(at: Int, kind: Kind, hearing: Hearing) -> Outcome {
  round = rounds[at][Int(kind)]
  (tap_ms, answered_ms) = match hearing {
    :caught => (0, 0)
    :missed => (-1, 2000)
    :cut_short => (-1, 1999)
  }

  hole_ms = round.hole_ms()
  Outcome { round, tap_ms: hole_ms + tap_ms, named: none, answered_ms: hole_ms + answered_ms }
}

// The totals after these pairs have been played, night after night.
fn after_pairs(pairs: [Pair]) -> Totals {
  var found = Totals {}
  for number, pair in pairs {
    at = 3 + 2 * (number % 4)
    other: Kind = if pair.opens_with == :exposed { :buried } else { :exposed }
    first = played(at, pair.opens_with, pair.first)
    found.add(levels[at], first, none)
    found.add(levels[at + 1], played(at + 1, other, pair.second), first)
  }

  found
}

test "the totals match a plain count of the rounds and the pairs" (pairs: List<Pair>) {
  // The hearings of each pair's exposed hole, and of its buried one.
  by_kind = pairs.map(pair => if pair.opens_with == :exposed {
    (pair.first, pair.second)
  } else {
    (pair.second, pair.first)
  })

  found = after_pairs(pairs)
  expect found.exposed.caught == by_kind.count(it => it.0 == :caught)
  expect found.exposed.missed == by_kind.count(it => it.0 == :missed)
  expect found.buried.caught == by_kind.count(it => it.1 == :caught)
  expect found.buried.missed == by_kind.count(it => it.1 == :missed)
  expect found.pairs.total() == by_kind.count(it => it.0 != :cut_short and it.1 != :cut_short)
  expect found.pairs.only_exposed == by_kind.count(it => it is (:missed, :caught))
  expect found.pairs.only_buried == by_kind.count(it => it is (:caught, :missed))
  expect found.unpaired.is_empty()
}

// Each pair is heard as it's drawn here, whichever kind of hole the coin puts first.
test "ears that can't tell the kinds apart are told that they can on at most 5% of the deals" (
  drawn: [(Hearing, Hearing); 8],
) {
  set_time_limit(2m)
  second_hearing_only = [(Hearing.missed, Hearing.caught); 8]
  for hearings in [drawn[..4], drawn[..], second_hearing_only[..4], second_hearing_only[..]] {
    deals = 1 << hearings.size
    findings = List.filled_by(deals, coins => {
      after_pairs(List.filled_by(hearings.size, at => Pair {
        opens_with: Kind.all[(coins >> at) & 1],
        first: hearings[at].0,
        second: hearings[at].1,
      })).pairs.finding()
    })

    expect 20 * findings.count(finding => finding is :easier_to_miss(_)) <= deals
  }
}

// In "The trio" the bass skips beat 44, at 12,320 ms.
fn bass_skips_44(tap_ms: Int, answered_ms: Int) -> Outcome {
  round = choices(levels[3].piece, :bass, :exposed).first_where(round => round.hole.beat == 44)
  Outcome { round: round else panic("beat 44 is exposed"), tap_ms, named: :bass, answered_ms }
}

test "a round is a miss only after its whole two seconds, but a catch counts at once" {
  for (tap_ms, answered_ms, exposed) in [
    (12_000, 12_319, Tally {}),
    (12_000, 12_321, Tally {}),
    (12_000, 14_319, Tally {}),
    (12_000, 14_320, Tally { missed: 1 }),
    (12_400, 12_400, Tally { caught: 1 }),
  ] {
    outcome = bass_skips_44(tap_ms, answered_ms)
    var found = Totals {}
    found.add(levels[3], outcome, none)
    expect found.exposed == exposed and found.buried == Tally {}
    expect outcome.is_named() == (answered_ms != 12_319)

    // The pair's other round is in its own bar either way.
    found.add(levels[4], played(4, :buried, :caught), outcome)
    expect found.buried == Tally { caught: 1 }
    expect found.pairs == Pairs { alike: exposed.caught, only_exposed: exposed.missed }
  }
}

test "warm-ups add nothing to the totals" {
  var found = Totals {}
  found.add(levels[2], bass_skips_44(12_000, 14_320), none)
  expect found == Totals {}
}
