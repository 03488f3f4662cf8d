import ./round { choices }

// Each pair is the holes that were caught, and those that were missed.
fn evidence(exposed: (u32, u32), buried: (u32, u32)) -> Evidence {
  Evidence {
    exposed: Tally { caught: exposed.0, missed: exposed.1 },
    buried: Tally { caught: buried.0, missed: buried.1 },
  }
}

test "the finding compares rates, and not counts" {
  expect evidence((6, 2), (1, 1)).finding() == :easier_to_miss(:buried)
  expect evidence((1, 1), (6, 2)).finding() == :easier_to_miss(:exposed)
  expect evidence((2, 2), (1, 1)).finding() == :tie
  expect evidence((0, 0), (1, 3)).finding() == :too_few
}

test "luck matches counting by hand" {
  expect evidence((4, 0), (0, 4)).luck().is_near(2.0 / 70.0, 1e-9)
  expect evidence((3, 1), (1, 3)).luck().is_near(34.0 / 70.0, 1e-9)
  expect evidence((3, 0), (0, 1)).luck().is_near(0.25, 1e-9)
  expect evidence((900, 900), (900, 900)).luck().is_near(1.0, 1e-6)
}

test "luck matches listing every way that a night's misses could fall" {
  (exposed, buried) = (each(1..=4), each(1..=4))

  // Each bit is a round that was missed. This gives the misses of each kind.
  splits = List.filled_by(1 << (exposed + buried), bits => {
    missed = List.filled_by(exposed + buried, at => (bits >> at) & 1)
    (missed[..exposed].sum(), missed[exposed..].sum())
  })

  for (on_exposed, on_buried) in Set.of(splits) {
    alike = splits.filter(it => it.0 + it.1 == on_exposed + on_buried)
    width = (on_exposed * buried - on_buried * exposed).abs()
    as_wide = alike.count(it => (it.0 * buried - it.1 * exposed).abs() >= width)
    found = evidence(
      (u32(exposed - on_exposed), u32(on_exposed)),
      (u32(buried - on_buried), u32(on_buried)),
    )
    expect found.luck().is_near(F64(as_wide) / F64(alike.size), 1e-9)
  }
}

type Hearing = caught | missed | cut_short

data Pair { opens_with: Exposure, first: Hearing, second: Hearing }

fn played(level: Level, exposure: Exposure, hearing: Hearing) -> Outcome {
  round = choices(level.piece, level.piece.circle[0], exposure)[0]
  (tap_ms, answered_ms) = match hearing {
    :caught => (0, 0)
    :missed => (-1, 2000)
    :cut_short => (-1, 1999)
  }

  hole = round.gap_ms()
  Outcome { round, tap_ms: hole + tap_ms, named: none, answered_ms: hole + answered_ms }
}

// The totals after these pairs have been played, night after night.
fn after_pairs(pairs: [Pair]) -> Evidence {
  var found = Evidence {}
  for number, pair in pairs {
    at = 3 + 2 * (number % 4)
    other: Exposure = if pair.opens_with == :exposed { :buried } else { :exposed }
    first = played(levels[at], pair.opens_with, pair.first)
    found.add(levels[at], first, none)
    found.add(levels[at + 1], played(levels[at + 1], other, pair.second), first)
  }

  found
}

test "the totals match a plain count of the rounds and the pairs" (pairs: List<Pair>) {
  // The hearings of each pair's exposed hole, and of its buried one.
  by_kind = pairs.map(pair => if pair.opens_with == :exposed {
    (pair.first, pair.second)
  } else {
    (pair.second, pair.first)
  })

  found = after_pairs(pairs)
  expect found.exposed.caught == by_kind.count(it => it.0 == :caught)
  expect found.exposed.missed == by_kind.count(it => it.0 == :missed)
  expect found.buried.caught == by_kind.count(it => it.1 == :caught)
  expect found.buried.missed == by_kind.count(it => it.1 == :missed)
  expect found.pairs.total() == by_kind.count(it => it.0 != :cut_short and it.1 != :cut_short)
  expect found.pairs.only_exposed == by_kind.count(it => it is (:missed, :caught))
  expect found.pairs.only_buried == by_kind.count(it => it is (:caught, :missed))
  expect found.unpaired.is_empty()
}

// Each pair is heard as it's drawn here, whichever kind of hole the coin puts first.
test "ears that can't tell the kinds apart are told that they can on at most 5% of the deals" (
  drawn: [(Hearing, Hearing); 8],
) {
  set_time_limit(2m)
  second_hearing_only = [(Hearing.missed, Hearing.caught); 8]
  for hearings in [drawn[..4], drawn[..], second_hearing_only[..4], second_hearing_only[..]] {
    deals = 1 << hearings.size
    findings = List.filled_by(deals, coins => {
      after_pairs(List.filled_by(hearings.size, at => Pair {
        opens_with: Exposure.all[(coins >> at) & 1],
        first: hearings[at].0,
        second: hearings[at].1,
      })).finding()
    })

    expect 20 * findings.count(finding => finding is :easier_to_miss(_)) <= deals
  }
}

// In "The trio" the bass skips beat 44, at 12,320 ms.
fn bass_skips_44(tap_ms: Int, answered_ms: Int) -> Outcome {
  round = choices(levels[3].piece, :bass, :exposed).first_where(round => round.gap.beat == 44)
  Outcome { round: round else panic("beat 44 is exposed"), tap_ms, named: :bass, answered_ms }
}

test "a round is a miss only after its whole two seconds, but a catch counts at once" {
  for (tap_ms, answered_ms, exposed) in [
    (12_000, 12_319, Tally {}),
    (12_000, 12_321, Tally {}),
    (12_000, 14_319, Tally {}),
    (12_000, 14_320, Tally { missed: 1 }),
    (12_400, 12_400, Tally { caught: 1 }),
  ] {
    outcome = bass_skips_44(tap_ms, answered_ms)
    var found = Evidence {}
    found.add(levels[3], outcome, none)
    expect found.exposed == exposed and found.buried == Tally {}
    expect outcome.is_named() == (answered_ms != 12_319)

    // The pair's other round is in its own bar either way.
    found.add(levels[4], played(levels[4], :buried, :caught), outcome)
    expect found.buried == Tally { caught: 1 }
    expect found.pairs == Pairs { alike: exposed.caught, only_exposed: exposed.missed }
  }
}

test "lessons aren't evidence" {
  var found = Evidence {}
  found.add(levels[2], bass_skips_44(12_000, 14_320), none)
  expect found == Evidence {}
}
