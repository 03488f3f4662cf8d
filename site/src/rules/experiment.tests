import ./round { choices }

// Each pair is the holes that were caught, and those that were missed.
fn evidence(exposed: (u32, u32), buried: (u32, u32)) -> Evidence {
  Evidence {
    exposed: Tally { caught: exposed.0, missed: exposed.1 },
    buried: Tally { caught: buried.0, missed: buried.1 },
  }
}

test "the finding compares rates, and not counts" {
  expect evidence((6, 2), (1, 1)).finding() == :easier_to_miss(:buried)
  expect evidence((1, 1), (6, 2)).finding() == :easier_to_miss(:exposed)
  expect evidence((2, 2), (1, 1)).finding() == :tie
  expect evidence((0, 0), (1, 3)).finding() == :too_few
}

test "luck matches counting by hand" {
  expect evidence((4, 0), (0, 4)).luck().is_near(2.0 / 70.0, 1e-9)
  expect evidence((3, 1), (1, 3)).luck().is_near(34.0 / 70.0, 1e-9)
  expect evidence((3, 0), (0, 1)).luck().is_near(0.25, 1e-9)
  expect evidence((900, 900), (900, 900)).luck().is_near(1.0, 1e-6)
}

test "luck matches listing every way that a night's misses could fall" {
  (exposed, buried) = (each(1..=4), each(1..=4))

  // Each bit is a round that was missed. This gives the misses of each kind.
  splits = List.filled_by(1 << (exposed + buried), bits => {
    missed = List.filled_by(exposed + buried, at => (bits >> at) & 1)
    (missed[..exposed].sum(), missed[exposed..].sum())
  })

  for (on_exposed, on_buried) in Set.of(splits) {
    alike = splits.filter(it => it.0 + it.1 == on_exposed + on_buried)
    width = (on_exposed * buried - on_buried * exposed).abs()
    as_wide = alike.count(it => (it.0 * buried - it.1 * exposed).abs() >= width)
    found = evidence(
      (u32(exposed - on_exposed), u32(on_exposed)),
      (u32(buried - on_buried), u32(on_buried)),
    )
    expect found.luck().is_near(F64(as_wide) / F64(alike.size), 1e-9)
  }
}

// In "The trio" the bass skips beat 44, at 12,320 ms.
fn bass_skips_44(tap_ms: Int, answered_ms: Int) -> Outcome {
  round = choices(levels[3].piece, :bass, :exposed).first_where(round => round.gap.beat == 44)
  Outcome { round: round else panic("beat 44 is exposed"), tap_ms, named: :bass, answered_ms }
}

test "a round is a miss only after its whole two seconds, but a catch counts at once" {
  for (tap_ms, answered_ms, exposed) in [
    (12_000, 12_319, Tally {}),
    (12_000, 12_321, Tally {}),
    (12_000, 14_319, Tally {}),
    (12_000, 14_320, Tally { missed: 1 }),
    (12_400, 12_400, Tally { caught: 1 }),
  ] {
    outcome = bass_skips_44(tap_ms, answered_ms)
    var found = Evidence {}
    found.add(levels[3], outcome)
    expect found.exposed == exposed and found.buried == Tally {}
    expect outcome.is_named() == (answered_ms != 12_319)
  }
}

test "lessons aren't evidence" {
  var found = Evidence {}
  found.add(levels[2], bass_skips_44(12_000, 14_320))
  expect found == Evidence {}
}
