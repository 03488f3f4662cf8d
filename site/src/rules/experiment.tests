import ./round { choices }

// Each pair is the holes that were caught, and those that were missed.
fn evidence(exposed: (u32, u32), buried: (u32, u32)) -> Evidence {
  Evidence {
    exposed: Tally { caught: exposed.0, missed: exposed.1 },
    buried: Tally { caught: buried.0, missed: buried.1 },
  }
}

test "the finding compares rates, and not counts" {
  expect evidence((6, 2), (1, 1)).finding() == :easier_to_miss(:buried)
  expect evidence((1, 1), (6, 2)).finding() == :easier_to_miss(:exposed)
  expect evidence((2, 2), (1, 1)).finding() == :tie
  expect evidence((0, 0), (1, 3)).finding() == :too_few
}

test "luck matches counting by hand" {
  expect evidence((4, 0), (0, 4)).luck().is_near(2.0 / 70.0, 1e-9)
  expect evidence((3, 1), (1, 3)).luck().is_near(34.0 / 70.0, 1e-9)
  expect evidence((3, 0), (0, 1)).luck().is_near(0.25, 1e-9)
  expect evidence((900, 900), (900, 900)).luck().is_near(1.0, 1e-6)
}

test "luck matches listing every way that a night's misses could fall" {
  (exposed, buried) = (each(1..=4), each(1..=4))

  // Each bit is a round that was missed. This gives the misses of each kind.
  splits = List.filled_by(1 << (exposed + buried), bits => {
    missed = List.filled_by(exposed + buried, at => (bits >> at) & 1)
    (missed[..exposed].sum(), missed[exposed..].sum())
  })

  for (on_exposed, on_buried) in Set.of(splits) {
    alike = splits.filter(it => it.0 + it.1 == on_exposed + on_buried)
    width = (on_exposed * buried - on_buried * exposed).abs()
    as_wide = alike.count(it => (it.0 * buried - it.1 * exposed).abs() >= width)
    found = evidence(
      (u32(exposed - on_exposed), u32(on_exposed)),
      (u32(buried - on_buried), u32(on_buried)),
    )
    expect found.luck().is_near(F64(as_wide) / F64(alike.size), 1e-9)
  }
}

test "lessons, and gaps that were never reached, aren't evidence" {
  round = choices(levels[3].piece, :bass, :buried)[0]
  missed = Outcome { round, tap_ms: none, named: :bass, answered_ms: round.gap_ms() }
  var found = Evidence {}
  found.add(levels[2], missed)
  found.add(levels[3], Outcome { ..missed, answered_ms: round.gap_ms() - 1 })
  expect found == Evidence {}
  found.add(levels[3], missed)
  expect found == evidence((0, 0), (0, 1))
}
