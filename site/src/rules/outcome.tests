import ./round { choices }
import ./weave { Piece }

// The conga skips beat 15, at 1.5 seconds.
fn answered(tap_ms: Int?, named: Drum? = none, answered_ms: Int = 6000) -> Outcome {
  duo = Piece { circle: [:bass, :conga], beats: 60, beat_ms: 100 }
  Outcome { round: choices(duo, :conga, :exposed)[0], tap_ms, named, answered_ms }
}

test "a tap catches the hole for two seconds" {
  expect answered(1499).timing() == :early(1)
  expect answered(1500).timing() == :caught(0)
  expect answered(3500).timing() == :caught(2000)
  expect answered(3501).timing() == :late(2001)
  expect answered(none).timing() == :no_tap
}

test "only the drummer who skipped is the right name, with or without a tap" {
  expect answered(none, named: :conga).is_named()
  expect not answered(1600, named: :bass).is_named()
  expect not answered(1600).is_named()
}

test "naming a drummer before they skip earns nothing" {
  expect not answered(1400, named: :conga, answered_ms: 1499).is_named()
}
