import ./round { choices }
import ./weave { Piece }

const quartet = Piece { circle: [:bass, :conga, :block, :bell], beats: 212, beat_ms: 1000 }

test "the drums over a buried stroke are listed" {
  rounds = choices(quartet, :bell, :buried)
  expect about_cover(rounds[0]).contains("under the block, so")
  expect about_cover(rounds[1]).contains("under the bass and the conga, so")
  expect about_cover(rounds[rounds.size - 1])
    .contains("under the bass, the conga and the block, so")
  expect about_cover(choices(quartet, :bell, :exposed)[0]).starts_with("No other drum")
}

expect [0, 1, 450, 2000, 2001].map(seconds) == ["0.00 s", "0.01 s", "0.45 s", "2.00 s", "2.01 s"]
