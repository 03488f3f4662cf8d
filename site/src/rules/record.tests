import ./round { choices }
import ./weave { Piece }

const trio = Piece { circle: [:bass, :conga, :block], beats: 90, beat_ms: 300 }

// The block's exposed hole on beat 35 is at 10,500 ms.
fn block_skips_35(tap_ms: Int, named: Drum, answered_ms: Int) -> Outcome {
  round = choices(trio, :block, :exposed).first_where(round => round.hole.beat == 35)
  Outcome { round: round else panic("beat 35 is exposed"), tap_ms, named, answered_ms }
}

test "a round goes under the drum that skipped, if it was caught or had its two seconds" {
  var record = Record {}
  record.add(block_skips_35(11_000, :conga, 11_000))
  expect record.score(:block, :exposed) == Score { rounds: 1, caught: 1, named: 0 }

  (earlier, hasty) = (copy record, block_skips_35(10_000, :block, 12_499))
  record.add(hasty)
  expect hasty.is_named() and record == earlier

  record.add(block_skips_35(10_000, :block, 12_500))
  expect record.score(:block, :exposed) == Score { rounds: 2, caught: 1, named: 1 }
  expect record.score(:block, :buried) == Score {} and record.score(:conga, :exposed) == Score {}
}

test "a saved record is read back, unless it has more wins than rounds" {
  var record = Record {}
  record.add(block_skips_35(11_000, :block, 11_000))
  text = `{"scores":[[["block","exposed"],{"rounds":1,"caught":1,"named":1}]]}`
  expect json.encode(record) == text and json.try_decode<Record>(text) == record
  for field in ["caught", "named"] {
    expect json.try_decode<Record>(text.replace("{field}\":1", "{field}\":2")) is none
  }
}
