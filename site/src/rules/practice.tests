import ../helpers { beats_for, night_of }
import ./night { levels }
import ./record { Score }

test "the first settings give 90 beats, with a hole from beat 24 to beat 82" {
  piece = first_settings.piece()
  expect (piece.beats, opening(piece), first_settings.beats_a_minute()) == (90, 20, 188)
  holes = piece.circle.flat_map(drum => { Kind.all.flat_map(kind => beats_for(piece, drum, kind)) })

  expect holes.min() == 24 and holes.max() == 82

  duo = Settings { ..first_settings, circle: [:bass, :conga] }.piece()
  expect (duo.beats, opening(duo)) == (90, 12)
}

test "the slow drums have few holes, and the pace decides the last of them" {
  metal = Settings { ..first_settings, circle: [:bell, :cymbal] }
  expect metal.piece().beats == 198
  for drum in metal.circle { expect beats_for(metal.piece(), drum, :buried) == [77, 154] }

  everyone = Settings { ..first_settings, circle: Drum.all }
  expect beats_for(Settings { ..everyone, beat_ms: 180 }.piece(), :cymbal, :exposed) == [121, 143]
  expect beats_for(Settings { ..everyone, beat_ms: 190 }.piece(), :cymbal, :exposed)
    == [121, 143, 187]
}

test "without its opening, a round keeps its last beat, and its hole waits for four strokes" {
  trio = Settings { ..first_settings, beat_ms: 300, skips_opening: true }
  expect trio.piece() == Piece { circle: trio.circle, beats: 90, beat_ms: 300, first_beat: 21 }
  expect beats_for(trio.piece(), :block, :exposed) == [55, 65]
  expect beats_for(trio.piece(), :block, :buried) == [45, 50, 60, 70, 75, 80]

  // The bell strikes 49, 56, 63 and 70, but the cymbal has only struck 55 and 66.
  metal = Settings { ..trio, circle: [:bell, :cymbal] }
  expect beats_for(metal.piece(), :bell, :buried) == [77, 154]
  expect beats_for(metal.piece(), :cymbal, :buried) == [154]
}

test "with every circle at every pace, any drummer can skip either kind of stroke" {
  skips_opening = each(false, true)
  var tried = 0
  for seated in 0..32 {
    circle = Drum.all.filter(drum => (seated >> Int(drum)) & 1 == 1)
    if circle.size < 2 { continue }
    for tens in 16..=40 {
      settings = Settings { ..first_settings, circle, beat_ms: 10 * tens, skips_opening }
      for drum in circle {
        for kind in Kind.all {
          expect not beats_for(settings.piece(), drum, kind).is_empty()
        }
      }

      tried += 1
    }
  }

  expect tried == 26 * 25
}

test "a drummer joins in order of count, and may leave unless that leaves one" {
  duo = Settings { ..first_settings, circle: [:conga, :cymbal] }
  expect duo.toggled(:block) == Settings { ..duo, circle: [:conga, :block, :cymbal] }
  expect duo.toggled(:bass)?.toggled(:conga) == Settings { ..duo, circle: [:bass, :cymbal] }
  expect duo.toggled(:conga) is none
}

test "any of a night's rounds can be practised, with both switches as they were" (
  is_leaning: Bool,
  skips_opening: Bool,
) {
  for level in levels {
    (circle, beat_ms) = (level.piece.circle, level.piece.beat_ms)
    for kind in Kind.all {
      round = choices(level.piece, circle[0], kind)[0]
      expect Settings { ..first_settings, is_leaning, skips_opening }.matching(round)
        == Settings { circle, beat_ms, kind_choice: :only(kind), is_leaning, skips_opening }
    }
  }
}

test "no record rules a drummer out, or stops a deal" (rounds: u32, caught: u32, seed: u32) {
  settings = Settings { ..first_settings, is_leaning: true }
  for score in [
    Score { rounds: max(rounds, caught), caught: min(rounds, caught) },
    Score { rounds: u32.max_value(), caught: u32.max_value() },
    Score { rounds: u32.max_value() },
  ] {
    record = Record { scores: Map.of(Drum.all, drum => ((drum, Kind.buried), score)) }
    var rng = random.new(seed)
    expect settings.weight(record, :bass, :buried) > 0.0
    expect settings.deal(record, edit rng) is not none
  }
}

// Names are no part of leaning, so they're set to mislead it.
fn lopsided() -> Record {
  var record = Record {}
  record.scores[(:bass, :exposed)] = Score { rounds: 8, caught: 8, named: 0 }
  record.scores[(:conga, :exposed)] = Score { rounds: 3, caught: 1, named: 3 }
  record
}

// Checks that each of a trio's holes is dealt as often as its drummer's twelfths of its kind say.
// Half of the deals are of each kind, and a count may stray by four standard deviations.
fn expect_twelfths(dealt: [Round], exposed: [Int], buried: [Int]) {
  piece = dealt[0].piece
  for kind in Kind.all {
    for seat, drum in piece.circle {
      twelfths = if kind == :exposed { exposed[seat] } else { buried[seat] }
      expected = F64(dealt.size * twelfths) / 24.0
      allowed = choices(piece, drum, kind)
      counts = allowed.map(one => dealt.count(round => round.hole == one.hole))
      expect F64(counts.sum()).is_near(expected, 4.0 * expected.sqrt())
      even_share = expected / F64(allowed.size)
      for count in counts {
        expect F64(count).is_near(even_share, 4.0 * even_share.sqrt())
      }
    }
  }
}

test "leaning goes by the holes that weren't caught, of the kind that was settled" {
  set_time_limit(2m)
  is_leaning = each(true, false)
  skips_opening = each(false, true)
  (settings, record) = (Settings { ..first_settings, is_leaning, skips_opening }, lopsided())
  if is_leaning {
    expect settings.circle.map(drum => settings.weight(record, drum, :exposed)) == [0.1, 0.6, 0.5]
  }

  var rng = random.new(1), dealt = List<Round>()
  for _ in 0..12_000 {
    dealt.push(settings.deal(record, edit rng) else panic("nothing was dealt"))
  }

  expect_twelfths(dealt, if is_leaning { [1, 6, 5] } else { [4, 4, 4] }, [4, 4, 4])
}

test "a night's trio gives each drummer a third of its holes" {
  set_time_limit(2m)
  night = night_of(3)
  var rng = random.new(1), dealt = List<Round>()
  for _ in 0..12_000 {
    dealt.push(night.deal(edit rng) else panic("the night is over"))
  }

  expect_twelfths(dealt, [4, 4, 4], [4, 4, 4])
}

test "each choice of kind is saved as one word, and read back" {
  (kind_choice, word): (KindChoice, Str) =
    each((:only(:exposed), "exposed"), (:only(:buried), "buried"), (:either, "either"))
  settings = Settings { ..first_settings, kind_choice }
  text = `{"circle":["bass","conga","block"],"beat_ms":320,"hole":"`
    + word
    + `","is_leaning":false,"skips_opening":false}`
  expect json.encode(settings) == text and json.try_decode<Settings>(text) == settings
}

test "saved settings are only read if they could have been chosen" {
  text = `{"circle":["bass","conga","block"],"beat_ms":320,"hole":"either","is_leaning":false}`
  expect json.try_decode<Settings>(text) == first_settings
  for (right, wrong) in [
    (`,"conga","block"`, ""), (`"conga"`, `"bass"`), (`"conga"`, `"bell"`), ("conga", "gong"),
    ("320", "5"), ("320", "150"), ("320", "325"), ("320", "410"), ("either", "both"),
    (`"beat_ms":320,`, ""), ("false", `false,"skips_opening":"yes"`),
  ] {
    expect json.try_decode<Settings>(text.replace(right, wrong)) is none
  }
}
