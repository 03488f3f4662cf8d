// The practice room's settings, and how a round is dealt from them.
import json { Json }
import random { Rng }
import ./drums { Drum }
import ./record { Record }
import ./round { Kind, Round, choices, opening }
import ./weave { Piece }

const fewest_drums = 2
pub const fastest_ms = 160
pub const slowest_ms = 400
pub const pace_step_ms = 10

pub type Pace = Int where fastest_ms <= it <= slowest_ms and it % pace_step_ms == 0

// The kind of hole to deal. With `either`, a coin decides for each round.
pub type KindChoice = only(Kind) | either

pub const kind_choices: List<KindChoice> = Kind.all.map(kind => KindChoice.only(kind)) + [:either]

pub fn KindChoice.title(self) -> Text {
  if self is :only(kind) { kind.title } else { "Either" }
}

// It's saved as one word, which is a kind's name or "either".
pub KindChoice is Shown {
  fn text(self) -> Text {
    if self is :only(kind) { kind.name } else { "either" }
  }
}

pub KindChoice is FromText {
  fn read(text: Str) -> KindChoice? { kind_choices.first_where(choice => choice.text() == text) }
}

pub data Settings {
  circle: List<Drum>,
  beat_ms: Pace,
  kind_choice: KindChoice,
  is_leaning: Bool,
  skips_opening: Bool = false,
} where circle.size >= fewest_drums and is_in_order(circle)

pub Settings is Json { kind_choice as "hole" }

pub const first_settings = Settings {
  circle: [:bass, :conga, :block],
  beat_ms: 320,
  kind_choice: :either,
  is_leaning: false,
}

// The drummers sit in order of count, so nobody sits twice.
fn is_in_order(circle: [Drum]) -> Bool {
  for at in 1..circle.size {
    if circle[at - 1].count >= circle[at].count { return false }
  }

  true
}

// The settings once this drummer has joined or left the circle, or none if too few would be left.
pub fn Settings.toggled(self, drum: Drum) -> Settings? {
  claim if result is some(next) {
    every other: Drum {
      next.circle.has(other) == (@circle.has(other) != (other == drum))
    }
  }

  circle = Drum.all.filter(other => @circle.has(other) != (other == drum))
  if circle.size < fewest_drums { return none }
  Settings { ..self, circle }
}

// The settings for practising one of a night's rounds. Both switches stay as they were.
pub fn Settings.matching(self, round: Round) -> Settings {
  Settings {
    ..self,
    circle: round.piece.circle,
    beat_ms: round.piece.beat_ms,
    kind_choice: :only(round.kind()),
  }
}

pub fn Settings.piece(self) -> Piece {
  claim result.circle == @circle and result.beat_ms == @beat_ms

  // The last beat is 18 times the slowest drum's count, and at least 90.
  claim result.beats >= 90 and every drum in @circle { result.beats >= 18 * drum.count }
  claim result.beats == 90 or any drum in @circle { result.beats == 18 * drum.count }

  // It starts on beat 1, or else on the beat after the slowest drum's fourth stroke.
  claim if @skips_opening {
    (every drum in @circle { result.first_beat > 4 * drum.count })
      and any drum in @circle { result.first_beat == 4 * drum.count + 1 }
  } else {
    result.first_beat == 1
  }

  slowest = @circle[@circle.size - 1]
  piece = Piece { circle: @circle, beats: max(18 * slowest.count, 90), beat_ms: @beat_ms }
  if @skips_opening { Piece { ..piece, first_beat: opening(piece) + 1 } } else { piece }
}

// A piece in which to try this drum. One that's in the circle is heard from its own seat.
pub fn Settings.piece_with(self, drum: Drum) -> Piece {
  if @circle.has(drum) { @piece() } else { Piece { ..@piece(), circle: Drum.all } }
}

pub fn Settings.beats_a_minute(self) -> Int {
  // It's the nearest whole number, and halves round up.
  claim (2 * result - 1) * @beat_ms <= 2 * 60_000 < (2 * result + 1) * @beat_ms

  (60_000 + @beat_ms / 2) / @beat_ms
}

// A drummer's chance of skipping this kind of stroke is in proportion to this.
fn Settings.weight(self, record: Record, drum: Drum, kind: Kind) -> F64 {
  if not @is_leaning { return 1.0 }
  score = record.score(drum, kind)
  (F64(score.rounds - score.caught) + 1.0) / (F64(score.rounds) + 2.0)
}

// The kind is settled first, then the drummer, and then the beat.
pub fn Settings.deal(self, record: Record, edit rng: Rng) -> Round? {
  // The piece is the same whatever is drawn, so its length and its opening give nothing away.
  claim if result is some(round) { round.piece == @piece() }
  claim if result is some(round) and @kind_choice is :only(chosen) { round.kind() == chosen }

  kind: Kind = match @kind_choice {
    :only(chosen) => chosen
    :either => if rng.chance(0.5) { :exposed } else { :buried }
  }

  seat = try rng.weighted(@circle.map(drum => @weight(record, drum, kind)))
  rng.choice(choices(@piece(), @circle[seat], kind))
}
