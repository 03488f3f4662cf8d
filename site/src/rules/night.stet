// A night is eleven rounds. Three are warm-ups, and then come four pairs. The two rounds of a
// pair play the same piece, with one exposed hole and one buried, in an order that a coin decides.
import json { Json }
import random { Rng }
import ./listening { dusk_ms }
import ./outcome { Outcome }
import ./round { Kind, Round, choices }
import ./weave { Piece }

pub type Plan = warm_up(Kind) | first_of_pair | second_of_pair

pub data Level { title: Text, intro: Text, piece: Piece, plan: Plan }

pub const levels: List<Level> = [
  Level {
    title: "Two against three",
    intro: "The simplest cross-rhythm there is. Learn its shape, and wait for it to stumble.",
    piece: Piece { circle: [:bass, :conga], beats: 42, beat_ms: 320 },
    plan: :warm_up(:exposed),
  },
  Level {
    title: "Five sits down",
    intro: "The block falls on every fifth beat. Now the weave takes thirty beats to repeat.",
    piece: Piece { circle: [:bass, :conga, :block], beats: 60, beat_ms: 320 },
    plan: :warm_up(:exposed),
  },
  Level {
    title: "A bell for seven",
    intro: "The block rests, and the bell comes in. Follow each voice, and not only the silences.",
    piece: Piece { circle: [:bass, :conga, :bell], beats: 63, beat_ms: 290 },
    plan: :warm_up(:buried),
  },
]
  + pair(
    "The trio",
    "Now for the experiment. Each circle plays twice, in either order: once with its hole exposed, "
      + "and once with it buried under other drums. Which will you miss?",
    Piece { circle: [:bass, :conga, :block], beats: 90, beat_ms: 280 },
  )
  + pair("Odd company", "The bass has gone for firewood, and there's no floor to stand on.", Piece {
    circle: [:conga, :block, :bell],
    beats: 126,
    beat_ms: 230,
  })
  + pair(
    "Four by the fire",
    "This weave takes 210 beats to repeat, so you can't learn it by heart.",
    Piece { circle: [:bass, :conga, :block, :bell], beats: 126, beat_ms: 250 },
  )
  + pair(
    "The whole circle",
    "Everybody plays, and the cymbal counts all the way to eleven.",
    Piece { circle: [:bass, :conga, :block, :bell, :cymbal], beats: 198, beat_ms: 210 },
  )

// A night never skips an opening.
claim every level in levels { level.piece.first_beat == 1 }

// A paired piece has to be long enough to spread its holes out, or a guess would favour one kind.
fn pair(title: Str, intro: Str, piece: Piece) -> List<Level> {
  [
    Level { title, intro, piece, plan: :first_of_pair },
    Level {
      title: "{title}, again",
      intro: "The same drummers and the same pace, with a new hole.",
      piece,
      plan: :second_of_pair,
    },
  ]
}

pub data Night { outcomes: List<Outcome> = [] } where outcomes.size <= levels.size
pub Night is Json

// Reads a saved night, unless it has a round that couldn't have been played.
pub fn Night.from_saved(text: Str) -> Night? {
  night = try json.try_decode<Night>(text)
  for at, outcome in night.outcomes {
    piece = levels[at].piece
    if outcome.round.piece != piece { return none }
    if outcome.tap_ms is some(tap) and not (dusk_ms(piece) <= tap <= piece.end_ms()) { return none }
  }

  night
}

// The level to play next, or none if the night is over.
pub fn Night.level(self) -> Level? { levels.get(@outcomes.size) }

pub fn Night.caught(self) -> Int { @outcomes.count(outcome => outcome.is_caught()) }

pub fn Night.named(self) -> Int { @outcomes.count(outcome => outcome.is_named()) }

// The drummer is drawn before the beat, or else the busy bass would skip far more than its share.
pub fn Night.deal(self, edit rng: Rng) -> Round? {
  // The piece is the level's whatever is drawn, so its length and its opening give nothing away.
  claim if result is some(round) { round.piece == levels[@outcomes.size].piece }

  // A warm-up has the kind of hole that it teaches, and a pair has one of each.
  claim if result is some(round) {
    match levels[@outcomes.size].plan {
      :warm_up(taught) => round.kind() == taught
      :first_of_pair => true
      :second_of_pair => round.kind() != @outcomes[@outcomes.size - 1].round.kind()
    }
  }

  level = try @level()
  kind: Kind = match level.plan {
    :warm_up(taught) => taught
    :first_of_pair => if rng.chance(0.5) { :exposed } else { :buried }
    :second_of_pair => opposite((try @outcomes.last()).round.kind())
  }

  drum = try rng.choice(level.piece.circle)
  rng.choice(choices(level.piece, drum, kind))
}

table opposite(kind: Kind) -> Kind {
  :exposed => :buried
  :buried  => :exposed
}
