// How the player has done with each drum's holes, of each kind.
import json { Json }
import ./drums { Drum }
import ./outcome { Outcome }
import ./round { Kind }

// The rounds in which a drum skipped, and how many of those were caught, and how many named.
pub data Score { rounds: u32 = 0, caught: u32 = 0, named: u32 = 0 }
  where caught <= rounds and named <= rounds

pub Score is Json

pub data Record { scores: Map<(Drum, Kind), Score> = Map() }
pub Record is Json

pub fn Record.score(self, drum: Drum, kind: Kind) -> Score {
  @scores.get((drum, kind)) else Score {}
}

pub fn Record.add(edit self, outcome: Outcome) {
  // A round goes in once, under its own drum and kind, if it was caught or had its two seconds.
  spec round = outcome.round
  spec had_time = outcome.answered_ms >= round.hole.beat * round.piece.beat_ms + 2000
  claim every drum: Drum {
    every kind: Kind {
      (was, now) = ((old self).score(drum, kind), @score(drum, kind))
      if (outcome.is_caught() or had_time) and drum == round.hole.drum and kind == round.kind() {
        now.rounds == was.rounds + 1
          and now.caught == was.caught + (if outcome.is_caught() { 1 } else { 0 })
          and now.named == was.named + (if outcome.is_named() { 1 } else { 0 })
      } else {
        now == was
      }
    }
  }

  // A hasty answer can't pad the record with a lucky name, or stain it with a miss.
  claim if not outcome.is_caught() and not had_time { identical(self, old self) }

  if not outcome.is_conclusive() { return }
  (drum, kind) = (outcome.round.hole.drum, outcome.round.kind())
  earlier = @score(drum, kind)
  @scores[(drum, kind)] = Score {
    rounds: earlier.rounds + 1,
    caught: earlier.caught + if outcome.is_caught() { 1 } else { 0 },
    named: earlier.named + if outcome.is_named() { 1 } else { 0 },
  }
}
