// Whether exposed or buried strokes are easier to miss, by the evidence of the paired rounds.
import json { Json }
import ./luck { Luck }
import ./night { Level, Night, levels }
import ./outcome { Outcome }
import ./round { Exposure }

pub data Tally { caught: u32 = 0, missed: u32 = 0 }
pub Tally is Json

pub fn Tally.total(self) -> Int { Int(@caught) + @missed }

// Pairs, by which of their holes were missed. In one that's alike, both were or neither was.
pub data Pairs { alike: u32 = 0, only_exposed: u32 = 0, only_buried: u32 = 0 }
pub Pairs is Json

pub fn Pairs.total(self) -> Int { Int(@alike) + @only_exposed + @only_buried }

fn Pairs.add(edit self, first: Outcome, second: Outcome) {
  missed = if first.is_caught() { second } else { first }
  if first.is_caught() == second.is_caught() {
    @alike += 1
  } else if missed.round.exposure() == :exposed {
    @only_exposed += 1
  } else {
    @only_buried += 1
  }
}

pub data Evidence {
  exposed: Tally = Tally {},
  buried: Tally = Tally {},
  pairs: Pairs = Pairs {},

  // The first rounds that count, and are waiting for their second. A tab that's duplicated between
  // the two plays a second of its own, and only one of those may make the pair.
  unpaired: List<Outcome> = [],
}

pub Evidence is Json

pub fn Evidence.tally(self, exposure: Exposure) -> Tally {
  if exposure == :exposed { @exposed } else { @buried }
}

// Lessons don't count, and nor does a round that was cut short without a catch.
// `previous` is the round before this one in its night.
pub fn Evidence.add(edit self, level: Level, outcome: Outcome, previous: read Outcome?) {
  // Nobody is charged with a miss unless they had the whole two seconds.
  claim if outcome.answered_ms < outcome.round.gap.beat * outcome.round.piece.beat_ms + 2000 {
    @exposed.missed == old @exposed.missed and @buried.missed == old @buried.missed
  }

  // A round adds one catch or one miss to its own kind, and nothing to the other.
  spec counts = level.plan is not :lesson(_) and outcome.is_conclusive()
  claim every kind: Exposure {
    earlier = (old self).tally(kind)
    if counts and kind == outcome.round.exposure() {
      @tally(kind).total() == earlier.total() + 1
        and @tally(kind).caught == earlier.caught + (if outcome.is_caught() { 1 } else { 0 })
    } else {
      @tally(kind) == earlier
    }
  }

  if level.plan is :lesson(_) { return }
  if outcome.is_conclusive() {
    edit tally = if outcome.round.exposure() == :exposed { @exposed } else { @buried }
    if outcome.is_caught() { tally.caught += 1 } else { tally.missed += 1 }
    if level.plan is :first_of_pair { @unpaired.push(outcome) }
  }

  if level.plan is :second_of_pair
      and previous is some(first)
      and @unpaired.find(first) is some(at) {
    _ = @unpaired.remove(at)
    if outcome.is_conclusive() { @pairs.add(first, outcome) }
  }
}

pub fn evidence_of(night: Night) -> Evidence {
  var evidence = Evidence {}
  for at, outcome in night.outcomes {
    evidence.add(levels[at], outcome, night.outcomes[..at].last())
  }

  evidence
}

// The numbers of the paired rounds that don't count.
pub fn left_out(night: Night) -> List<Int> {
  var numbers = List<Int>()
  for at, outcome in night.outcomes {
    if levels[at].plan is not :lesson(_) and not outcome.is_conclusive() { numbers.push(at + 1) }
  }

  numbers
}

// The coin is tossed once for each pair in which only one hole was missed.
pub fn Pairs.luck(self) -> Luck { Luck(@only_exposed, @only_buried) }

pub type Finding = too_few | unclear | easier_to_miss(Exposure)

pub fn Pairs.finding(self) -> Finding {
  if @total() == 0 { return :too_few }
  if @luck().compare(5) > 0 { return :unclear }
  :easier_to_miss(if @only_buried > @only_exposed { :buried } else { :exposed })
}
