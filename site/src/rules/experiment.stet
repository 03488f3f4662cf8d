// Whether exposed or buried strokes are easier to miss, by the totals of the paired rounds.
import big { power }
import json { Json }
import ./luck { Luck, falls }
import ./night { Level, Night, levels }
import ./outcome { Outcome }
import ./round { Kind }

pub data Tally { caught: u32 = 0, missed: u32 = 0 }
pub Tally is Json

pub fn Tally.total(self) -> Int { Int(@caught) + @missed }

// Pairs, by which of their holes were missed. In one that's alike, both were or neither was.
pub data Pairs { alike: u32 = 0, only_exposed: u32 = 0, only_buried: u32 = 0 }
pub Pairs is Json

pub fn Pairs.total(self) -> Int { Int(@alike) + @only_exposed + @only_buried }

fn Pairs.add(edit self, first: Outcome, second: Outcome) {
  missed = if first.is_caught() { second } else { first }
  if first.is_caught() == second.is_caught() {
    @alike += 1
  } else if missed.round.kind() == :exposed {
    @only_exposed += 1
  } else {
    @only_buried += 1
  }
}

// The paired rounds of one night, or of all nights.
pub data Totals {
  exposed: Tally = Tally {},
  buried: Tally = Tally {},
  pairs: Pairs = Pairs {},

  // The first rounds that count, and are waiting for their second. A tab that's duplicated between
  // the two plays a second of its own, and only one of those may make the pair.
  unpaired: List<Outcome> = [],
}

pub Totals is Json

pub fn Totals.tally(self, kind: Kind) -> Tally {
  if kind == :exposed { @exposed } else { @buried }
}

// This is 1 if the only hole of the two that was missed is of this kind, and otherwise 0.
spec fn only_missed(kind: Kind, one: Outcome, other: Outcome) -> Int {
  is_one = not one.is_caught() and other.is_caught() and one.round.kind() == kind
  is_other = one.is_caught() and not other.is_caught() and other.round.kind() == kind
  if is_one or is_other { 1 } else { 0 }
}

// The rounds in the bars that are neither in a pair nor waiting for one.
spec fn rounds_to_spare(totals: Totals) -> Int {
  totals.exposed.total() + totals.buried.total() - 2 * totals.pairs.total() - totals.unpaired.size
}

// Warm-ups don't count, and nor does a round that was cut short without a catch.
// `previous` is the round before this one in its night.
pub fn Totals.add(edit self, level: Level, outcome: Outcome, previous: read Outcome?) {
  // Nobody is charged with a miss unless they had the whole two seconds.
  claim if outcome.answered_ms < outcome.round.hole.beat * outcome.round.piece.beat_ms + 2000 {
    @exposed.missed == old @exposed.missed and @buried.missed == old @buried.missed
  }

  // A round adds one catch or one miss to its own kind, and nothing to the other.
  spec counts = level.plan is not :warm_up(_) and outcome.is_conclusive()
  claim every kind: Kind {
    earlier = (old self).tally(kind)
    if counts and kind == outcome.round.kind() {
      @tally(kind).total() == earlier.total() + 1
        and @tally(kind).caught == earlier.caught + (if outcome.is_caught() { 1 } else { 0 })
    } else {
      @tally(kind) == earlier
    }
  }

  // A pair is added exactly when a second round counts, and its first counted and is still waiting.
  spec first = previous else outcome
  spec was = old @pairs
  spec completes_pair =
    counts and level.plan is :second_of_pair and previous is not none and (old @unpaired).has(first)
  claim if completes_pair {
    @pairs.total() == was.total() + 1
      and @pairs.only_exposed == was.only_exposed + only_missed(:exposed, first, outcome)
      and @pairs.only_buried == was.only_buried + only_missed(:buried, first, outcome)
      and is_permutation(@unpaired + [first], old @unpaired)
  } else {
    @pairs == was
  }

  claim if counts and level.plan is :first_of_pair {
    @unpaired == old @unpaired + [outcome]
  } else {
    every waiting in @unpaired { (old @unpaired).has(waiting) }
  }

  // No round is in two pairs, since each pair uses up two rounds of the bars.
  claim rounds_to_spare(self) >= rounds_to_spare(old self)

  if level.plan is :warm_up(_) { return }
  if outcome.is_conclusive() {
    edit tally = if outcome.round.kind() == :exposed { @exposed } else { @buried }
    if outcome.is_caught() { tally.caught += 1 } else { tally.missed += 1 }
    if level.plan is :first_of_pair { @unpaired.push(outcome) }
  }

  if level.plan is :second_of_pair
      and previous is some(first)
      and @unpaired.find(first) is some(at) {
    _ = @unpaired.remove(at)
    if outcome.is_conclusive() { @pairs.add(first, outcome) }
  }
}

pub fn totals_of(night: Night) -> Totals {
  var totals = Totals {}
  for at, outcome in night.outcomes { totals.add(levels[at], outcome, night.outcomes[..at].last()) }

  totals
}

// The numbers of the paired rounds that don't count.
pub fn left_out(night: Night) -> List<Int> {
  var numbers = List<Int>()
  for at, outcome in night.outcomes {
    if levels[at].plan is not :warm_up(_) and not outcome.is_conclusive() { numbers.push(at + 1) }
  }

  numbers
}

// The coin is tossed once for each pair in which only one hole was missed.
pub fn Pairs.luck(self) -> Luck { Luck(@only_exposed, @only_buried) }

pub type Finding = too_few | unclear | easier_to_miss(Kind)

pub fn Pairs.finding(self) -> Finding {
  // A kind is named exactly when a fair coin falls this unevenly one time in twenty, or less.
  spec tosses = @only_exposed + @only_buried
  spec width = max(@only_exposed, @only_buried) - min(@only_exposed, @only_buried)
  claim (result is :easier_to_miss(_)) == (20 * falls(tosses, 0, width) <= power(2, tosses))
  claim (result == :too_few) == (@alike + tosses == 0)

  // Nobody is told that they miss a kind unless they've missed it more.
  claim if result == :easier_to_miss(:exposed) { @only_exposed > @only_buried }
  claim if result == :easier_to_miss(:buried) { @only_buried > @only_exposed }

  if @total() == 0 { return :too_few }
  if @luck().compare(5) > 0 { return :unclear }
  :easier_to_miss(if @only_buried > @only_exposed { :buried } else { :exposed })
}
