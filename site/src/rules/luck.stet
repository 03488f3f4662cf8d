// The chance that a fair coin falls at least as unevenly as a given split, either way. It's an
// exact fraction, since a float could round 12.5% down, or a hair over 5% to 5%.
import big { Integer, power }

// Of all the ways that this many more tosses can fall, how many leave one side ahead by `width` or
// more. Heads start ahead by `lead`.
pub spec fn falls(tosses: Int, lead: Int, width: Int) -> Int {
  if tosses <= 0 {
    return if lead >= width or -lead >= width { 1 } else { 0 }
  }

  falls(tosses - 1, lead + 1, width) + falls(tosses - 1, lead - 1, width)
}

pub type Luck { uneven_ways: Integer, all_ways: Integer }

pub fn Luck.new(heads: u32, tails: u32) -> Luck {
  claim result.all_ways.value() == power(2, heads + tails)
  claim result.uneven_ways.value() == falls(heads + tails, 0, max(heads, tails) - min(heads, tails))

  tosses = Int(heads) + tails
  all_ways = Integer.from_int(1).shl(tosses)
  proof every_fall_is_as_wide_as_a_tie(tosses, 0)
  if heads == tails { return Luck { uneven_ways: all_ways, all_ways } }

  proof one_way_to_toss_no_heads(tosses, 0)
  proof one_way_to_toss_no_heads(tosses, -1)
  var ways = Integer.from_int(1), one_side = Integer.from_int(0)
  for count in 0..=Int(min(heads, tails)) {
    invariant ways.value() == exactly(tosses, count)
    invariant one_side.value() == at_most(tosses, count - 1)

    proof one_more_head(tosses, count)
    one_side = one_side.add(ways)
    ways = divide(ways.mul_int(tosses - count), Integer.from_int(count + 1))
  }

  proof falls_are_two_tails(tosses, 0, Int(max(heads, tails) - min(heads, tails)))
  Luck { uneven_ways: one_side.mul_int(2), all_ways }
}

// Gives -1, 0 or 1, as the chance is under, at or over this many percent.
pub fn Luck.compare(self, percent: Int) -> Int {
  @uneven_ways.mul_int(100).compare(@all_ways.mul_int(percent))
}

pub fn Luck.figure(self) -> Text {
  if @compare(1) < 0 { "under 1%" } else { "{divide(@uneven_ways.mul_int(100), @all_ways)}%" }
}

// This rounds halves up.
fn divide(dividend: Integer, divisor: Integer) -> Integer {
  dividend.div_rounded(divisor, :half_up) else panic("no divisor here is zero")
}

// The ways to toss at most this many heads, and exactly this many.
spec fn at_most(tosses: Int, heads: Int) -> Int {
  if tosses <= 0 {
    return if heads >= 0 { 1 } else { 0 }
  }

  at_most(tosses - 1, heads) + at_most(tosses - 1, heads - 1)
}

spec fn exactly(tosses: Int, heads: Int) -> Int {
  at_most(tosses, heads) - at_most(tosses, heads - 1)
}

proof fn one_way_to_toss_no_heads(tosses: Int, heads: Int) {
  require heads <= 0
  claim at_most(tosses, heads) == if heads == 0 { 1 } else { 0 }

  if tosses > 0 {
    one_way_to_toss_no_heads(tosses - 1, heads)
    one_way_to_toss_no_heads(tosses - 1, heads - 1)
  }
}

proof fn one_more_head(tosses: Int, heads: Int) {
  require tosses >= 0
  claim exactly(tosses, heads + 1) * (heads + 1) == exactly(tosses, heads) * (tosses - heads)

  if tosses > 0 {
    one_more_head(tosses - 1, heads)
    one_more_head(tosses - 1, heads - 1)
  }
}

proof fn every_fall_is_as_wide_as_a_tie(tosses: Int, lead: Int) {
  claim falls(tosses, lead, 0) == power(2, tosses)

  if tosses > 0 {
    every_fall_is_as_wide_as_a_tie(tosses - 1, lead + 1)
    every_fall_is_as_wide_as_a_tie(tosses - 1, lead - 1)
  }
}

// A fall is that wide when it has few enough tails, or few enough heads.
proof fn falls_are_two_tails(tosses: Int, lead: Int, width: Int) {
  require tosses >= 0 and width > 0
  claim falls(tosses, lead, width)
    == at_most(tosses, (tosses + lead - width).floor_div(2))
      + at_most(tosses, (tosses - lead - width).floor_div(2))

  if tosses > 0 {
    falls_are_two_tails(tosses - 1, lead + 1, width)
    falls_are_two_tails(tosses - 1, lead - 1, width)
  }
}
