// The chance that a fair coin falls at least as unevenly as a given split, either way. It's an
// exact fraction, since a float could round 12.5% down, or a hair over 5% to 5%.
import big { Integer }

pub type Luck { uneven_ways: Integer, all_ways: Integer }

pub fn Luck.new(heads: u32, tails: u32) -> Luck {
  tosses = Int(heads) + tails
  all_ways = Integer.from_int(1).shl(tosses)
  if heads == tails { return Luck { uneven_ways: all_ways, all_ways } }

  // `ways` is the number of ways to toss exactly `count` heads.
  var ways = Integer.from_int(1), one_side = Integer.from_int(0)
  for count in 0..=Int(min(heads, tails)) {
    one_side = one_side.add(ways)
    ways = divide(ways.mul_int(tosses - count), Integer.from_int(count + 1))
  }

  Luck { uneven_ways: one_side.mul_int(2), all_ways }
}

// Gives -1, 0 or 1, as the chance is under, at or over this many percent.
pub fn Luck.compare(self, percent: Int) -> Int {
  @uneven_ways.mul_int(100).compare(@all_ways.mul_int(percent))
}

pub fn Luck.figure(self) -> Text {
  if @compare(1) < 0 { "under 1%" } else { "{divide(@uneven_ways.mul_int(100), @all_ways)}%" }
}

// This rounds halves up.
fn divide(dividend: Integer, divisor: Integer) -> Integer {
  dividend.div_rounded(divisor, :half_up) else panic("no divisor here is zero")
}
