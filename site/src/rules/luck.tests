test "luck rounds halves up, and is under 1% by its unrounded value" {
  for (heads, tails, figure) in [
    (1, 0, "100%"), (2, 0, "50%"), (4, 0, "13%"), (6, 1, "13%"), (1, 4, "38%"), (3, 1, "63%"),
    (6, 0, "3%"), (7, 0, "2%"), (8, 0, "under 1%"), (13, 2, "under 1%"), (10, 1, "1%"),
  ] {
    expect Luck(u32(heads), u32(tails)).figure() == figure
  }
}

test "luck matches listing every way that the coin could fall" {
  tosses = each(0..=12)
  widths = List.filled_by(1 << tosses, coins => {
    heads = List.filled_by(tosses, at => (coins >> at) & 1).sum()
    (heads - (tosses - heads)).abs()
  })

  for heads in 0..=tosses {
    luck = Luck(u32(heads), u32(tosses - heads))
    expect luck.all_ways.to_int() == widths.size
    expect luck.uneven_ways.to_int() == widths.count(width => width >= (2 * heads - tosses).abs())
  }
}

// Python's fractions give 5.18% and 4.81%.
test "luck stays exact after a thousand nights" {
  (over, under) = (Luck(2062, 1938), Luck(2063, 1937))
  expect over.figure() == "5%" and under.figure() == "5%"
  expect over.compare(5) == 1 and under.compare(5) == -1
}
