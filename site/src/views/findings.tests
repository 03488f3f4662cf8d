import json
import test_tabs { BrowserTab, css }
import ../helpers { FakeSpeaker, listen_until, night_of, open_page, open_with, start_drums }
import ../rules/drums { Stroke }
import ../sound/speaker { Speaker }

with test_tabs, Speaker = FakeSpeaker {}

// Plays a night as someone who only notices silences, and only dares a name in the first round.
fn play_night(tab: BrowserTab) -> List<Stroke> {
  var gaps = List<Stroke>()
  tab.set_frame_rate(1)
  for at, level in levels {
    piece = level.piece
    gap = start_drums(tab, piece)
    if piece.circle.count(drum => gap.beat % drum.count == 0) == 1 {
      listen_until(piece.time_of(gap.beat) + 495)
      tab.click("I heard a hole")
    } else {
      listen_until(piece.end_ms() + 500)
      listen_until(piece.end_ms() + 2000)
    }

    tab.click(if at == 0 { "Name {gap.drum.title}" } else { "I can't tell who" })
    tab.click(if at < 10 { "Next round" } else { "See the findings" })
    gaps.push(gap)
  }

  gaps
}

test "a whole night ends with its score, its finding and a table of its rounds" {
  set_time_limit(3m)
  tab = open_page()
  tab.click("Play")
  gaps = play_night(tab)
  expect tab.texts(css(".scoreboard p")) == ["6 caught · 1 named"]
  expect [".played", ".caught", ".named"].map(it => tab.count(css(it))) == [11, 6, 1]
  expect tab.is_visible("In 11 rounds, you caught 6 holes and named 1 drum")
  expect tab.is_visible("No clear difference yet")
  expect tab.texts(css(".tally")) == ["0 of 4 missed", "4 of 4 missed"]
  expect tab.attribute(css(".bar .buried"), "style") == "width: 100%;"
  expect tab.is_visible("Luck alone gives a split this wide 13% of the time.")
  expect tab.count(css(".left-out")) == 0

  rows = tab.texts(css("tbody tr"))
  (first, third) = (gaps[0], gaps[2])
  expect rows.size == 11
  expect rows[0]
    == "1 2 · 3 {first.drum.title}, beat {first.beat} Exposed Caught in 0.50 s {first.drum.title}"
  expect rows[2] == "3 2 · 3 · 7 {third.drum.title}, beat {third.beat} Buried No tap Nobody"

  tab.click("Replay round 3")
  expect tab.is_visible("The {third.drum.name} skipped beat {third.beat}")
  tab.click("See the findings")
  tab.click("Play another night")
  expect tab.is_visible("Round 1 of 11 · Warm-up") and tab.is_visible("0 caught · 0 named")
}

test "the findings and the table say which paired rounds were left out" {
  var night = night_of(11)
  for (number, after_ms) in [(1, 1), (4, 1999), (7, -1), (10, 2000)] {
    edit outcome = night.outcomes[number - 1]
    outcome.answered_ms = outcome.round.gap_ms() + after_ms
  }

  tab = open_with(night)
  tab.click("Carry on")
  expect tab.texts(css(".left-out")) == [
    "Left out of the bars and the pairs: rounds 4, 7. "
      + "The drums stopped before you'd had two seconds to catch the hole.",
  ]
  expect tab.texts(css(".pairs"))[0].starts_with("2 pairs counted.")
  rows = tab.texts(css("tbody tr"))
  expect rows.map(row => row.contains(", left out")) == List.filled_by(11, at => at is 3 | 6)
  expect rows[6].contains(", not reached, left out") and not rows[3].contains("not reached")
}

test "one missed hole is no finding" {
  set_time_limit(2m)
  var night = night_of(11)
  for at, edit outcome in night.outcomes {
    if at != 3 { outcome.tap_ms = outcome.round.gap_ms() }
  }

  tab = open_with(night)
  tab.store(:local, "evidence", json.encode(evidence_of(night)))
  tab.click("Carry on")
  expect tab.texts(css(".panel h2")) == ["No clear difference yet"]
  expect tab.is_visible("Luck alone gives a split this wide 100% of the time.")
}
