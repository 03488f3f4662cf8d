import test_tabs { BrowserTab, css }
import ../helpers { FakeSpeaker, listen_until, night_of, open_findings, open_page, start_drums }
import ../rules/drums { Stroke }
import ../sound/speaker { Speaker }

with test_tabs, Speaker = FakeSpeaker {}

const rounds_rows = `[aria-label="Tonight's rounds"] tbody tr`

// Plays a night as someone who catches these holes, and only dares a name in the first round.
// `catches` is given the round's number, and whether its hole is exposed.
fn play_night(tab: BrowserTab, catches: fn(Int, Bool) -> Bool) -> List<Stroke> {
  var holes = List<Stroke>()
  tab.set_frame_rate(1)
  for at, level in levels {
    piece = level.piece
    hole = start_drums(tab, piece)
    if catches(at + 1, piece.circle.count(drum => hole.beat % drum.count == 0) == 1) {
      listen_until(piece.time_of(hole.beat) + 495)
      tab.click("I heard a hole")
    } else {
      listen_until(piece.end_ms() + 500)
      listen_until(piece.end_ms() + 2000)
    }

    tab.click(if at == 0 { "Name {hole.drum.title}" } else { "I can't tell who" })
    tab.click(if at < 10 { "Next round" } else { "See the findings" })
    holes.push(hole)
  }

  holes
}

fn about_pairs(counted: Str, exposed: Int, buried: Int) -> Text {
  "{counted} counted. Only the exposed hole was missed in {exposed}, "
    + "and only the buried one in {buried}."
}

fn about_luck(figure: Str) -> Text { "Luck alone gives a split this wide {figure} of the time." }

test "a whole night ends with its score, its finding and a table of its rounds" {
  set_time_limit(3m)
  tab = open_page()
  tab.click("Play")
  holes = play_night(tab, (_, is_exposed) => is_exposed)
  expect tab.texts(css(".scoreboard p")) == ["6 caught · 1 named"]
  expect [".played", ".caught", ".named"].map(it => tab.count(css(it))) == [11, 6, 1]
  expect tab.is_visible("In 11 rounds, you caught 6 holes and named 1 drum")
  expect tab.is_visible("No clear difference yet")
  expect tab.texts(css(".tally")) == ["0 of 4 missed", "4 of 4 missed"]
  expect tab.attribute(css(".bar .buried"), "style") == "width: 100%;"
  expect tab.texts(css(".comparison p")) == [about_pairs("4 pairs", 0, 4), about_luck("13%")]
  expect tab.count(css(".left-out")) == 0

  rows = tab.texts(css(rounds_rows))
  (first, third) = (holes[0], holes[2])
  expect rows.size == 11
  expect rows[0]
    == "1 2 · 3 {first.drum.title}, beat {first.beat} Exposed Caught in 0.50 s {first.drum.title}"
  expect rows[2] == "3 2 · 3 · 7 {third.drum.title}, beat {third.beat} Buried No tap Nobody"

  tab.click("Replay round 3")
  expect tab.is_visible("The {third.drum.name} skipped beat {third.beat}")
  tab.click("See the findings")
  tab.click("Play another night")
  expect tab.is_visible("Round 1 of 11 · Warm-up") and tab.is_visible("0 caught · 0 named")
}

test "the headline goes by all of the nights, and can be taken back" {
  set_time_limit(6m)
  tab = open_page()
  tab.click("Play")
  _ = play_night(tab, (_, is_exposed) => is_exposed)
  tab.click("Play another night")
  _ = play_night(tab, (number, is_exposed) => is_exposed or number > 7)

  // Nothing counts again on a replay or a reload.
  for _ in 0..2 {
    expect tab.texts(css(".panel h2")) == ["Buried strokes were easier to miss"]
    expect tab.has_text(css(".panel h2 + p"), "all your nights")
    expect tab.texts(css(".tally"))
      == ["0 of 4 missed", "2 of 4 missed", "0 of 8 missed", "6 of 8 missed"]
    expect tab.texts(css(".comparison p")) == [
      about_pairs("4 pairs", 0, 2), about_luck("50%"),
      about_pairs("8 pairs", 0, 6), about_luck("3%"),
    ]
    tab.click("Replay round 11")
    tab.click("See the findings")
    tab.reload()
    tab.click("Carry on")
  }

  tab.click("Play another night")
  _ = play_night(tab, (number, is_exposed) => number <= 5 and not is_exposed)
  expect tab.texts(css(".panel h2")) == ["No clear difference yet"]
  expect tab.texts(css(".comparison p")) == [
    about_pairs("4 pairs", 1, 0), about_luck("100%"),
    about_pairs("12 pairs", 1, 6), about_luck("13%"),
  ]
}

test "totals that were saved without pairs stay in the bars, and add no pairs" {
  set_time_limit(3m)
  tab = open_page()
  earlier = `{"exposed":{"caught":7,"missed":5},"buried":{"caught":4,"missed":8}}`
  tab.store(:local, "evidence", earlier)
  tab.click("Play")
  _ = play_night(tab, (_, is_exposed) => is_exposed)
  all_nights = `[aria-label="All your nights"]`
  expect tab.texts(css("{all_nights} .tally")) == ["5 of 16 missed", "12 of 16 missed"]
  expect tab.texts(css("{all_nights} p")) == [about_pairs("4 pairs", 0, 4), about_luck("13%")]
}

test "an even split has no figure for luck, and with no pair there's nothing to compare" {
  set_time_limit(2m)
  (cut_short, counted, heading) = each(
    (3, "1 pair", "No clear difference yet"),
    (4, "0 pairs", "Too few holes were heard to compare"),
  )
  var night = night_of(11)
  for pair in 0..cut_short { night.outcomes[3 + 2 * pair].answered_ms = 0 }
  tab = open_findings(night)
  expect tab.texts(css(".panel h2")) == [heading]
  expect tab.texts(css(".comparison p")) == [about_pairs(counted, 0, 0)]
}

test "the findings and the table say which paired rounds were left out" {
  set_time_limit(2m)
  var night = night_of(11)
  for (number, after_ms) in [(1, 1), (4, 1999), (7, -1), (10, 2000)] {
    edit outcome = night.outcomes[number - 1]
    outcome.answered_ms = outcome.round.hole_ms() + after_ms
  }

  tab = open_findings(night)
  expect tab.texts(css(".left-out")) == [
    "Left out of the bars and the pairs: rounds 4, 7. "
      + "The drums stopped before you'd had two seconds to catch the hole.",
  ]
  expect tab.texts(css(".comparison p")) == [about_pairs("2 pairs", 0, 0)]
  rows = tab.texts(css(rounds_rows))
  expect rows.map(row => row.contains(", left out")) == List.filled_by(11, at => at is 3 | 6)
  expect rows[6].contains(", not reached, left out") and not rows[3].contains("not reached")
}

test "one missed hole is no finding" {
  set_time_limit(2m)
  var night = night_of(11)
  for at, edit outcome in night.outcomes {
    if at != 3 { outcome.tap_ms = outcome.round.hole_ms() }
  }

  tab = open_findings(night)
  expect tab.texts(css(".panel h2")) == ["No clear difference yet"]
  expect tab.is_visible("Luck alone gives a split this wide 100% of the time.")
}

test "the rounds can be sorted from last to first, and each button still replays its own" {
  set_time_limit(2m)
  night = night_of(11)
  tab = open_findings(night)
  tab.click(css("th button", text: "Round"))
  expect tab.texts(css("{rounds_rows} button")) == List.filled_by(11, at => "{11 - at}")
  tab.click(css("{rounds_rows}:first-child button"))
  hole = night.outcomes[10].round.hole
  expect tab.has_text(css(".eyebrow"), "Round 11 ·")
  expect tab.texts(css(".panel h2")) == ["The {hole.drum.name} skipped beat {hole.beat}"]
}
