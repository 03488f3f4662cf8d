import test_tabs { BrowserTab, css }
import ../helpers {
  FakeSpeaker, charted, clicked, expect_in_view, heard, listen, listen_until, night_of, open_after,
  open_findings, open_page, saved_record, start_drums, start_until,
}
import ../rules/drums { Drum, Stroke }
import ../rules/night { levels }
import ../rules/record { Record, Score }
import ../rules/round { Kind, choices }
import ../rules/weave { Piece }
import ../sound/speaker { Speaker }

with test_tabs, Speaker = FakeSpeaker {}

const duo = levels[0].piece

// Plays the first round up to a tap, this long after its hole.
fn tap_after(delay_ms: Int) -> (BrowserTab, Stroke) {
  tab = open_page()
  tab.click("Play")
  hole = start_drums(tab, duo)
  listen_until(duo.time_of(hole.beat) + delay_ms)
  tab.click("I heard a hole")
  (tab, hole)
}

fn middle(tab: BrowserTab, target: Str) -> F64 {
  box = tab.bounding_box(target)
  box.x + box.width / 2.0
}

test "a prompt tap and the right name both win" {
  (tab, hole) = tap_after(445)
  tab.click(css(".drummer.drum-{hole.drum.name}"))
  expect tab.texts(css(".panel .won"))
    == ["You caught it, in 0.45 s.", "You named the {hole.drum.name}. That's the one."]
}

test "a late tap and the wrong name both lose" {
  (tab, hole) = tap_after(2095)
  innocent: Drum = if hole.drum == :bass { :conga } else { :bass }
  tab.click("Name {innocent.title}")
  expect tab.count(css(".panel .won")) == 0
  expect tab.texts(css(".panel li")) == [
    "You tapped 2.10 s after the hole. The limit is 2.00 s.",
    "You blamed the {innocent.name}, who never missed.",
  ]
}

test "a lucky name before the hole doesn't win" {
  (tab, hole) = tap_after(-495)
  tab.click("Name {hole.drum.title}")
  expect tab.texts(css(".panel li")) == [
    "You tapped 0.50 s before the hole.",
    "You blamed the {hole.drum.name} before anyone had skipped.",
  ]
}

test "a warm-up that's cut short stays out of the record, and its replay says so" {
  (tab, hole) = tap_after(-500)
  after_ms = each(1999, 2000)
  listen_until(duo.time_of(hole.beat) + after_ms)
  expect saved_record(tab) == Record {}
  tab.click("Name {hole.drum.title}")
  expect tab.is_visible("0 caught · 1 named")
  if after_ms == 1999 {
    expect saved_record(tab) == Record {}
    expect tab.has_text(css(".unrecorded"), "isn't in your record")
  } else {
    expect saved_record(tab).score(hole.drum, :exposed) == Score { rounds: 1, named: 1 }
    expect tab.count(css(".unrecorded")) == 0
  }
}

test "a double click on a name doesn't skip the answer" {
  (tab, _) = tap_after(300)
  tab.double_click("Name Bass")
  expect tab.is_visible("Round 1 · Exposed stroke")
}

test "the chart has every stroke that was played, with the hole and the tap in their places" {
  (tab, hole) = tap_after(3 * duo.beat_ms)
  played = duo.circle.map(drum => heard(drum, duo.beat_ms))
  tab.click("I can't tell who")
  tab.click("Stop")
  expect duo.circle.map(drum => charted(tab, drum)) == played
  expect tab.texts(css(".drum-{hole.drum.name} .hole")) == ["{hole.beat}"]

  second = middle(tab, css(".stroke", text: "2"))
  beat_width = (middle(tab, css(".stroke", text: "40")) - second) / 38.0
  expect middle(tab, css(".hole")).is_near(second + F64(hole.beat - 2) * beat_width, 1.0)
  expect middle(tab, css(".tap")).is_near(second + F64(hole.beat + 1) * beat_width, 2.0)
  expect tab.bounding_box(css(".window")).x.is_near(middle(tab, css(".hole")), 1.0)
  expect tab.bounding_box(css(".window")).width.is_near(2000.0 / 320.0 * beat_width, 1.0)
}

test "the hole replays by itself, and can be heard mended or from the top" {
  (tab, hole) = tap_after(300)
  whole = heard(hole.drum, duo.beat_ms)
  tab.click("Name Bass")
  close_up = heard(hole.drum, duo.beat_ms)
  expect close_up.has(hole.beat - hole.drum.count) and close_up.has(hole.beat + hole.drum.count)
  expect not close_up.has(hole.beat) and close_up.size < whole.size

  tab.click("Mended")
  expect heard(hole.drum, duo.beat_ms) == (close_up + [hole.beat]).sorted()
  expect charted(tab, hole.drum).has(hole.beat) and tab.count(css(".hole")) == 0
  listen(6s)
  expect tab.count(css(".hole")) == 1

  tab.click("From the top")
  expect heard(hole.drum, duo.beat_ms) == whole
  tab.click("The hole")
  expect heard(hole.drum, duo.beat_ms) == close_up
}

test "a round without its opening is charted and replayed from the first beat that was played" {
  set_time_limit(3m)
  tab = open_page()
  tab.set_frame_rate(1)
  for control in ["Practise", "Seat Bell", "Seat Cymbal", "Exposed", "Skip the opening"] {
    tab.click(control)
  }

  tab.type("Pace", "400")
  piece = Piece { circle: Drum.all, beats: 198, beat_ms: 400, first_beat: 45 }
  start_until(tab, piece, Stroke { drum: :cymbal, beat: 143 })
  played = Drum.all.map(drum => heard(drum, 400))
  expect played.map(part => part[0]) == [46, 45, 45, 49, 55]

  // With its opening, the first click would be on beat -3.
  expect Speaker.position_ms() == -3 * 400 + 17_600
  listen_until(piece.time_of(146))
  for key in ["space", "1"] { tab.press(key) }
  expect tab.is_visible("The cymbal skipped beat 143") and clicked(400).is_empty()
  expect Drum.all.map(drum => charted(tab, drum)) == played

  tab.click("From the top")
  expect clicked(400) == [41, 42, 43, 44] and Drum.all.map(drum => heard(drum, 400)) == played

  // The chart runs from beat 44 to beat 199.
  lanes = tab.bounding_box(css("#lanes"))
  beat_width = lanes.width / 155.0
  expect middle(tab, css(".stroke", text: "46")).is_near(lanes.x + 2.0 * beat_width, 1.0)
  expect middle(tab, css(".hole")).is_near(lanes.x + 99.0 * beat_width, 1.0)
  expect middle(tab, css(".tap")).is_near(lanes.x + 102.0 * beat_width, 2.0)
  expect tab.bounding_box(css(".window")).width.is_near(5.0 * beat_width, 1.0)
}

test "on a phone, the chart scrolls to put the hole in the middle" {
  (tab, _) = tap_after(300)
  tab.resize(390, 800)
  tab.click("Name Bass")
  tab.click("Stop")
  expect middle(tab, css(".hole")).is_near(middle(tab, css("#chart-window")), 2.0)
}

// Checks that the answer, its buttons and all five lanes are on a screen of 390 by 750.
fn expect_upright_replay(tab: BrowserTab) {
  expect tab.count(css(".panel li")) == 2
  parts: List<Text> = [".panel h2", ".panel ul", ".onward", ".hole", ".playhead"]
  lanes = Drum.all.map(drum => ".lane.drum-{drum.name}")
  expect_in_view(tab, (parts + lanes).map(part => css(part)), 750)
}

// Each has a tap and an answer, from the cymbal's hole. Two are too hasty for the record.
const wordiest: List<(Kind, Int, Int)> = [
  (:exposed, -12_000, -1), (:buried, -1000, -1), (:buried, 12_000, 12_000),
]

// Opens the findings of a night whose last round has one of those answers.
fn open_wordy_night(answer: (Kind, Int, Int)) -> (BrowserTab, Stroke) {
  (kind, tap_ms, answered_ms) = answer
  var night = night_of(11)
  round = choices(levels[10].piece, :cymbal, kind).max_by(it => it.piece.cover(it.hole).size)
    else panic("the cymbal can skip")
  night.outcomes[10] = Outcome {
    round,
    tap_ms: round.hole_ms() + tap_ms,
    named: :conga,
    answered_ms: round.hole_ms() + answered_ms,
  }

  (open_findings(night), round.hole)
}

test "on a phone, the wordiest of a night's answers are in view with all five lanes" {
  set_time_limit(3m)
  (tab, hole) = open_wordy_night(each(wordiest))
  tab.resize(390, 750)
  tab.click("Replay round 11")
  expect tab.is_visible("The cymbal skipped beat {hole.beat}")
  expect_upright_replay(tab)
}

test "on a phone, an answer brings its replay into view, however the round was scrolled" {
  set_time_limit(3m)
  (tab, piece) = (open_after(10), levels[10].piece)
  tab.resize(390, 750)
  tab.set_frame_rate(2)
  if each(true, false) {
    tab.click("Carry on")
  } else {
    for control in ["Practise", "Seat Bell", "Seat Cymbal"] { tab.click(control) }
    tab.type("Pace", "210")
  }

  var hole = start_drums(tab, piece)
  while hole.drum != :cymbal {
    tab.press("escape")
    hole = start_drums(tab, piece)
  }

  listen_until(piece.time_of(hole.beat) + 300)
  tab.tap("I heard a hole")
  tab.scroll_by(css("html"), 0.0, 500.0)
  expect tab.bounding_box(css("h1")).y < 0.0
  tab.press("1")
  for _ in 0..3 {
    expect_upright_replay(tab)
    listen(2s)
  }
}

// Checks that who skipped, both verdicts and this many lanes are in a window of this size, and that
// the hole is in the part of its lane that shows.
fn expect_sideways_replay(tab: BrowserTab, lanes: Int, width: Int, height: Int) {
  expect not tab.overflows_horizontally(css("html"))
  boxes = tab.bounding_boxes(css(".panel h2, .panel li, .label, #chart-window"))
  expect boxes.size == 4 + lanes
  for at, box in boxes {
    expect box.x >= 0.0 and box.x + box.width <= F64(width)
    expect box.y >= 0.0 and box.y + box.height <= F64(height)
    expect not boxes[..at].any(other => other.overlaps(box))
  }

  (chart, hole) = (tab.bounding_box(css("#chart-window")), tab.bounding_box(css(".hole")))
  expect chart.x <= hole.x and hole.x + hole.width <= chart.x + chart.width
}

test "on a phone that's turned on its side in a round, the answer is in view as it replays" {
  set_time_limit(2m)
  (tab, _) = tap_after(300)
  tab.resize(750, 390)
  tab.click("Name Bass")
  listen(1s)
  expect_sideways_replay(tab, 2, 750, 390)
}

test "on a phone that's on its side, both verdicts and all five lanes are in view" {
  set_time_limit(3m)
  (tab, piece) = (open_page(), levels[10].piece)
  tab.resize(750, 340)
  tab.set_frame_rate(2)
  for control in ["Practise", "Seat Bell", "Seat Cymbal"] { tab.click(control) }
  tab.type("Pace", "210")
  hole = start_drums(tab, piece)
  listen_until(piece.time_of(45))
  tab.click("I heard a hole")
  tab.click(if hole.drum == :conga { "Name Cymbal" } else { "Name Conga" })
  expect tab.count(css(".panel .won")) == 0
  expect_sideways_replay(tab, 5, 750, 340)

  for control in ["Mended", "From the top", "The hole", "Stop", "Another round"] {
    tab.click(control)
  }

  expect tab.is_visible("Learn the weave")
}

test "on any phone that's on its side, the wordiest answers are in view with all five lanes" {
  set_time_limit(4m)
  (tab, _) = open_wordy_night(each(wordiest))

  // These are on each side of the widths at which the page's layout changes.
  for width in [568, 640, 641, 750, 831, 832, 956] {
    for height in [320, 440] {
      tab.resize(width, height)
      tab.click("Replay round 11")
      expect_sideways_replay(tab, 5, width, height)
      tab.click("See the findings")
    }
  }
}
