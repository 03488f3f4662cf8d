import test_tabs { BrowserTab, css }
import ../helpers {
  FakeSpeaker, charted, heard, listen, listen_until, open_page, saved_record, start_drums,
}
import ../rules/drums { Drum, Stroke }
import ../rules/night { levels }
import ../rules/record { Record, Score }
import ../sound/speaker { Speaker }

with test_tabs, Speaker = FakeSpeaker {}

const duo = levels[0].piece

// Plays the first round up to a tap, this long after its gap.
fn tap_after(delay_ms: Int) -> (BrowserTab, Stroke) {
  tab = open_page()
  tab.click("Play")
  gap = start_drums(tab, duo)
  listen_until(duo.time_of(gap.beat) + delay_ms)
  tab.click("I heard a hole")
  (tab, gap)
}

fn middle(tab: BrowserTab, target: Str) -> F64 {
  box = tab.bounding_box(target)
  box.x + box.width / 2.0
}

test "a prompt tap and the right name both win" {
  (tab, gap) = tap_after(445)
  tab.click(css(".drummer.drum-{gap.drum.name}"))
  expect tab.texts(css(".panel .won"))
    == ["You caught it, in 0.45 s.", "You named the {gap.drum.name}. That's the one."]
}

test "a late tap and the wrong name both lose" {
  (tab, gap) = tap_after(2095)
  innocent: Drum = if gap.drum == :bass { :conga } else { :bass }
  tab.click("Name {innocent.title}")
  expect tab.count(css(".panel .won")) == 0
  expect tab.texts(css(".panel li")) == [
    "You tapped 2.10 s after the hole. The limit is 2.00 s.",
    "You blamed the {innocent.name}, who never missed.",
  ]
}

test "a lucky name before the gap doesn't win" {
  (tab, gap) = tap_after(-495)
  tab.click("Name {gap.drum.title}")
  expect tab.texts(css(".panel li")) == [
    "You tapped 0.50 s before the hole.",
    "You blamed the {gap.drum.name} before anyone had skipped.",
  ]
}

test "a warm-up that's cut short stays out of the record, and its replay says so" {
  (tab, gap) = tap_after(-500)
  after_ms = each(1999, 2000)
  listen_until(duo.time_of(gap.beat) + after_ms)
  expect saved_record(tab) == Record {}
  tab.click("Name {gap.drum.title}")
  expect tab.is_visible("0 caught · 1 named")
  if after_ms == 1999 {
    expect saved_record(tab) == Record {}
    expect tab.has_text(css(".unrecorded"), "isn't in your record")
  } else {
    expect saved_record(tab).score(gap.drum, :exposed) == Score { rounds: 1, named: 1 }
    expect tab.count(css(".unrecorded")) == 0
  }
}

test "a double click on a name doesn't skip the answer" {
  (tab, _) = tap_after(300)
  tab.double_click("Name Bass")
  expect tab.is_visible("Round 1 · Exposed stroke")
}

test "the chart has every stroke that was played, with the gap and the tap in their places" {
  (tab, gap) = tap_after(3 * duo.beat_ms)
  played = duo.circle.map(drum => heard(drum, duo.beat_ms))
  tab.click("I can't tell who")
  tab.click("Stop")
  expect duo.circle.map(drum => charted(tab, drum)) == played
  expect tab.texts(css(".drum-{gap.drum.name} .gap")) == ["{gap.beat}"]

  second = middle(tab, css(".stroke", text: "2"))
  beat_width = (middle(tab, css(".stroke", text: "40")) - second) / 38.0
  expect middle(tab, css(".gap")).is_near(second + F64(gap.beat - 2) * beat_width, 1.0)
  expect middle(tab, css(".tap")).is_near(second + F64(gap.beat + 1) * beat_width, 2.0)
  expect tab.bounding_box(css(".window")).x.is_near(middle(tab, css(".gap")), 1.0)
  expect tab.bounding_box(css(".window")).width.is_near(2000.0 / 320.0 * beat_width, 1.0)
}

test "the hole replays by itself, and can be heard mended or from the top" {
  (tab, gap) = tap_after(300)
  whole = heard(gap.drum, duo.beat_ms)
  tab.click("Name Bass")
  hole = heard(gap.drum, duo.beat_ms)
  expect hole.has(gap.beat - gap.drum.count) and hole.has(gap.beat + gap.drum.count)
  expect not hole.has(gap.beat) and hole.size < whole.size

  tab.click("Mended")
  expect heard(gap.drum, duo.beat_ms) == (hole + [gap.beat]).sorted()
  expect charted(tab, gap.drum).has(gap.beat) and tab.count(css(".gap")) == 0
  listen(6s)
  expect tab.count(css(".gap")) == 1

  tab.click("From the top")
  expect heard(gap.drum, duo.beat_ms) == whole
  tab.click("The hole")
  expect heard(gap.drum, duo.beat_ms) == hole
}

test "on a phone, the chart scrolls to put the gap in the middle" {
  (tab, _) = tap_after(300)
  tab.resize(390, 800)
  tab.click("Name Bass")
  tab.click("Stop")
  expect middle(tab, css(".gap")).is_near(middle(tab, css("#chart-window")), 2.0)
}
