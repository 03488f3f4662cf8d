import test_tabs { BrowserTab, css }
import ../helpers {
  FakeSpeaker, Interruption, clicked, heard, interrupt, kind_of, listen, listen_until, open_after,
  open_room, saved_record, saved_totals, shown_record, shown_settings, silenced, start_drums,
  start_until,
}
import ../rules/drums { Drum, Stroke }
import ../rules/experiment { Totals, Pairs, Tally }
import ../rules/night { levels }
import ../rules/record { Record, Score }
import ../rules/weave { Piece }
import ../sound/speaker { Speaker }

with test_tabs, Speaker = FakeSpeaker {}

const trio = Piece { circle: [:bass, :conga, :block], beats: 90, beat_ms: 320 }

fn rounds_recorded(tab: BrowserTab) -> Int {
  saved_record(tab).scores.values().sum(score => Int(score.rounds))
}

test "a practice round is judged and replayed, and goes into the record but not the night" {
  set_time_limit(2m)
  tab = open_room(played: 4)
  night = tab.stored(:session, "night")
  expect tab.is_visible("Practice · 90 beats, with an opening of 20")
  expect tab.has_text(css(".record"), "No rounds yet") and tab.count(css(".scoreboard")) == 0

  hole = start_drums(tab, trio)
  listen_until(trio.time_of(hole.beat) + 500)
  tab.press("space")
  expect not tab.screen().contains("xposed") and not tab.screen().contains("uried")
  expect tab.count(css(".scoreboard")) == 0 and saved_record(tab) == Record {}

  innocent: Drum = if hole.drum == :bass { :conga } else { :bass }
  tab.press("{innocent.count}")
  kind = kind_of(hole, trio)
  expect tab.is_visible("Practice · {kind.title} stroke") and tab.count(css(".scoreboard")) == 0
  expect tab.is_visible("The {hole.drum.name} skipped beat {hole.beat}")
  expect tab.texts(css(".panel .won")) == ["You caught it, in 0.50 s."]

  // A late key neither answers again nor skips the answer.
  for key in ["space", "{innocent.count}"] { tab.press(key) }
  tab.click("Settings")
  expect shown_record(tab, kind)[Int(hole.drum)] == "{hole.drum.title} 1 1 0"
  expect rounds_recorded(tab) == 1
  expect tab.stored(:session, "night") == night and tab.stored(:local, "evidence") is none
  tab.click("Back to the night")
  expect tab.is_visible("Round 5 of 11 · Exposed or buried?") and tab.count(css(".scoreboard")) == 1
}

test "there's no last round, and each has every drum, whatever the replay had muted" {
  set_time_limit(3m)
  tab = open_room()
  var holes = [start_drums(tab, trio)].list()
  for _ in 0..12 {
    listen_until(trio.time_of(21) + 10)
    tab.press("space")
    tab.press("2")
    tab.click("Mute Conga")
    holes.push(start_drums(tab, trio, button: "Another round"))
    expect silenced() == [:tick] and tab.is_focused("I heard a hole")
  }

  expect holes.any(hole => kind_of(hole, trio) != kind_of(holes[0], trio))
}

test "a practice round that's cut short stays out of the record, and its replay says so" {
  set_time_limit(2m)
  tab = open_room()
  hole = start_drums(tab, trio)
  listen_until(trio.time_of(hole.beat) - 500)
  tab.press("space")
  after_ms = each(1999, 2000)
  listen_until(trio.time_of(hole.beat) + after_ms)
  tab.press("{hole.drum.count}")
  expect tab.texts(css(".panel .won")) == ["You named the {hole.drum.name}. That's the one."]
  expect tab.count(css(".unrecorded")) == if after_ms == 1999 { 1 } else { 0 }
  expect saved_record(tab).score(hole.drum, kind_of(hole, trio))
    == if after_ms == 1999 { Score {} } else { Score { rounds: 1, named: 1 } }
}

test "an interruption throws away an untapped practice round, even once the night is over" {
  set_time_limit(3m)
  tab = open_room(played: each(0, 11))
  for interruption in Interruption.all {
    hole = start_drums(tab, trio)
    listen_until(trio.time_of(hole.beat) + 2100)
    stops = Speaker.stop.calls.size
    interrupt(tab, interruption)
    expect Speaker.stop.calls.size == stops + 1 and saved_record(tab) == Record {}
    expect tab.has_text(css(".panel"), "That round was stopped") == (interruption != :title)
    if interruption == :title { tab.click("Practise") }
    expect tab.is_visible("Your own circle") and tab.is_focused("Start the drums")
  }
}

test "a tapped practice round waits for its answer, with no way to the settings or the night" {
  set_time_limit(3m)
  tab = open_room(played: 4)
  for done, interruption in Interruption.all {
    hole = start_drums(tab, trio)
    listen_until(trio.time_of(hole.beat) + 100)
    tab.press("space")
    interrupt(tab, interruption)
    listen(3s)
    expect tab.texts(css(".panel button")).size == 5 and tab.count(css(".panel input")) == 0
    expect tab.has_text(css(".prompt"), "have stopped") and rounds_recorded(tab) == done
    tab.click("I can't tell who")
    expect tab.is_visible("You caught it, in 0.10 s.") and rounds_recorded(tab) == done + 1
    tab.click("Settings")
  }
}

test "two tabs that practise at once both add to the record" {
  set_time_limit(2m)
  (one, other) = (open_room(), open_room())
  holes = [start_drums(one, trio), start_drums(other, trio)]
  var taps = [(holes[0].beat, one), (holes[1].beat, other)]
  taps.sort_by(it => it.0)
  for (beat, tab) in taps {
    listen_until(trio.time_of(beat) + 100)
    tab.press("space")
  }

  for tab in [one, other] { tab.click("I can't tell who") }
  for tab in [one, other] { tab.click("Settings") }
  for hole in holes {
    kind = kind_of(hole, trio)
    rounds = holes.count(it => it.drum == hole.drum and kind_of(it, trio) == kind)
    for tab in [one, other] {
      expect shown_record(tab, kind)[Int(hole.drum)] == "{hole.drum.title} {rounds} {rounds} 0"
    }
  }
}

test "the findings lead to practice, and practice leads back to them" {
  tab = open_after(11)
  tab.click("Carry on")
  tab.click("Practise")
  tab.click("Back to the night")
  expect tab.is_visible("Play another night")
}

// Hears a round to its end without a tap.
fn miss(tab: BrowserTab, piece: Piece, button: Str = "Start the drums") {
  _ = start_drums(tab, piece, button: button)
  listen_until(piece.end_ms() + 2000)
  tab.click("I can't tell who")
}

test "practising a circle between a pair's rounds leaves the pair and the score alone" {
  set_time_limit(4m)
  tab = open_room(played: 3)
  for control in ["Seat Cymbal", "Lean on my weak drums", "Back to the night"] {
    tab.click(control)
  }

  // Round 4 is dealt afresh until its hole is exposed.
  piece = levels[3].piece
  var hole = start_drums(tab, piece)
  while kind_of(hole, piece) != :exposed {
    tab.press("escape")
    hole = start_drums(tab, piece)
  }

  listen_until(piece.time_of(hole.beat) + 300)
  tab.press("space")
  tab.press("{hole.drum.count}")
  kept = (tab.stored(:session, "night"), tab.stored(:local, "evidence"))
  tab.click("Practise this circle")
  expect shown_settings(tab)
    == "Bass Conga Block, 280 ms a beat, or 214 beats a minute, Exposed, leaning"

  miss(tab, piece)
  miss(tab, piece, button: "Another round")
  expect tab.is_visible("Practice · Exposed stroke") and not tab.is_visible("Practise this circle")
  tab.click("Settings")
  tab.click("Buried")
  miss(tab, piece)
  expect tab.is_visible("Practice · Buried stroke")
  tab.click("Settings")
  tab.click("Back to the night")
  expect (tab.stored(:session, "night"), tab.stored(:local, "evidence")) == kept
  expect tab.is_visible("Round 5 of 11 · Exposed or buried?")
    and tab.is_visible("1 caught · 1 named")

  miss(tab, piece)
  expect tab.is_visible("Round 5 · Buried stroke") and rounds_recorded(tab) == 5
  expect saved_totals(tab) == Totals {
    exposed: Tally { caught: 1 },
    buried: Tally { missed: 1 },
    pairs: Pairs { only_buried: 1 },
  }
}

test "a round that's replayed from the findings can be practised too" {
  tab = open_after(11)
  for control in ["Carry on", "Replay round 3", "Practise this circle"] { tab.click(control) }
  expect shown_settings(tab) == "Bass Conga Bell, 290 ms a beat, or 207 beats a minute, Buried"
  expect tab.is_visible("Practice · 126 beats, with an opening of 28")
}

test "a round without its opening goes from four clicks to beat 21, and is judged as any other" {
  set_time_limit(3m)
  tab = open_room()
  for control in ["Skip the opening", "Exposed"] { tab.click(control) }
  tab.type("Pace", "300")
  start_until(
    tab,
    Piece { ..trio, beat_ms: 300, first_beat: 21 },
    Stroke { drum: :block, beat: 65 },
  )
  expect clicked(300) == [17, 18, 19, 20]
  expect trio.circle.map(drum => heard(drum, 300)[0]) == [22, 21, 25]
  for drum in trio.circle { expect heard(drum, 300).last() == 90 }

  after_ms = each(15_200, 15_201)
  listen_until(21 * 300 + after_ms)
  for key in ["space", "5"] { tab.press(key) }
  expect tab.is_visible("The block skipped beat 65")
  tab.click("Settings")
  expect shown_record(tab, :exposed)[2]
    == if after_ms == 15_200 { "Block 1 1 1" } else { "Block 1 0 1" }
  expect rounds_recorded(tab) == 1
}

test "a night's round keeps its opening, and practising its circle leaves the switch on" {
  set_time_limit(2m)
  tab = open_room(played: 3)
  for control in ["Skip the opening", "Back to the night"] { tab.click(control) }
  piece = levels[3].piece
  hole = start_drums(tab, piece)
  expect clicked(280) == [-3, -2, -1, 0] and heard(:bass, 280)[0] == 2
  expect tab.is_visible("Learn the weave") and tab.count(css(".dusk")) == 0
  listen_until(piece.time_of(hole.beat) + 300)
  for key in ["space", "2"] { tab.press(key) }
  tab.click("Practise this circle")
  expect tab.is_checked("Skip the opening") and tab.is_visible("Practice · beats 21 to 90")
}
