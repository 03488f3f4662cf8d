// What the page tests share. They learn what happened as a listener does, from the speaker.
import json
import random
import test_tabs { BrowserTab, css, open_tab, wait }
import ./rules/cues { Cue, Sound }
import ./rules/drums { Drum, Stroke }
import ./rules/experiment { Totals, totals_of }
import ./rules/night { Night, levels }
import ./rules/outcome { Outcome }
import ./rules/record { Record }
import ./rules/round { Kind, choices }
import ./rules/weave { Piece }
import ./sound/speaker { Speaker }

// A real speaker takes a moment to start, in which its clock is short of the first cue.
pub data FakeSpeaker { origin_ms: Int = 0, lead_ms: Int = 0 }

pub FakeSpeaker is Speaker {
  fn play(edit self, _cues: [Cue], from_ms: Int) -> Bool {
    @origin_ms = Clock.now().ms() + @lead_ms - from_ms
    true
  }

  fn stop(self) {}
  fn position_ms(self) -> Int { Clock.now().ms() - @origin_ms }
  fn mute(self, _sounds: [Sound]) {}
}

// The beats on which a drum sounds, in what the speaker was last given.
pub fn heard(drum: Drum, beat_ms: Int) -> List<Int> {
  played = Speaker.play.calls.last() else return []
  times = played.args.cues.filter(cue => cue.sound == :stroke(drum)).map(cue => cue.ms)
  expect times.all(ms => ms % beat_ms == 0)
  times.map(ms => ms / beat_ms)
}

// The beats that are counted in, in what the speaker was last given. It has to start on the first.
pub fn clicked(beat_ms: Int) -> List<Int> {
  played = Speaker.play.calls.last() else return []
  times = played.args.cues.filter(cue => cue.sound == :count_in).map(cue => cue.ms)
  expect times.all(ms => ms % beat_ms == 0)
  if times.first() is some(ms) { expect played.args.from_ms == ms }
  times.map(ms => ms / beat_ms)
}

pub fn open_page() -> BrowserTab {
  tab = open_tab("/")
  tab.set_frame_rate(10)
  tab
}

// A night of this many rounds, in which every hole was missed.
pub fn night_of(rounds: Int, seed: Int = 1) -> Night {
  var rng = random.new(seed), played = Night {}
  for _ in 0..rounds {
    round = played.deal(edit rng) else panic("the night is over")
    played.outcomes.push(Outcome { round, tap_ms: none, named: none, answered_ms: 60_000 })
  }

  played
}

// The beats on which the rules let this drum leave a hole of this kind.
pub fn beats_for(piece: Piece, drum: Drum, kind: Kind) -> List<Int> {
  choices(piece, drum, kind).map(round => round.hole.beat)
}

pub fn open_after(rounds: Int) -> BrowserTab { open_with(night_of(rounds)) }

pub fn open_with(played: Night) -> BrowserTab {
  tab = open_page()
  tab.store(:session, "night", json.encode(played))
  tab.reload()
  tab.set_frame_rate(10)
  tab
}

// Goes to the practice room, with this many of the night's rounds played.
pub fn open_room(played: Int = 0) -> BrowserTab {
  tab = open_after(played)
  tab.set_frame_rate(1)
  tab.click("Practise")
  tab
}

// Shows the findings of a player's first night, with this text saved as their record.
pub fn open_findings(night: Night, record: Str? = none) -> BrowserTab {
  tab = open_with(night)
  tab.store(:local, "evidence", json.encode(totals_of(night)))
  tab.store(:local, "record", record)
  tab.click("Carry on")
  tab
}

pub fn saved_night(tab: BrowserTab) -> Night {
  json.decode<Night>(tab.stored(:session, "night") else panic("no night was saved"))
}

pub fn saved_totals(tab: BrowserTab) -> Totals {
  json.decode<Totals>(tab.stored(:local, "evidence") else panic("no totals were saved"))
}

pub fn saved_record(tab: BrowserTab) -> Record {
  json.decode<Record>(tab.stored(:local, "record") else return Record {})
}

// Each drum's rounds, catches and names, as the page shows them for this kind of hole.
pub fn shown_record(tab: BrowserTab, kind: Kind) -> List<Text> {
  tab.texts(css("[aria-label='{kind.title} holes'] tbody tr"))
}

pub const first_shown = "Bass Conga Block, 320 ms a beat, or 188 beats a minute, Either"

// The practice room's settings, as its controls show them.
pub fn shown_settings(tab: BrowserTab) -> Text {
  seated = Drum.all.map(drum => drum.title).filter(title => tab.is_checked("Seat {title}"))
  kinds = ["Exposed", "Buried", "Either"].filter(title => tab.is_checked(title))
  pace = tab.texts(css(".pace"))[0]
  expect pace.starts_with("{tab.value("Pace")} ms")
  leaning = if tab.is_checked("Lean on my weak drums") { ", leaning" } else { "" }
  skipping = if tab.is_checked("Skip the opening") { ", skipping" } else { "" }
  "{seated.join(" ")}, {pace}, {kinds.join(" ")}{leaning}{skipping}"
}

// Checks that each target is between the top and the foot of a window that's this high, and that
// the page is no wider than the window.
pub fn expect_in_view(tab: BrowserTab, targets: [Text], height: Int) {
  expect not tab.overflows_horizontally(css("html"))
  for target in targets {
    box = tab.bounding_box(target)
    expect box.height > 0.0 and box.y >= 0.0 and box.y + box.height <= F64(height)
  }
}

// The fake's clock only catches up at the end of a wait. So the last frame gets a wait of its
// own, which leaves the page a tenth of a second behind the speaker.
pub fn listen(time: Duration) {
  if time > 100ms { wait(time - 100ms) }
  wait(min(time, 100ms))
}

pub fn silenced() -> List<Sound> { Speaker.mute.calls.last()?.args.sounds else [] }

// The beats on which the chart shows a stroke of this drum.
pub fn charted(tab: BrowserTab, drum: Drum) -> List<Int> {
  tab.texts(css(".drum-{drum.name} .stroke")).filter_map(text => text.to_int())
}

pub fn listen_until(ms: Int) { listen(Duration.from_ms(ms - Speaker.position_ms())) }

// Starts a round and finds its hole by ear, checking the spec's rules on what's played.
pub fn start_drums(tab: BrowserTab, piece: Piece, button: Str = "Start the drums") -> Stroke {
  tab.click(button)
  var missing = List<Stroke>()
  for drum in Drum.all {
    beats = heard(drum, piece.beat_ms)
    strokes = if piece.circle.has(drum) { piece.beats / drum.count } else { 0 }
    due = List
      .filled_by(strokes, n => (n + 1) * drum.count)
      .filter(beat => beat >= piece.first_beat)
    expect beats == due.filter(beat => beats.has(beat))
    for beat in due.filter(beat => not beats.has(beat)) {
      expect beats.count(earlier => earlier < beat) >= 4
      missing.push(Stroke { drum, beat })
    }
  }

  expect missing.size == 1
  missing[0]
}

// Plays a round, catches its hole and names the drum, which leads to its replay.
pub fn win_round(tab: BrowserTab, piece: Piece) {
  hole = start_drums(tab, piece)
  listen_until(piece.time_of(hole.beat) + 300)
  for key in ["space", "{hole.drum.count % 10}"] { tab.press(key) }
}

// Throws rounds away until one has this hole.
pub fn start_until(tab: BrowserTab, piece: Piece, hole: Stroke) {
  while start_drums(tab, piece) != hole { tab.press("escape") }
}

// Starts a night afresh, from any screen that isn't waiting for an answer.
pub fn start_first_round(tab: BrowserTab) -> Stroke {
  tab.click(css("h1 button"))
  way: List<Text> = if tab.is_visible("Play") { ["Play"] } else { ["Start over", "Drop my night"] }
  for control in way { tab.click(control) }
  start_drums(tab, levels[0].piece)
}

pub type Interruption = escape | title | hiding

pub fn interrupt(tab: BrowserTab, interruption: Interruption) {
  match interruption {
    :escape => tab.press("escape")
    :title => tab.click(css("h1 button"))
    :hiding => {
      tab.hide()
      tab.show()
    }
  }
}

// The kind of a hole, as a listener would tell it.
pub fn kind_of(hole: Stroke, piece: Piece) -> Kind {
  if piece.circle.count(drum => hole.beat % drum.count == 0) == 1 { :exposed } else { :buried }
}
