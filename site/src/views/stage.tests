// These compare the strokes that are seen, on the stage and the chart, with those that are heard.
import json
import random { Rng }
import test_tabs { BrowserTab, css, wait }
import ../helpers {
  FakeSpeaker, charted, heard, listen, listen_until, night_of, open_after, open_findings, open_page,
  open_room, silenced, start_drums, start_until,
}
import ../rules/drums { Stroke }
import ../rules/listening { dusk_ms }
import ../rules/night { levels }
import ../rules/outcome { Outcome }
import ../rules/practice { Settings }
import ../rules/round { choices }
import ../rules/weave { Piece }
import ../sound/speaker { Speaker }

with test_tabs, Speaker = FakeSpeaker {}

// The beats that a drummer was seen to swing for and to ripple for, and whose dots were lit.
data Seen { swung: List<Int> = [], rippled: List<Int> = [], lit: List<Int> = [] }

fn is_raised(tab: BrowserTab, drum: Drum, arm: Str) -> Bool {
  tab.count(css(".drum-{drum.name} .lit > {arm} .skin:not([cy^='-58'])")) > 0
}

fn is_rippling(tab: BrowserTab, drum: Drum) -> Bool {
  tab.count(css(".drum-{drum.name} .ripple:not([opacity='0'])")) > 0
}

// Adds what this frame shows of a drummer. Two hands in the air are a shrug, and not a swing.
fn Seen.look(edit self, tab: BrowserTab, drum: Drum, beat: Int) {
  last = beat.floor_div(drum.count) * drum.count
  if is_raised(tab, drum, ":last-child") != is_raised(tab, drum, ":nth-last-child(2)") {
    note(edit @swung, last + drum.count)
  }

  if is_rippling(tab, drum) { note(edit @rippled, last) }
  for dot in tab.texts(css(".drum-{drum.name} .sounding")) {
    note(edit @lit, dot.to_int() else panic("a dot has its beat's number"))
  }
}

fn note(edit beats: List<Int>, beat: Int) {
  if not beats.has(beat) { beats.push(beat) }
}

// What each drum shows, frame by frame, until a time in the piece.
fn watch(tab: BrowserTab, beat_ms: Int, until_ms: Int) -> List<Seen> {
  tab.set_frame_rate(20)
  var seen = Drum.all.map(_ => Seen {})
  loop {
    // This is the time that the page was last told, and so the one that it has drawn.
    drawn_ms = Speaker.position_ms.calls.last()?.result else panic("nothing has been played")
    for at, drum in Drum.all { seen[at].look(tab, drum, drawn_ms.floor_div(beat_ms)) }
    if Speaker.position_ms() > until_ms { return seen }
    wait(50ms)
  }
}

// Checks that a drum that has just been tried is heard once, and that nobody else is seen to play.
fn expect_alone(tab: BrowserTab, tried: Drum, beat_ms: Int, shown: Seen) {
  expect Drum.all.flat_map(drum => heard(drum, beat_ms)) == [tried.count]
  expect watch(tab, beat_ms, tried.count * beat_ms + 600)
    == Drum.all.map(drum => if drum == tried { shown } else { Seen {} })
}

test "before round 1, only the bass is seen to strike when it's tried" {
  tab = open_page()
  tab.click("Play")
  match each("button", "key", "drummer") {
    "button" => tab.click("Hear Bass")
    "key" => tab.press("2")
    else => tab.click(css(".drummer.drum-bass"))
  }

  expect_alone(tab, :bass, 320, Seen { rippled: [2] })
}

test "in the room, only the drum that's tried strikes, and nobody does if it isn't seated" {
  tab = open_page()
  tab.click("Practise")
  tab.type("Pace", "160")
  if each(false, true) { tab.click("Skip the opening") }
  tab.click("Hear Block")
  expect_alone(tab, :block, 160, Seen { rippled: [5] })
  tab.click("Hear Cymbal")
  expect_alone(tab, :cymbal, 160, Seen {})
}

// Opens the replay of a round 2 in which the conga skipped beat 33.
fn open_replay() -> BrowserTab {
  var night = night_of(11)
  round = choices(levels[1].piece, :conga, :exposed).first_where(it => it.hole.beat == 33)
    else panic("the conga can skip 33")
  night.outcomes[1] = Outcome { ..night.outcomes[1], round }
  tab = open_findings(night)
  tab.click("Replay round 2")
  tab
}

test "a replay of beats 25 to 39 shows just their strokes, even those of a muted drum" {
  set_time_limit(3m)
  tab = open_replay()
  tab.click("Mute Bass")
  (button, conga): (Str, List<Int>) =
    each(("Mended", [27, 30, 33, 36, 39]), ("The hole", [27, 30, 36, 39]))
  tab.click(button)
  expect silenced().has(:stroke(:bass))
  bass: List<Int> = [26, 28, 30, 32, 34, 36, 38]
  expect watch(tab, 320, 41 * 320) == [
    Seen { swung: bass, rippled: bass, lit: bass },
    Seen { swung: conga, rippled: conga, lit: conga },
    Seen { swung: [30, 35], rippled: [25, 30, 35], lit: [25, 30, 35] },
    Seen {},
    Seen {},
  ]
}

test "in a replay, only the drummer who is pressed strikes" {
  set_time_limit(2m)
  tab = open_replay()
  tab.click(css(".drummer.drum-block"))
  expect_alone(tab, :block, 320, Seen { rippled: [5], lit: [5] })
}

// The dashed rings and the bubbles, and the way that each drummer of round 2 is looking.
fn blame(tab: BrowserTab) -> (List<Text>, List<Text>, List<Text>) {
  looks = levels[1].piece.circle.map(drum => {
    // A right eye that looks straight ahead is at 9.
    x = tab.attribute(css(".drum-{drum.name} .eyes circle:last-child"), "cx")?.to_int()
      else panic("the drummer has no eye")
    Text(if x < 9 { "left" } else if x > 9 { "right" } else { "ahead" })
  })

  expect tab.count(css(".hole, .bubble")) == tab.count(css(".drum-conga :is(.hole, .bubble)"))
  (tab.texts(css(".hole")), tab.texts(css(".bubble")), looks)
}

const conga_blamed: (List<Text>, List<Text>, List<Text>) =
  (["33"], ["Oops."], ["right", "ahead", "left"])

test "nobody is blamed while the mended hole plays, and Escape brings the blame back" {
  set_time_limit(2m)
  tab = open_replay()
  expect blame(tab) == conga_blamed
  tab.click("Mended")
  listen(1s)
  expect blame(tab) == ([], [], ["ahead", "ahead", "ahead"]) and tab.count(css(".playhead")) == 1
  tab.press("escape")
  expect blame(tab) == conga_blamed and tab.count(css(".playhead")) == 0
  expect tab.texts(css(".panel h2")) == ["The conga skipped beat 33"]
}

test "a drummer who is pressed while the mended hole plays is heard alone, with the blame back" {
  set_time_limit(2m)
  tab = open_replay()
  tab.click("Mended")
  listen(1s)
  tab.click(css(".drummer.drum-conga"))
  expect blame(tab) == conga_blamed and tab.texts(css(".sounding")) == ["3"]
  expect_alone(tab, :conga, 320, Seen { rippled: [3], lit: [3] })
}

test "a tried drum has a playhead and a lit dot on the welcome, and neither before a round" {
  set_time_limit(2m)
  tab = open_page()
  tab.click(css(".drummer.drum-block"))
  expect tab.count(css(".playhead")) == 1
  expect_alone(tab, :block, 240, Seen { rippled: [5], lit: [5] })

  for control in ["Play", "Hear Bass"] { tab.click(control) }
  expect is_rippling(tab, :bass) and tab.count(css(".playhead")) == 0
  expect_alone(tab, :bass, 320, Seen { rippled: [2] })

  tab.click("Start the drums")
  listen_until(4 * 320 + 200)
  expect tab.count(css(".playhead")) == 1 and tab.texts(css(".sounding")) == ["4"]
  expect tab.count(css(".drum-bass .sounding")) == 1
}

test "at the fastest pace, nobody swings for a hole that comes just after dusk" {
  set_time_limit(2m)
  tab = open_page()
  tab.set_frame_rate(1)
  for control in ["Practise", "Seat Block", "Exposed"] { tab.click(control) }
  tab.type("Pace", "160")
  duo = Piece { circle: [:bass, :conga], beats: 90, beat_ms: 160 }
  start_until(tab, duo, Stroke { drum: :conga, beat: 15 })
  listen_until(9 * 160)
  expect watch(tab, 160, 17 * 160).map(seen => seen.swung) == [[10, 12, 14], [12], [], [], []]
}

test "without an opening, a drum that's tried is seen to strike, and none is in the clicks" {
  set_time_limit(2m)
  (tab, trio) = (open_room(), Piece { circle: [:bass, :conga, :block], beats: 90, beat_ms: 320 })
  tab.set_frame_rate(10)
  for control in ["Skip the opening", "Hear Block"] { tab.click(control) }
  listen(200ms)
  expect heard(:block, 320) == [5] and is_rippling(tab, :block)

  _ = start_drums(tab, Piece { ..trio, first_beat: 21 })
  listen_until(trio.time_of(21))
  for key in ["space", "2"] { tab.press(key) }
  tab.click(css(".drummer.drum-block"))
  listen(200ms)
  expect heard(:block, 320) == [5] and is_rippling(tab, :block)
  expect charted(tab, :block)[0] == 25

  // The bass and the block would have struck beat 20.
  tab.click("From the top")
  listen_until(trio.time_of(20) + 200)
  expect not trio.circle.any(drum => is_rippling(tab, drum)) and tab.count(css(".counted")) == 0
  listen_until(trio.time_of(21) + 200)
  expect trio.circle.filter(drum => is_rippling(tab, drum)) == [:conga]
  expect trio.circle.map(drum => tab.count(css(".drum-{drum.name} .counted"))) == [1, 3, 1]
}

type Screen = welcome | ready | room | round | replay | findings

fn draw_settings(edit rng: Rng) -> Settings {
  var circle = List<Drum>()
  while circle.size < 2 { circle = Drum.all.filter(_ => rng.chance(0.6)) }
  Settings {
    circle,
    beat_ms: 160 + 10 * rng.below(25),
    kind_choice: :either,
    is_leaning: false,
    skips_opening: rng.chance(0.5),
  }
}

// Opens a screen, and returns its piece and each control on it that makes a sound.
fn open_screen(screen: Screen, edit rng: Rng) -> (BrowserTab, Piece, List<Text>) {
  played = if screen == :findings { 11 } else { rng.below(11) }
  (tab, settings) = (open_after(played), draw_settings(edit rng))
  tab.set_frame_rate(1)
  tab.store(:local, "settings", json.encode(settings))
  piece = match screen {
    :welcome => Piece { circle: Drum.all, beats: 210, beat_ms: 240 }
    :ready | :findings => levels[min(played, 10)].piece
    :room | :round | :replay => settings.piece()
  }

  if screen is :ready | :findings { tab.click(css("button.primary")) }
  if screen is :room | :round | :replay { tab.click("Practise") }
  if screen == :replay {
    tab.click("Start the drums")
    listen_until(dusk_ms(piece))
    tab.press("space")
    tab.click("I can't tell who")
  }

  drum = piece.circle[rng.below(piece.circle.size)]
  drummer = css(".drummer.drum-{drum.name}")
  controls: List<Text> = match screen {
    :welcome => [drummer, "Hear the circle"]
    :ready => [drummer, "Hear {drum.title}"]
    :room => [drummer, "Hear {Drum.all[rng.below(5)].title}"]
    :round => ["Start the drums"]
    :replay => ["The hole", drummer, "Mended", "From the top"]
    :findings => [drummer]
  }

  (tab, piece, controls)
}

test "on every screen, whatever is played, a stroke is only seen if it's heard"
    with Speaker = FakeSpeaker { lead_ms: 250 } {
  set_time_limit(5m)
  screen = each(Screen.all)
  var rng = random.new(10 * Int(screen) + each(0..2))
  (tab, piece, controls) = open_screen(screen, edit rng)
  for control in controls {
    tab.click(control)
    parts = Drum.all.map(drum => heard(drum, piece.beat_ms))
    last = parts.flat_map(part => part).max() else panic("nothing was struck")

    // A long passage is watched as it starts and as it ends, and a round as the fire goes down.
    end_ms = if screen == :round { dusk_ms(piece) } else { piece.time_of(last) }
    at_start = watch(tab, piece.beat_ms, Speaker.position_ms() + 500)
    tab.set_frame_rate(1)
    if Speaker.position_ms() < end_ms - 300 { listen_until(end_ms - 300) }
    at_end = watch(tab, piece.beat_ms, end_ms + 700)
    for at, drum in Drum.all {
      shown = [at_start[at], at_end[at]].flat_map(seen => seen.swung + seen.rippled + seen.lit)
      expect shown.filter(beat => not parts[at].has(beat)) == []
      if screen != :round and piece.circle.has(drum) and parts[at].has(last) {
        expect shown.has(last)
      }
    }
  }
}
