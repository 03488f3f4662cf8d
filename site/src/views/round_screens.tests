import test_tabs { BrowserTab, css }
import ../helpers {
  FakeSpeaker, clicked, heard, listen, listen_until, open_after, start_drums, start_first_round,
}
import ../rules/drums { Stroke }
import ../rules/listening { dusk_ms }
import ../rules/weave { Piece }
import ../sound/speaker { Speaker }

with test_tabs, Speaker = FakeSpeaker {}

// The page's words, and each part of the drawing that a hole changes once it has been told.
fn picture(tab: BrowserTab, piece: Piece) -> List<Text> {
  var seen: List<Text> = [tab.screen()]
  for part in ["main *", ".counted", ".sounding"] { seen.push("{tab.count(css(part))}") }
  for drum in piece.circle {
    for (part, name) in [
      (".ripple", "opacity"),
      (".mouth", "d"),
      (".lit > :last-child .sleeve", "d"),
      (".lit > :nth-last-child(2) .sleeve", "d"),
      (".eyes circle:last-child", "cx"),
    ] {
      seen.push(
        tab.attribute(css(".drummer.drum-{drum.name} {part}"), name) else panic("no {name}")
      )
    }
  }

  seen
}

test "the picture stands still while the hole goes by, and changes with the answer" {
  set_time_limit(2m)
  played = each(0, 2, 10)
  (tab, piece) = (open_after(played), levels[played].piece)
  tab.click(if played == 0 { "Play" } else { "Carry on" })
  hole = start_drums(tab, piece)
  listen_until(dusk_ms(piece) + 150)
  at_dusk = picture(tab, piece)
  listen_until(piece.time_of(hole.beat) - 200)
  for _ in 0..8 {
    listen(100ms)
    expect picture(tab, piece) == at_dusk
  }

  tab.click("I heard a hole")
  expect tab.count(css(".hole, .bubble, .window")) == 0
  tab.click("I can't tell who")
  expect tab.count(css(".hole, .bubble, .window")) == 3
  expect tab.count(css(".drum-{hole.drum.name} .bubble")) == 1
}

test "rounds with different holes look the same, whether the tap was right or wrong" {
  set_time_limit(3m)
  (tab, piece) = (open_after(0), levels[0].piece)
  var holes = List<Stroke>(), films = List<List<Text>>()
  for _ in 0..5 {
    holes.push(start_first_round(tab))
    var film = picture(tab, piece)
    listen_until(piece.time_of(holes[0].beat) + 160)
    tab.click("I heard a hole")
    film += picture(tab, piece)
    listen_until(piece.end_ms() + 1000)
    films.push(film + picture(tab, piece))
    tab.click("I can't tell who")
  }

  expect holes.any(hole => hole.drum != holes[0].drum)
  expect holes.any(hole => hole.beat > holes[0].beat or hole.beat < holes[0].beat - 6)
  for film in films { expect film == films[0] }
}

test "the chart's dark band starts a beat after the opening, wherever the hole is" {
  set_time_limit(2m)
  (tab, piece) = (open_after(0), levels[0].piece)
  tab.click("Play")
  hole = start_drums(tab, piece)
  for ms in [0, piece.time_of(hole.beat) + 150, piece.end_ms() + 1000] {
    listen_until(ms)

    // The opening is 12 beats, and the chart is 43 wide.
    expect tab.attribute(css(".darkness"), "style") == "left: 30.233%;"
  }
}

test "a round of five drums fits a phone, and the pad stays where it is" {
  set_time_limit(2m)
  (tab, piece) = (open_after(10), levels[10].piece)
  tab.resize(340, 700)
  expect not tab.overflows_horizontally(css("html"))
  tab.click("Carry on")
  _ = start_drums(tab, piece)
  pad = tab.bounding_box(css(".pad"))
  listen_until(dusk_ms(piece) + 200)
  tab.tap("I heard a hole")
  expect tab.bounding_box(css(".pad")) == pad
  for button in ["Name Cymbal", "See the findings", "Play another night"] {
    expect not tab.overflows_horizontally(css("html, .panel"))
    tab.click(button)
  }
}

const late_duo = Piece { circle: [:bass, :conga], beats: 90, beat_ms: 320, first_beat: 13 }

fn open_room_for_late_duo() -> BrowserTab {
  tab = open_after(0)
  for control in ["Practise", "Seat Block", "Skip the opening"] { tab.click(control) }
  expect tab.is_visible("Practice · beats 13 to 90")
  tab
}

test "without an opening the fire is down from the first click, and taps wait for the first beat" {
  tab = open_room_for_late_duo()
  _ = start_drums(tab, late_duo)
  expect clicked(320) == [9, 10, 11, 12]
  expect heard(:bass, 320)[0] == 14 and heard(:conga, 320)[0] == 15
  for ms in [9 * 320, 12 * 320, 13 * 320 - 1] {
    listen_until(ms)
    tab.press("space")
    expect tab.count(css(".dusk")) == 1 and tab.texts(css(".prompt h2")) == ["Ears only now"]
    expect tab.texts(css(".pad small")) == ["Wait for the first beat"]
    expect tab.count(css(".armed")) == 0 and tab.is_disabled("Name Bass")
  }

  listen_until(13 * 320)
  tab.press("space")
  expect tab.is_visible("Marked at beat 13") and tab.count(css(".armed")) == 1
}

test "without an opening, the chart before the answer is all dark, and has no strokes" {
  tab = open_after(0)
  tab.click("Practise")
  expect tab.count(css(".stroke")) == 20 and tab.is_visible("A clean opening, and then the dark")
  for control in ["Skip the opening", "Start the drums"] {
    tab.click(control)
    expect tab.count(css(".stroke, .lane path")) == 0 and tab.is_visible("Straight into the dark")

    // The chart runs from beat 20 to beat 91.
    expect tab.attribute(css(".darkness"), "style") == "left: 1.408%;"
  }
}

test "a round that's interrupted in its clicks is thrown away, though it was tapped" {
  tab = open_room_for_late_duo()
  _ = start_drums(tab, late_duo)
  listen_until(12 * 320)
  for key in ["space", "escape"] { tab.press(key) }
  expect tab.has_text(css(".panel"), "That round was stopped")
}
