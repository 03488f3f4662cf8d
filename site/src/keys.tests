import test_tabs { BrowserTab, css }
import ./helpers {
  FakeSpeaker, heard, listen, listen_until, open_page, silenced, start_drums, start_first_round,
}
import ./rules/night { levels }
import ./sound/speaker { Speaker }

with test_tabs, Speaker = FakeSpeaker {}

const duo = levels[0].piece

test "a round is won from the keyboard, though Space is held, and pressed again too late" {
  tab = open_page()
  tab.click("Play")
  hole = start_drums(tab, duo)
  listen_until(duo.time_of(hole.beat) + 295)
  tab.key_down("space")
  listen(2s)
  tab.key_repeat("space")
  tab.key_up("space")
  tab.press("{hole.drum.count}")
  tab.press("space")
  expect tab.is_visible("You caught it, in 0.30 s.") and tab.is_visible("1 caught · 1 named")
}

test "a number names nobody before a tap, or from outside the circle, and never answers twice" {
  tab = open_page()
  tab.click("Play")
  _ = start_drums(tab, duo)
  listen(6s)
  tab.press("2")
  tab.press("space")
  tab.press("7")
  expect tab.is_visible("Who skipped?")
  tab.press("2")
  tab.press("3")
  expect tab.count(css(".played")) == 1
}

test "a number tries a drum, Enter starts the round, and Escape stops it" {
  tab = open_page()
  tab.click("Play")
  tab.press("3")
  expect heard(:conga, duo.beat_ms) == [3]
  tab.press("enter")
  expect tab.is_visible("Learn the weave")
  tab.press("escape")
  expect tab.is_focused("Start the drums")
}

test "on the welcome a number plays nothing, and Escape stops the circle" {
  tab = open_page()
  tab.click("Hear the circle")
  listen(1s)
  (plays, stops) = (Speaker.play.calls.size, Speaker.stop.calls.size)
  tab.press("2")
  expect Speaker.play.calls.size == plays and Speaker.stop.calls.size == stops
  expect tab.is_visible("Stop") and not tab.is_visible("Hear the circle")
  tab.press("escape")
  expect Speaker.stop.calls.size == stops + 1 and tab.is_visible("Hear the circle")
}

test "Space on a drum's button names it, and leaves the tap where it was" {
  tab = open_page()
  tab.click("Play")
  hole = start_drums(tab, duo)
  listen_until(duo.time_of(hole.beat) + 295)
  tab.press("enter")
  listen(3s)
  tab.press_in("Name Bass", "space")
  expect tab.is_visible("You caught it, in 0.30 s.")
}

test "Space taps, whichever control a pointer has come down on and slid off" {
  set_time_limit(2m)
  tab = open_page()
  tab.click("Play")
  _ = start_drums(tab, duo)

  // The first control is only there until the first tap, and the answers only work after it.
  controls: List<Text> = [
    "Stop this round", "Name Bass", "Name Conga", "I can't tell who", "I heard a hole",
    "Tick every beat", css("h1 button"), css(".drummer.drum-bass"), css("#chart-window"),
  ]
  for at, control in controls {
    tab.hover(control)
    tab.pointer_down()
    tab.hover(css(".prompt"))
    tab.pointer_up()
    listen_until(duo.time_of(15 + 2 * at) + 10)
    tab.press("space")
    expect tab.is_visible("Marked at beat {15 + 2 * at}")
  }
}

test "the tick can be turned on from the keyboard in a round, and then Space still taps" {
  tab = open_page()
  tab.click("Play")
  _ = start_drums(tab, duo)
  tab.press_in("Tick every beat", "enter")
  expect tab.is_checked("Tick every beat") and silenced().is_empty()
  listen_until(duo.time_of(20) + 10)
  tab.press("space")
  expect tab.is_checked("Tick every beat") and tab.is_visible("Marked at beat 20")
}

// Presses a control in the dark of a new round, and says what came of that.
fn effect_of(tab: BrowserTab, control: Str, by_key: Bool) -> (List<Text>, Bool) {
  _ = start_first_round(tab)
  listen_until(duo.time_of(14) + 10)
  if control != "Stop this round" { tab.press("space") }
  listen_until(duo.time_of(15) + 10)
  was_silenced = silenced()
  if by_key { tab.press_in(control, "enter") } else { tab.click(control) }
  effect = (tab.texts(css(".prompt, .panel button")), silenced() != was_silenced)
  tab.press("2")
  effect
}

test "Enter does what a click does, on each control of a round" {
  set_time_limit(3m)
  tab = open_page()
  tab.set_frame_rate(1)
  controls: List<Text> = [
    "Stop this round", "Name Bass", "I can't tell who", "I heard a hole", "Tick every beat",
    css("h1 button"),
  ]
  for control in controls {
    expect effect_of(tab, control, by_key: true) == effect_of(tab, control, by_key: false)
  }
}
