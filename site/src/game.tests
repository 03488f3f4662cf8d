import test_tabs { css }
import ./helpers {
  FakeSpeaker, Interruption, charted, interrupt, listen, listen_until, open_after, open_page,
  saved_night, saved_totals, silenced, start_drums, start_first_round,
}
import ./rules/experiment { Totals }
import ./rules/night { levels }

with test_tabs, Speaker = FakeSpeaker {}

const duo = levels[0].piece

test "a drummer can be named after a tap, and then the hole is told" {
  tab = open_page()
  tab.click("Play")
  hole = start_drums(tab, duo)
  listen_until(duo.time_of(hole.beat) + 400)
  expect tab.is_disabled("Name Bass")
  tab.click("I heard a hole")
  expect tab.is_visible("Marked at beat {hole.beat + 1}")
  tab.click("Name Bass")
  expect tab.is_visible("The {hole.drum.name} skipped beat {hole.beat}")
}

test "a tap in the opening isn't taken, and nor is a click on a drummer" {
  tab = open_page()
  tab.click("Play")
  _ = start_drums(tab, duo)
  listen_until(duo.time_of(12))
  tab.click("I heard a hole")
  tab.click(css(".drummer.drum-bass"))
  expect tab.is_visible("Wait for the dark") and tab.is_disabled("Name Bass")
  expect charted(tab, :bass) == [2, 4, 6, 8, 10, 12] and charted(tab, :conga) == [3, 6, 9, 12]
}

test "nothing that's pressed short of an answer or an interruption replaces a round's music" {
  set_time_limit(2m)
  tab = open_page()
  _ = start_first_round(tab)
  calls = (Speaker.play.calls.size, Speaker.stop.calls.size)
  for beat in [1, 14] {
    listen_until(duo.time_of(beat))
    tab.click(css(".drummer.drum-bass"))
    tab.click(css("#chart-window"))
    tab.click("Tick every beat")
    for key in ["2", "3", "5", "7", "1", "enter", "space"] { tab.press(key) }
    tab.click("I heard a hole")
  }

  expect tab.is_visible("Marked at beat 14")
  expect (Speaker.play.calls.size, Speaker.stop.calls.size) == calls
}

test "with no tap, the round waits for a guess" {
  tab = open_page()
  tab.click("Play")
  _ = start_drums(tab, duo)
  listen(20s)
  tab.click("I heard a hole")
  expect tab.is_visible("You didn't tap") and tab.is_enabled("Name Conga")
}

test "trying a drum plays one stroke of it alone, even if it had been muted" {
  tab = open_page()
  tab.click("Mute Conga")
  tab.click("Play")
  tab.click("Hear Conga")
  expect helpers.heard(:conga, 320) == [3] and helpers.heard(:bass, 320).is_empty()
  expect silenced() == [:tick]
}

test "a round that's stopped or hidden falls silent, and doesn't count" {
  tab = open_page()
  tab.click("Play")
  _ = start_drums(tab, duo)
  listen(7s)
  stops = Speaker.stop.calls.size
  if each(true, false) {
    tab.click("Stop this round")
  } else {
    tab.hide()
    tab.show()
  }

  expect Speaker.stop.calls.size == stops + 1
  expect tab.is_visible("Round 1 of 11 · Warm-up") and tab.has_text(css(".panel"), "doesn't count")
}

test "hiding the tab after a tap keeps the tap" {
  tab = open_page()
  tab.click("Play")
  _ = start_drums(tab, duo)
  listen_until(duo.time_of(20) + 10)
  tab.click("I heard a hole")
  tab.hide()
  listen(1m)
  tab.show()
  listen(1s)
  expect tab.is_visible("Marked at beat 20") and tab.has_text(css(".prompt"), "have stopped")
}

test "a hole that would have come while the tab was hidden isn't counted as missed" {
  set_time_limit(2m)
  (tab, trio) = (open_after(3), levels[3].piece)
  tab.click("Carry on")
  hole = start_drums(tab, trio)
  listen_until(trio.time_of(hole.beat) - 300)
  tab.press("space")
  tab.hide()
  listen(1m)
  tab.show()
  tab.press("{hole.drum.count}")
  expect saved_totals(tab) == Totals {}
  expect tab.is_visible("You blamed the {hole.drum.name} before anyone had skipped.")
}

test "a hole isn't counted as missed when a false alarm is answered just after it" {
  set_time_limit(2m)
  (tab, trio) = (open_after(3), levels[3].piece)
  tab.set_frame_rate(1)
  tab.click("Carry on")
  hole = start_drums(tab, trio)
  listen_until(trio.time_of(hole.beat) - 320)
  tab.press("space")
  listen_until(trio.time_of(hole.beat) + 1)
  tab.press("{hole.drum.count}")
  expect saved_totals(tab) == Totals {}
  expect tab.is_visible("0 caught · 1 named")
}

test "a hole that was caught isn't lost by pressing Escape or the title" {
  set_time_limit(2m)
  tab = open_page()
  tab.click("Play")
  hole = start_drums(tab, duo)
  listen_until(duo.time_of(hole.beat) + 295)
  tab.press("space")
  if each(true, false) { tab.press("escape") } else { tab.click(css("h1 button")) }
  listen(3s)
  tab.press("{hole.drum.count}")
  expect tab.is_visible("You caught it, in 0.30 s.") and tab.is_visible("1 caught · 1 named")
}

test "an interruption drops a round exactly when it's still playing and hasn't been tapped" {
  set_time_limit(3m)
  tab = open_page()
  tab.set_frame_rate(1)
  for interruption in Interruption.all {
    for (is_tapped, is_over) in [(false, false), (false, true), (true, false), (true, true)] {
      _ = start_first_round(tab)
      listen_until(duo.time_of(20) + 10)
      if is_tapped { tab.press("space") }
      listen_until(duo.end_ms() + if is_over { 10 } else { -10 })
      interrupt(tab, interruption)
      expect tab.is_visible("Marked at beat 20") == is_tapped
      tab.press("2")
      expect tab.is_visible("Next round") == (is_tapped or is_over)
    }
  }
}

test "an interruption stops the drums, and the round is judged as it stood then" {
  set_time_limit(3m)
  tab = open_page()
  tab.set_frame_rate(1)
  (tap_ms, stop_ms) = (duo.time_of(14), duo.time_of(20))
  for interruption in Interruption.all {
    _ = start_first_round(tab)
    listen_until(tap_ms)
    tab.press("space")
    listen_until(stop_ms)
    stops = Speaker.stop.calls.size
    interrupt(tab, interruption)
    expect Speaker.stop.calls.size == stops + 1

    listen(2s)
    tab.press("space")
    tab.press("2")
    night = saved_night(tab)
    expect night.outcomes[0].tap_ms == tap_ms and night.outcomes[0].answered_ms == stop_ms
  }
}

test "a browser with no sound is told so, and starts no round" {
  tab = open_page()
  tab.click("Play")
  Speaker.play.answer_next(false)
  tab.click("Start the drums")
  expect tab.has_text(css(".alert"), "can't make sound") and tab.is_visible("Start the drums")
}

test "a double click starts the drums, and neither it nor the Space that follows stops them" {
  set_time_limit(2m)
  tab = open_page()
  tab.click("Play")

  // The bottom of this button is where "Stop this round" will appear.
  box = tab.bounding_box("Start the drums")
  tab.point_at("Start the drums", box.width / 2.0, box.height - 2.0)
  tab.double_click("Start the drums")
  expect tab.is_visible("Learn the weave")
  listen_until(duo.time_of(20) + 10)
  tab.press("space")
  expect tab.is_visible("Marked at beat 20")
}

test "every drum is heard in a round, whatever was muted before it" {
  tab = open_page()
  tab.click("Mute Bass")
  tab.click("Play")
  expect tab.is_disabled("Mute Bass")
  _ = start_drums(tab, duo)
  expect silenced() == [:tick] and tab.is_disabled("Mute Bass")
}
