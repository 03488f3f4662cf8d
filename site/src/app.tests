import test_tabs { css }
import ./helpers { FakeSpeaker, charted, heard, listen, open_page, silenced, win_round }
import ./rules/drums { Drum }
import ./rules/night { levels }

with test_tabs, Speaker = FakeSpeaker {}

test "the whole circle plays without a hole, and stops at the end" {
  set_time_limit(2m)
  tab = open_page()
  tab.click("Hear the circle")
  for drum in Drum.all {
    expect heard(drum, 240) == List.filled_by(210 / drum.count, n => (n + 1) * drum.count)
  }

  listen(50s)
  expect tab.is_visible("Stop")
  listen(2s)
  expect tab.is_visible("Hear the circle")
}

test "the beads over each drummer show how far they've counted" {
  tab = open_page()
  tab.click("Hear the circle")
  listen(240ms * (3 + 13) + 150ms)
  expect Drum.all.map(drum => tab.count(css(".drum-{drum.name} .counted"))) == [1, 1, 3, 6, 2]
}

test "the chart shows the strokes that are played, and lights those that are sounding" {
  tab = open_page()
  tab.click("Hear the circle")
  for drum in Drum.all { expect charted(tab, drum) == heard(drum, 240) }
  listen(240ms * (3 + 70) + 200ms)
  expect tab.texts(css(".sounding")) == ["70", "70", "70"]
  expect tab.bounding_box(css(".playhead")).overlaps(tab.bounding_box(css("#chart-window")))
}

test "drums can be muted, and the tick turned on" {
  tab = open_page()
  tab.click("Mute Bell")
  tab.click("Mute Bass")
  expect silenced() == [:stroke(:bell), :stroke(:bass), :tick]
  tab.click("Mute Bell")
  tab.click("Tick every beat")
  expect silenced() == [:stroke(:bass)]
}

test "the tick stays on from screen to screen, apart from the room's switches, until a reload" {
  set_time_limit(2m)
  tab = open_page()
  tab.click("Play")
  win_round(tab, levels[0].piece)
  tab.press_in("Tick every beat", "enter")
  expect tab.is_checked("Tick every beat")
  tab.click("Practise this circle")
  expect tab.is_checked("Tick every beat")
  expect not tab.is_checked("Lean on my weak drums") and not tab.is_checked("Skip the opening")
  tab.click("Back to the night")
  expect tab.is_checked("Tick every beat") and silenced().is_empty()
  tab.reload()
  expect not tab.is_checked("Tick every beat")
}
