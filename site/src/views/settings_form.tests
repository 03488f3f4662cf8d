import test_tabs { BrowserTab, css, open_blank_tab }
import ../helpers {
  FakeSpeaker, expect_in_view, first_shown, heard, kind_of, listen_until, open_page, open_room,
  shown_record, shown_settings, start_drums,
}
import ../rules/weave { Piece }
import ../sound/speaker { Speaker }

with test_tabs, Speaker = FakeSpeaker {}

test "the settings start as a trio, and can't go down to one drum" {
  tab = open_room()
  expect shown_settings(tab) == first_shown and tab.is_enabled("Seat Bass")
  tab.click("Seat Block")
  expect tab.is_visible("Practice · 90 beats, with an opening of 12")
  expect Drum.all.map(drum => tab.is_disabled("Seat {drum.title}"))
    == [true, true, false, false, false]
  _ = start_drums(tab, Piece { circle: [:bass, :conga], beats: 90, beat_ms: 320 })
}

test "the settings are remembered, and a round is dealt from them in order of count" {
  tab = open_room()
  for drum in ["Cymbal", "Bell", "Bass", "Conga", "Block"] { tab.click("Seat {drum}") }
  tab.type("Pace", "160")
  tab.click("Buried")
  tab.press_in("Lean on my weak drums", "enter")
  tab.reload()
  tab.click("Practise")
  expect shown_settings(tab) == "Bell Cymbal, 160 ms a beat, or 375 beats a minute, Buried, leaning"
  expect tab.texts(css(".drummer .name")) == ["7 Bell", "11 Cymbal"]
  for _ in 0..4 {
    expect start_drums(tab, Piece { circle: [:bell, :cymbal], beats: 198, beat_ms: 160 }).beat is 77
      | 154
    tab.press("escape")
  }
}

test "the opening is played until its switch is turned on, and that's remembered" {
  tab = open_room()
  trio = Piece { circle: [:bass, :conga, :block], beats: 90, beat_ms: 320 }
  expect not tab.is_checked("Skip the opening")
  _ = start_drums(tab, trio)
  tab.press("escape")
  tab.click("Skip the opening")
  tab.reload()
  tab.click("Practise")
  expect shown_settings(tab) == "{first_shown}, skipping"
  expect tab.texts(css(".eyebrow")) == ["Practice · beats 21 to 90"]
  _ = start_drums(tab, Piece { ..trio, first_beat: 21 })
  tab.press("escape")
  tab.press_in("Skip the opening", "enter")
  expect tab.texts(css(".eyebrow")) == ["Practice · 90 beats, with an opening of 20"]
  _ = start_drums(tab, trio)
}

test "settings that were saved before the opening could be skipped are kept, and fit a phone" {
  set_time_limit(2m)
  tab = open_blank_tab()
  if each(false, true) { tab.add_touch_screen() }
  tab.resize(390, 750)
  tab.visit("/")
  earlier = `{"circle":["bell","cymbal"],"beat_ms":160,"hole":"buried","is_leaning":true}`
  tab.store(:local, "settings", earlier)
  tab.reload()
  tab.click("Practise")
  expect shown_settings(tab) == "Bell Cymbal, 160 ms a beat, or 375 beats a minute, Buried, leaning"

  // The title is only in view while the page is unscrolled.
  parts: List<Text> = [css("h1"), "Lean on my weak drums", "Skip the opening", "Start the drums"]
  expect_in_view(tab, parts, 750)

  // The notice of a stopped round makes the room longer.
  for control in ["Skip the opening", "Start the drums", "Stop this round"] { tab.click(control) }
  expect tab.has_text(css(".panel"), "That round was stopped")
  expect_in_view(tab, parts, 750)
}

test "every drum can be tried by its button or its key, in the circle or out of it" {
  tab = open_room()
  for drum in Drum.all {
    tab.click("Hear {drum.title}")
    expect Drum.all.flat_map(it => heard(it, 320)) == [drum.count]
  }

  for control in ["Pace", "Seat Bell", "Either"] {
    for drum in Drum.all {
      tab.press_in(control, "{drum.count % 10}")
      expect Drum.all.flat_map(it => heard(it, 320)) == [drum.count]
    }
  }

  expect shown_settings(tab) == first_shown
}

test "saved settings that make no sense all go back to the first ones" {
  tab = open_page()
  (circle, beat_ms) = each((`"bell"`, "200"), (`"bell","cymbal"`, "5"))
  tab.store(
    :local,
    "settings",
    `{"hole":"buried","is_leaning":true,"circle":[` + circle + `],"beat_ms":` + beat_ms + "}",
  )
  tab.reload()
  tab.click("Practise")
  expect shown_settings(tab) == first_shown
}

test "the switch makes the deal lean on the record, in practice and never in a night" {
  set_time_limit(3m)
  tab = open_room()
  perfect = `"exposed"],{"rounds":1000000,"caught":1000000}]`
  tab.store(:local, "record", `{"scores":[[["bass",` + perfect + `,[["block",` + perfect + "]}")
  tab.click("Exposed")
  trio = Piece { circle: [:bass, :conga, :block], beats: 90, beat_ms: 320 }
  expect skippers(tab, trio).size == 3
  tab.click("Lean on my weak drums")
  expect skippers(tab, trio) == [:conga]
  tab.click("Back to the night")
  expect skippers(tab, Piece { circle: [:bass, :conga], beats: 42, beat_ms: 320 }).size == 2
}

// The drums that skip in some rounds, each of which has an exposed hole and is thrown away.
fn skippers(tab: BrowserTab, piece: Piece) -> List<Drum> {
  var seen = List<Drum>()
  for _ in 0..12 {
    hole = start_drums(tab, piece)
    expect kind_of(hole, piece) == :exposed
    if not seen.has(hole.drum) { seen.push(hole.drum) }
    tab.press("escape")
  }

  seen
}

test "a round keeps its piece and its kind when another tab changes the settings" {
  set_time_limit(2m)
  (one, other) = (open_room(), open_room())
  one.click("Exposed")
  trio = Piece { circle: [:bass, :conga, :block], beats: 90, beat_ms: 320 }
  hole = start_drums(one, trio)
  screen = one.screen()
  for control in ["Seat Cymbal", "Seat {hole.drum.title}", "Buried", "Skip the opening"] {
    other.click(control)
  }

  other.type("Pace", "400")
  expect one.screen() == screen

  listen_until(trio.time_of(hole.beat) + 100)
  one.press("space")
  one.press("{hole.drum.count}")
  expect shown_record(other, :exposed)[Int(hole.drum)] == "{hole.drum.title} 1 1 1"
}

test "practice goes on when nothing can be saved" {
  set_time_limit(2m)
  tab = open_room()
  tab.set_storage_full(true)
  for control in ["Seat Block", "Exposed"] { tab.click(control) }
  duo = Piece { circle: [:bass, :conga], beats: 90, beat_ms: 320 }
  hole = start_drums(tab, duo)
  listen_until(duo.time_of(hole.beat) + 100)
  for key in ["space", "{hole.drum.count}"] { tab.press(key) }
  tab.click("Settings")
  expect shown_record(tab, :exposed)[Int(hole.drum)] == "{hole.drum.title} 1 1 1"
}
