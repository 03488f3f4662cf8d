import json
import test_tabs { css }
import ./helpers {
  FakeSpeaker, listen_until, open_after, open_page, open_with, saved_night, saved_totals,
  start_drums, win_round,
}
import ./rules/night { levels }
import ./sound/speaker { Speaker }

with test_tabs, Speaker = FakeSpeaker {}

test "a reload keeps the rounds that were answered" {
  tab = open_page()
  tab.click("Play")
  win_round(tab, levels[0].piece)
  tab.reload()
  tab.click("Carry on")
  expect tab.is_visible("Round 2 of 11 · Warm-up") and tab.is_visible("1 caught · 1 named")
}

test "the title leads back to the first screen, where a night can be started over" {
  tab = open_after(5)
  tab.click("Carry on")
  tab.click(css("h1 button"))
  for control in ["Start over", "Drop my night"] { tab.click(control) }
  expect tab.is_visible("Round 1 of 11 · Warm-up")
}

test "the totals of earlier nights are added to, and shown beside tonight's" {
  tab = open_after(10)
  earlier = `{"exposed":{"caught":9,"missed":4},"buried":{"caught":2,"missed":10}}`
  tab.store(:local, "evidence", earlier)
  tab.click("Carry on")
  win_round(tab, levels[10].piece)
  was_exposed = tab.is_visible("Round 11 · Exposed stroke")
  tab.click("See the findings")
  expected: List<Text> = if was_exposed {
    ["3 of 4 missed", "4 of 4 missed", "4 of 14 missed", "10 of 12 missed"]
  } else {
    ["4 of 4 missed", "3 of 4 missed", "4 of 13 missed", "10 of 13 missed"]
  }

  expect tab.texts(css(".tally")) == expected
}

test "two tabs that play at once keep their own nights, and both add to the totals" {
  set_time_limit(2m)
  (one, other) = (open_after(3), open_after(4))
  trio = levels[3].piece
  for tab in [one, other] {
    tab.click("Carry on")
    _ = start_drums(tab, trio)
  }

  listen_until(trio.end_ms() + 1000)
  for tab in [one, other] { tab.click("I can't tell who") }
  expect one.count(css(".played")) == 4 and other.count(css(".played")) == 5
  kept = saved_totals(one)
  expect kept.exposed.missed + kept.buried.missed == 2
}

test "a pair counts once, though its tab is reloaded or duplicated between its rounds" {
  set_time_limit(2m)
  one = open_after(3)
  one.click("Carry on")
  win_round(one, levels[3].piece)
  other = open_with(saved_night(one))
  one.reload()
  trio = levels[4].piece
  for tab in [one, other] {
    tab.set_frame_rate(1)
    tab.click("Carry on")
    _ = start_drums(tab, trio)
  }

  listen_until(trio.end_ms() + 1000)
  for tab in [one, other] {
    tab.click("I can't tell who")
    kept = saved_totals(tab)
    expect kept.pairs.total() == 1 and kept.pairs.alike == 0
  }
}

test "a saved night that breaks the rules is ignored" {
  tab = open_after(1)
  text = tab.stored(:session, "night") else panic("nothing was saved")
  tab.store(:session, "night", text.replace(`"beat":`, `"beat":-`))
  tab.reload()
  expect tab.is_visible("Play")
}

test "a saved night with an impossible tap or pace is ignored" {
  tab = open_after(11)
  var edited = saved_night(tab)
  edited.outcomes[0].tap_ms = 5000
  (right, wrong) = each(
    (`"tap_ms":5000`, `"tap_ms":-9223372036854775808`),
    (`"beat_ms":320`, `"beat_ms":9223372036854775807`),
  )
  tab.store(:session, "night", json.encode(edited).replace(right, wrong))
  tab.reload()
  tab.click(css("button.primary"))
  expect tab.is_visible("Round 1 of 11 · Warm-up")
}

test "a night is dropped if it has played a piece at another length" {
  played = each(3, 4)
  tab = open_after(played)
  text = tab.stored(:session, "night") else panic("nothing was saved")
  tab.store(:session, "night", text.replace(`"beats":90`, `"beats":89`))
  tab.reload()
  tab.click(css("button.primary"))
  expect tab.has_text(css(".eyebrow"), if played == 3 { "Round 4 of" } else { "Round 1 of" })
}

test "the night goes on when nothing can be saved" {
  tab = open_page()
  tab.set_storage_full(true)
  tab.click("Play")
  win_round(tab, levels[0].piece)
  tab.click("Next round")
  expect tab.is_visible("Round 2 of 11 · Warm-up")
}
