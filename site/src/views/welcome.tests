import test_tabs { css }
import ../helpers { FakeSpeaker, open_after, win_round }
import ../rules/night { levels }
import ../sound/speaker { Speaker }

with test_tabs, Speaker = FakeSpeaker {}

test "starting over asks first, and only a yes drops the night" {
  set_time_limit(3m)
  tab = open_after(0)
  tab.set_frame_rate(1)
  for level in levels[..3] {
    tab.click(css("button.primary"))
    win_round(tab, level.piece)
  }

  tab.click(css("h1 button"))
  tab.store(:local, "evidence", `{"exposed":{"caught":9,"missed":4}}`)
  kept = (tab.stored(:local, "evidence"), tab.stored(:local, "record"))
  tab.click("Start over")
  expect tab.has_text(css("dialog"), "Tonight's score, 3 rounds and their replays will be lost")
  tab.press("escape")
  tab.reload()
  tab.click("Carry on")
  expect tab.is_visible("Round 4 of 11 · Exposed or buried?")
    and tab.is_visible("3 caught · 3 named")

  tab.click(css("h1 button"))
  night = tab.stored(:session, "night")
  tab.double_click("Start over")
  expect tab.stored(:session, "night") == night
  tab.click("Keep my night")
  expect tab.stored(:session, "night") == night

  for control in ["Start over", "Drop my night"] { tab.click(control) }
  expect tab.is_visible("Round 1 of 11 · Warm-up") and tab.is_visible("0 caught · 0 named")
  expect (tab.stored(:local, "evidence"), tab.stored(:local, "record")) == kept
}

test "a second press of Enter keeps the night, even one that's over" {
  tab = open_after(each(1, 11))
  night = tab.stored(:session, "night")
  tab.press_in("Start over", "enter")
  expect tab.is_focused("Keep my night")
  tab.press("enter")
  expect tab.stored(:session, "night") == night and tab.is_focused("Start over")
}

test "starting over after one round speaks of one replay" {
  tab = open_after(1)
  tab.click("Start over")
  expect tab.is_visible(
    "Tonight's score, 1 round and its replay will be lost. Your totals and your record are kept."
  )
}
