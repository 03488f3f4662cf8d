// These use the real speaker.
import test_tabs { wait }
import ../helpers { open_after }

with test_tabs

// A page that's unloading stops its drums, and can't reach a fake speaker by then.
test "a reload in the middle of a round drops just that round" {
  tab = open_after(1)
  tab.click("Carry on")
  tab.click("Start the drums")
  wait(1s)
  tab.reload()
  tab.click("Carry on")
  expect tab.is_visible("Round 2 of 11 · Warm-up")
}

test "the page survives being pressed at random" {
  set_time_limit(2m)
  open_after(each(0, 11)).run_random_steps(40)
}
