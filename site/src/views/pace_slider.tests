// These work the pace with a real pointer, since the browser moves a slider by itself.
import random
import test_tabs { BoundingBox, BrowserTab, css, wait }
import ../helpers {
  FakeSpeaker, first_shown, listen_until, open_after, open_page, shown_settings, win_round,
}
import ../rules/night { levels }
import ../rules/weave { Piece }
import ../sound/speaker { Speaker }

with test_tabs, Speaker = FakeSpeaker {}

type Pointer = mouse | finger

fn middle(box: BoundingBox) -> (F64, F64) { (box.x + box.width / 2.0, box.y + box.height / 2.0) }

// Presses a point of the window twice, whatever the first press puts there.
fn press_twice(tab: BrowserTab, pointer: Pointer, button: Str, point: (F64, F64)) {
  (x, y) = point
  wait(1s)
  if pointer == :mouse {
    box = tab.bounding_box(button)
    tab.point_at(button, x - box.x, y - box.y)
    tab.double_click(button)
  } else {
    for _ in 0..2 {
      page = tab.bounding_box(css("html"))
      tab.finger_down(css("html"), x - page.x, y - page.y)
      tab.finger_up()
    }
  }
}

test "a double press into the room leaves the pace alone" {
  set_time_limit(4m)
  (width, height, pointer): (Int, Int, Pointer) =
    each((1280, 800, :mouse), (1920, 1000, :mouse), (768, 1024, :mouse), (768, 1024, :finger))
  tab = open_page()
  tab.resize(width, height)
  tab.set_frame_rate(1)
  tab.click("Play")
  win_round(tab, levels[0].piece)
  press_twice(
    tab,
    pointer,
    "Practise this circle",
    middle(tab.bounding_box("Practise this circle")),
  )
  expect shown_settings(tab) == "Bass Conga, 320 ms a beat, or 188 beats a minute, Exposed"

  tab.type("Pace", "300")
  win_round(tab, Piece { circle: [:bass, :conga], beats: 90, beat_ms: 300 })
  press_twice(tab, pointer, "Settings", middle(tab.bounding_box("Settings")))
  expect shown_settings(tab) == "Bass Conga, 300 ms a beat, or 200 beats a minute, Exposed"

  tab.type("Pace", "340")
  for _ in 0..2 {
    tab.reload()
    press_twice(tab, pointer, "Practise", middle(tab.bounding_box("Practise")))
    expect shown_settings(tab) == "Bass Conga, 340 ms a beat, or 176 beats a minute, Exposed"
  }
}

test "a double click that begins on the slider sets the pace, and so do Home and End" {
  set_time_limit(2m)
  tab = open_page()
  tab.resize(1280, 800)
  tab.click("Practise")
  press_twice(tab, :mouse, "Pace", middle(tab.bounding_box("Pace")))
  expect tab.texts(css(".pace")) == ["280 ms a beat, or 214 beats a minute"]
  tab.press("home")
  expect tab.texts(css(".pace")) == ["160 ms a beat, or 375 beats a minute"]
  tab.press("end")
  expect tab.texts(css(".pace")) == ["400 ms a beat, or 150 beats a minute"]
  tab.reload()
  tab.click("Practise")
  expect tab.value("Pace") == "400"
}

// Each way into the room, as the buttons that lead there from the welcome.
const ways: List<List<Text>> = [
  ["Practise"],
  ["Carry on", "Practise"],
  ["Carry on", "Replay round 1", "Practise this circle"],
  ["Practise", "Start the drums", "Stop this round"],
  ["Practise", "Start the drums", "I heard a hole", "Name Bass", "Settings"],
  ["Practise", "Clear the record", "Keep it"],
]

// Goes as far as a way's last button, with the settings as they are at first, and returns it.
fn approach(tab: BrowserTab, way: [Text]) -> Text {
  tab.store(:local, "settings", none)
  tab.reload()
  tab.set_frame_rate(1)
  for control in way[..way.size - 1] {
    if control == "I heard a hole" { listen_until(21 * 320) }
    tab.click(control)
  }

  button = way[way.size - 1]
  tab.hover(button)
  button
}

fn overlap(one: BoundingBox, other: BoundingBox) -> BoundingBox {
  (x, y) = (max(one.x, other.x), max(one.y, other.y))
  BoundingBox {
    x,
    y,
    width: min(one.x + one.width, other.x + other.width) - x,
    height: min(one.y + one.height, other.y + other.height) - y,
  }
}

test "by any way in and in any window, a double press leaves each setting as a single one does" {
  set_time_limit(6m)
  at = each(0..ways.size)
  var rng = random.new(at)
  tab = open_after(11)
  tab.store(:local, "record", `{"scores":[[["bass","exposed"],{"rounds":1}]]}`)
  for (width, height) in [(1280, 800), (768, 1024), (320 + rng.below(1600), 320 + rng.below(800))] {
    tab.resize(width, height)
    button = approach(tab, ways[at])
    box = tab.bounding_box(button)
    tab.click(button)
    once = (shown_settings(tab), tab.stored(:local, "settings"))

    // The second press is aimed at each setting that comes up under the button.
    shared = tab.bounding_boxes(css(".room input")).map(control => overlap(box, control))
    for spot in shared.filter(it => it.width >= 4.0 and it.height >= 4.0) {
      for pointer in Pointer.all {
        press_twice(tab, pointer, approach(tab, ways[at]), middle(spot))
        expect (shown_settings(tab), tab.stored(:local, "settings")) == once
      }
    }
  }
}

fn open_on_phone() -> BrowserTab {
  tab = open_page()
  tab.resize(390, 750)
  tab.click("Practise")
  wait(1s)
  tab
}

// Puts a finger on the slider, this far along it, and moves it. Returns whether the room scrolled.
fn swipe(tab: BrowserTab, x: F64, right: F64, down: F64) -> Bool {
  box = tab.bounding_box("Pace")
  tab.finger_down("Pace", x, box.height / 2.0)
  tab.finger_move("Pace", x + right, box.height / 2.0 + down)
  tab.finger_up()
  tab.bounding_box("Pace").y != box.y
}

test "a swipe up from the slider only scrolls, and a drag or an arrow key sets the pace" {
  set_time_limit(2m)
  tab = open_on_phone()
  expect swipe(tab, 70.0, 0.0, -200.0) and shown_settings(tab) == first_shown
  tab.reload()
  tab.click("Practise")
  expect shown_settings(tab) == first_shown

  // The knob is two thirds of the way along.
  width = tab.bounding_box("Pace").width
  expect not swipe(tab, width * 2.0 / 3.0, width / 3.0, 0.0)
  expect shown_settings(tab).contains("400 ms")
  tab.press_in("Pace", "left")
  tab.reload()
  tab.click("Practise")
  expect shown_settings(tab).contains("390 ms")
}

test "no touch that the browser takes over changes the pace, wherever it starts and goes" {
  set_time_limit(3m)
  tab = open_on_phone()
  var rng = random.new(1)
  for _ in 0..20 {
    x = 2.0 + rng.float() * (tab.bounding_box("Pace").width - 4.0)
    if rng.chance(0.25) {
      tab.finger_down("Pace", x, 12.0)
      if rng.chance(0.5) { tab.finger_move("Pace", 340.0 - x, 12.0) }
      tab.cancel_touch()
    } else {
      // It slants by up to 42 degrees, and goes whichever way the room can scroll.
      far = 40.0 + 100.0 * rng.float()
      down = if tab.bounding_box(css("h1")).y < 0.0 { far } else { -far }
      expect swipe(tab, x, far * (1.8 * rng.float() - 0.9), down)
    }

    expect shown_settings(tab) == first_shown and tab.stored(:local, "settings") is none
  }
}

test "a click, a touch or a drag sets the pace, which is shown on the way" {
  set_time_limit(2m)
  tab = open_on_phone()
  pointer = each(Pointer.all)
  width = tab.bounding_box("Pace").width

  // The second of these presses follows at once, and in the same place as the first.
  for (from, to, pace) in [(0.5, 0.5, 280), (0.5, 0.0, 160), (0.99, 0.99, 400)] {
    if pointer == :mouse {
      tab.point_at("Pace", from * width, 12.0)
      tab.pointer_down()
      tab.point_at("Pace", to * width, 12.0)
    } else {
      tab.finger_down("Pace", from * width, 12.0)
      tab.finger_move("Pace", to * width, 12.0)
    }

    expect shown_settings(tab).contains("{pace} ms")
    if pointer == :mouse { tab.pointer_up() } else { tab.finger_up() }
    expect shown_settings(tab).contains("{pace} ms")
    expect (tab.stored(:local, "settings") else "").contains(`"beat_ms":` + "{pace}")
  }
}
