// Playing and scrolling with fingers, on a phone.
import test_tabs { BrowserTab, css, open_blank_tab, wait }
import ./player { text_of }
import ./reader { read_score }

with test_tabs

// The sound is off, since a browser keeps it waiting in real time until there has been a tap.
fn open_phone() -> BrowserTab {
  tab = open_blank_tab()
  tab.add_touch_screen()
  tab.resize(390, 844)
  tab.store(:local, "preferences", `{"is_sound_on":false}`)
  tab.visit("/")
  tab
}

// Puts a finger on a white key, below the black ones.
fn land(tab: BrowserTab, key: Str, finger: Int = 1) {
  tab.finger_down(key, 12.0, 75.0, finger: finger)
}

// Slides the finger to a point that's this far from where it landed.
fn slide(tab: BrowserTab, key: Str, right: F64, down: F64, finger: Int = 1) {
  tab.finger_move(key, 12.0 + right, 75.0 + down, finger: finger)
}

fn piano_top(tab: BrowserTab) -> F64 { tab.bounding_box(css(".piano")).y }

test "a tap is one press" {
  tab = open_blank_tab()
  tab.add_touch_screen()
  tab.visit("/")
  tab.tap("D2")
  expect tab.count(css(".key.wrong")) == 1 and tab.count(css(".key.answer")) == 0
}

test "a swipe from the piano scrolls and marks nothing, and a long tap that drifts plays its key" {
  tab = open_phone()
  top = piano_top(tab)
  land(tab, "E4")
  slide(tab, "E4", 0.0, -200.0)
  tab.finger_up()
  expect tab.stored(:local, "progress") is none
  expect piano_top(tab) < top - 100.0
  expect tab.attribute("Open more treble notes", "aria-disabled") == "false"

  tab.scroll_by(css(".piano"), 0.0, -400.0)
  first = read_score(tab)[0].name()
  land(tab, first)
  wait(1s)
  slide(tab, first, 0.0, 3.0)
  tab.finger_up()
  expect text_of(tab, ".note .name, .verdict") == first and tab.count(css(".note.clean")) == 1

  wait(1s)
  tab.tap("D2")
  expect tab.name_of(css(".key.wrong")) == "D2"
}

test "no swipe marks anything, whichever key it begins on and whichever way it goes" {
  set_time_limit(120s)
  tab = open_phone()
  first = read_score(tab)[0].name()
  (key, rest) = each((first, 0s), (first, 1s), ("D2", 0s), ("D2", 1s))

  // The page can't scroll for the first of these, and the last three set off sideways.
  paths: List<List<(F64, F64)>> = [
    [(0.0, 120.0)],
    [(0.0, -25.0)],
    [(40.0, -90.0)],
    [(0.0, -80.0), (0.0, 0.0)],
    [(60.0, 0.0)],
    [(60.0, 0.0), (0.0, -100.0)],
    [(60.0, 0.0), (0.0, 0.0)],
  ]
  for path in paths {
    land(tab, key)
    wait(rest)
    for (right, down) in path { slide(tab, key, right, down) }
    tab.finger_up()
    expect tab.stored(:local, "progress") is none
    expect tab.count(css(".key.wrong, .note .name")) == 0
    wait(1s)
  }

  tab.tap(first)
  expect text_of(tab, ".note.clean .name") == first
}

test "fingers that overlap play in the order that they landed, and are timed from then" {
  set_time_limit(120s)
  tab = open_phone()
  notes = read_score(tab)[..3].map(note => note.name())
  for index, name in notes {
    wait(1s * (index + 1))
    land(tab, name, finger: index + 1)
  }

  for finger in each([1, 2, 3], [3, 2, 1], [2, 1, 3]) {
    wait(500ms)
    tab.finger_up(finger: finger)
  }

  expect tab.texts(css(".note.clean .name")) == notes
  expect text_of(tab, ".note .time") == "1.0 s | 2.0 s | 3.0 s"
}

test "a finger that lands just after the right one is ignored, whichever lifts first" {
  set_time_limit(120s)
  tab = open_phone()
  first = read_score(tab)[0].name()
  land(tab, first)
  wait(15ms)
  land(tab, "D2", finger: 2)
  for finger in each([1, 2], [2, 1]) {
    wait(600ms)
    tab.finger_up(finger: finger)
  }

  expect text_of(tab, ".note .name, .verdict") == first and tab.count(css(".note.clean")) == 1
}

test "a long tap's quarter of a second runs from when it's marked, and doesn't cover the hold" {
  set_time_limit(120s)
  tab = open_phone()
  first = read_score(tab)[0].name()
  (after_lift, misses) = each((none, 1), (some(200ms), 0), (some(300ms), 1))
  land(tab, first)
  wait(1s)
  if after_lift is none { land(tab, "D2", finger: 2) }
  wait(1s)
  tab.finger_up()
  if after_lift is some(gap) {
    wait(gap)
    land(tab, "D2", finger: 2)
  }

  wait(1s)
  tab.finger_up(finger: 2)
  expect tab.count(css(".note.clean")) == 1 and tab.count(css(".key.wrong")) == misses
}

test "behind a resting finger, a tap's quarter of a second runs from when that tap landed" {
  set_time_limit(120s)
  tab = open_phone()
  notes = read_score(tab).map(note => note.name())
  (gap, is_miss) = each((100ms, false), (400ms, true))
  land(tab, notes[0])
  wait(1s)
  land(tab, notes[1], finger: 2)
  wait(gap)
  land(tab, "D2", finger: 3)
  wait(1s)
  for finger in [3, 2] { tab.finger_up(finger: finger) }
  expect tab.count(css(".key.wrong, .note .name")) == 0

  tab.finger_up()
  expect tab.texts(css(".note.clean .name")) == notes[..2]
  if is_miss {
    expect tab.name_of(css(".key.wrong")) == "D2"
    expect text_of(tab, ".range-treble .outlook") == "Held here while you're missing {notes[2]}."
  } else {
    expect tab.count(css(".key.wrong, .verdict, .clefs g.missed")) == 0
  }
}

test "a long last tap doesn't slow its phrase, or let off a wrong key in the next" {
  set_time_limit(120s)
  tab = open_phone()
  notes = read_score(tab).map(note => note.name())
  for index, name in notes {
    wait(1s)
    land(tab, name)
    if index == notes.size - 1 { wait(2s) }
    tab.finger_up()
  }

  expect text_of(tab, ".advice h3, .advice .pace") == "A clean read | About 1.0 s a note."
  tab.tap("Next phrase")
  wait(100ms)
  tab.tap("D2")
  expect tab.name_of(css(".key.wrong")) == "D2"
}

test "the mouse plays a key as it goes down, wherever it goes next" {
  tab = open_phone()
  first = read_score(tab)[0].name()
  tab.point_at(first, 12.0, 75.0)
  tab.pointer_down()
  expect text_of(tab, ".note.clean .name") == first
  wait(1s)
  tab.point_at(first, 12.0, -125.0)
  tab.pointer_up()
  expect text_of(tab, ".note .name, .verdict") == first
}

test "a finger that's interrupted, or outlasts its phrase, marks nothing and holds up no later tap" {
  set_time_limit(120s)
  tab = open_phone()
  land(tab, "D2")
  wait(1s)
  interruption = each("a call", "a new phrase", "the help")
  match interruption {
    "a call" => tab.cancel_touch()
    "a new phrase" => tab.press("n")
    else => tab.press_in("How it works", "enter")
  }

  if interruption != "a call" { tab.finger_up() }
  if interruption == "the help" { tab.press("escape") }
  wait(1s)
  expect tab.stored(:local, "progress") is none
  first = read_score(tab)[0].name()
  tab.tap(first)
  expect text_of(tab, ".note.clean .name") == first
}
