// Playing and scrolling with fingers, on a phone.
import test_tabs { BrowserTab, css, open_blank_tab, wait }
import ./player { text_of }
import ./reader { read_score }

with test_tabs

// The sound is off, since a browser keeps it waiting in real time until there has been a tap.
fn open_phone() -> BrowserTab {
  tab = open_blank_tab()
  tab.add_touch_screen()
  tab.resize(390, 844)
  tab.store(:local, "preferences", `{"is_sound_on":false}`)
  tab.visit("/")
  tab
}

// Puts a finger on a white key, below the black ones.
fn land(tab: BrowserTab, key: Str, finger: Int = 1) {
  tab.finger_down(key, 12.0, 75.0, finger: finger)
}

// Slides the finger to a point that's this far from where it landed.
fn slide(tab: BrowserTab, key: Str, right: F64, down: F64, finger: Int = 1) {
  tab.finger_move(key, 12.0 + right, 75.0 + down, finger: finger)
}

fn piano_top(tab: BrowserTab) -> F64 { tab.bounding_box(css(".piano")).y }

test "a swipe from the piano scrolls and marks nothing, and a long tap that slips plays its key" {
  tab = open_phone()
  top = piano_top(tab)
  land(tab, "E4")
  slide(tab, "E4", 0.0, -200.0)
  tab.finger_up()
  expect tab.stored(:local, "progress") is none
  expect piano_top(tab) < top - 100.0
  expect tab.attribute("Open more treble notes", "aria-disabled") == "false"

  tab.scroll_by(css(".piano"), 0.0, -400.0)
  first = read_score(tab)[0].name()
  land(tab, first)
  wait(1s)
  slide(tab, first, 0.0, 3.0)
  tab.finger_up()
  expect text_of(tab, ".note .name, .verdict") == first and tab.count(css(".note.clean")) == 1

  wait(1s)
  tab.tap("D2")
  expect tab.name_of(css(".key.wrong")) == "D2"
}
