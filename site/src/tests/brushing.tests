// Keys that are caught by accident, just after the right one. The tests that need a MIDI piano or
// fingers are with those devices, in midi.tests and touch.tests.
import test_tabs { BrowserTab, css, open_tab, wait }
import ./player { play, skip_until, text_of }
import ./reader { read_score }

with test_tabs

// Skips to a phrase of treble landmarks that begins with G4 and then this note.
fn open_on_g_and(second: Str) -> BrowserTab {
  tab = open_tab("/")
  for button in ["Sound", "Treble"] { tab.click(button) }
  skip_until(tab, notes => notes[..2].map(note => note.name()) == ["G4", second])
  wait(1s)
  tab
}

fn expect_no_miss(tab: BrowserTab, played: Str) {
  expect text_of(tab, ".note .name, .verdict") == played
  expect text_of(tab, ".traps strong") == "0 slips | 0 slips | 0 slips | 0 slips"
  expect tab.attribute("Open more treble notes", "aria-disabled") == "false"
}

test "a key that's brushed just after the right one doesn't count against the next note" {
  set_time_limit(120s)
  tab = open_on_g_and("C5")
  tab.click("G4")
  wait(15ms)
  tab.click("A4")
  expect_no_miss(tab, "G4")
  wait(85ms)
  tab.click("C5")
  expect_no_miss(tab, "G4 | C5")
}

test "an ignored key doesn't lengthen the quarter of a second" {
  set_time_limit(120s)
  tab = open_on_g_and("C5")
  tab.click("G4")
  for gap in [200ms, 100ms] {
    wait(gap)
    tab.click("A4")
  }

  // A second miss would have lit the answer.
  expect tab.name_of(css(".key.wrong")) == "A4" and tab.count(css(".key.answer")) == 0
  expect text_of(tab, ".traps strong") == "0 slips | 1 slip | 0 slips | 0 slips"
}

test "the previous key is a wrong one after a quarter of a second" {
  tab = open_tab("/")
  first = read_score(tab)[0]
  play(tab, [first])
  play(tab, [first], time: 200ms)
  expect tab.count(css(".key.wrong")) == 0
  play(tab, [first], time: 100ms)
  expect tab.name_of(css(".key.wrong")) == first.name()
}

test "a double click plays one note" {
  tab = open_tab("/")
  tab.double_click(read_score(tab)[0].name())
  expect tab.count(css(".note.clean")) == 1 and tab.count(css(".key.wrong")) == 0
}

test "a letter that's typed twice isn't a miss, though it means another key the second time" {
  set_time_limit(120s)
  tab = open_on_g_and("C4")
  tab.press("g")
  wait(80ms)
  tab.press("g")
  expect_no_miss(tab, "G4")
}

test "the quarter of a second is the same for a click, a typed letter and Enter on a key" {
  set_time_limit(120s)
  tab = open_tab("/")
  (way, gap) = (each("click", "type", "enter"), each(240ms, 260ms))
  first = read_score(tab)[0].name()
  for name in [first, "D4"] {
    wait(gap)
    match way {
      "click" => tab.click(name)
      "type" => tab.press(name[..1].lower_ascii())
      else => tab.press_in(name, "enter")
    }
  }

  expect tab.count(css(".note.clean")) == 1
  expect tab.count(css(".key.wrong")) == if gap < 250ms { 0 } else { 1 }
}
