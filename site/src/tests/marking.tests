// The readings that the page saves as it marks keys. The rules for them are proved, so these check
// that the page tells those rules what happened, and when.
import json
import test_tabs { BrowserTab, open_tab, wait }
import ../rules/progress { Progress }
import ../rules/range { Reading }
import ./player { play, text_of }
import ./reader { Seen, read_score }

with test_tabs

const middle_c_step = 28

fn saved_readings(tab: BrowserTab, note: Seen) -> List<Reading> {
  progress = json.decode<Progress>(tab.stored(:local, "progress") else panic("nothing is saved"))
  progress.range(if note.is_treble { :treble } else { :bass }).recent(note.step - middle_c_step)
}

test "a miss is saved at once, and the key that corrects it adds nothing" {
  tab = open_tab("/")
  first = read_score(tab)[0]
  miss = each("D2", "Show me", "s")
  if miss == "s" { tab.press(miss) } else { tab.click(miss) }
  expect saved_readings(tab, first) == [:missed]
  play(tab, [first])
  expect saved_readings(tab, first) == [:missed]
}

test "skipping the phrase or reloading doesn't hide a note that was shown" {
  tab = open_tab("/")
  first = read_score(tab)[0]
  tab.click("Show me")
  tab.press("n")
  tab.reload()
  expect text_of(tab, ".range-treble .outlook") == "Held here while you're missing {first.name()}."
}

test "a first note is quick within the chosen pace and 2 s more, from when its phrase appears" {
  tab = open_tab("/")
  (pace, allowed) = each(("1.5 s", 3.5s), ("3.0 s", 5s), ("5.0 s", 7s))
  tab.click(pace)
  for (time, reading) in [(allowed - 100ms, Reading.quick), (allowed + 100ms, Reading.slow)] {
    wait(10s)
    tab.press("n")
    first = read_score(tab)[0]
    play(tab, [first], time: time)
    expect saved_readings(tab, first).last() == reading
  }
}
