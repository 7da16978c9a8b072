// What the page does after three follow-ups in a row.
import test_tabs { BrowserTab, css, open_tab }
import ./player { click_key, open_at, play, play_phrase, text_of }
import ./reader { read_score, white_key }

with test_tabs

// Finishes the phrase, after playing the next line or space along for its first note.
fn miscount_first_note(tab: BrowserTab) {
  notes = read_score(tab)
  click_key(tab, white_key(notes[0].step - 2))
  expect text_of(tab, ".verdict") == "A miscounted line"
  play(tab, notes)
}

test "a fresh phrase is due until one is finished, and then the waiting trap returns" {
  set_time_limit(120s)
  tab = open_at(9)
  for _ in 0..3 {
    miscount_first_note(tab)
    expect text_of(tab, ".next") == "The next phrase works on your miscounted line."
    tab.click("Next phrase")
    expect text_of(tab, ".reason") == "Written for your miscounted line"
  }

  miscount_first_note(tab)
  expect tab.count(css(".next")) == 0
  tab.click("Next phrase")
  expect_fresh(tab)
  tab.press("n")
  expect_fresh(tab)
  tab.reload()
  expect_fresh(tab)
  tab.click("Practice key signatures")
  play_phrase(tab)
  expect text_of(tab, ".advice h3, .next") == "A clean read"
  tab.click("Next phrase")
  expect_fresh(tab)

  play_phrase(tab)
  expect text_of(tab, ".next") == "The next phrase works on your miscounted line."
  tab.click("Next phrase")
  expect text_of(tab, ".reason, .traps footer span")
    == "Written for your miscounted line | 2 clean phrases to go"
}

// The second fresh phrase is for an accidental, and the follow-ups were in the treble.
fn expect_fresh(tab: BrowserTab) {
  expect text_of(tab, ".lesson h2, .reason") == "Hold it until the barline"
  expect text_of(tab, ".setting").starts_with("Bass clef")
}

test "a follow-up that's open in another tab can't be a fourth in a row" {
  set_time_limit(120s)
  one = open_at(9, waiting: `{"trap":"line","clef":"treble","place":4}`)
  two = open_tab("/")
  begun = read_score(two)
  play(two, begun[..begun.size - 1])
  for _ in 0..3 {
    expect text_of(two, ".reason") == "Written for your miscounted line"
    expect two.count(css(".note.clean")) == begun.size - 1
    one.press("n")
    miscount_first_note(one)
  }

  // The tab that finished the third keeps its summary.
  expect text_of(one, ".findings li") == "1 miscounted line"
  expect text_of(two, ".lesson h2, .reason, .note .name") == "Out from the landmarks"
  play_phrase(two)
  expect text_of(one, ".next") == "The next phrase works on your miscounted line."
}
