import test_tabs { css, open_blank_tab, open_tab, wait }
import ./player { open_at, play, play_phrase, strike, text_of }
import ./reader { position, read_score }

with test_tabs

test "a newcomer gets a phrase of treble landmarks" {
  notes = read_score(open_tab("/"))
  expect notes.size >= 5
  expect notes.all(note => note.is_treble and note.name() is "C4" | "G4" | "C5")
}

test "someone who plays just what's drawn is always marked right" {
  set_time_limit(120s)
  tab = open_at(each(1, 9))
  for _ in 0..12 {
    notes = read_score(tab)
    play(tab, notes)
    expect tab.texts(css(".note.clean .name")) == notes.map(note => note.name())
    tab.click("Next phrase")
  }
}

test "each note shows its own time, and the cursor moves to the next" {
  tab = open_tab("/")
  notes = read_score(tab)
  play(tab, notes[..1], time: 2.5s)
  play(tab, notes[1..2], time: 700ms)
  expect text_of(tab, ".note .time") == "2.5 s | 0.7 s"
  (x, _) = position(tab, ".score .note:nth-child(3) .head")
  expect tab.attribute(css(".cursor"), "x") == "{x - 12}"
}

test "a wrong key doesn't move on, and a second one lights the right key" {
  tab = open_tab("/")
  first = read_score(tab)[0]
  tab.click("F♯2 or G♭2")
  expect tab.name_of(css(".key.wrong")) == "F♯2 or G♭2"
  expect tab.count(css(".key.answer, .note .name")) == 0
  tab.click("D2")
  expect tab.name_of(css(".key.answer")) == first.name()
  tab.click(first.name())
  expect text_of(tab, ".note .time") == "missed"
  expect tab.count(css(".key.answer, .key.wrong")) == 0
}

test "Show me lights the key, and the note counts as missed" {
  tab = open_tab("/")
  tab.click("Show me")
  tab.click(css(".key.answer"))
  expect text_of(tab, ".note .time") == "missed"
}

test "a double click plays one note" {
  tab = open_tab("/")
  tab.double_click(read_score(tab)[0].name())
  expect tab.count(css(".note.clean")) == 1 and tab.count(css(".key.wrong")) == 0
}

test "a tap is one press" {
  tab = open_blank_tab()
  tab.add_touch_screen()
  tab.visit("/")
  tab.tap("D2")
  expect tab.count(css(".key.wrong")) == 1 and tab.count(css(".key.answer")) == 0
}

test "the piano can be played with the arrows and Enter" {
  tab = open_tab("/")
  tab.press_in("C4", "left")
  tab.press("enter")
  expect tab.name_of(css(".key.wrong")) == "B3"
}

test "after a phrase, keys aren't marked, and Enter brings one in the other clef" {
  tab = open_tab("/")
  play_phrase(tab)
  wait(1s)
  strike(tab, 38)
  expect tab.count(css(".key.wrong")) == 0
  tab.press("enter")
  expect read_score(tab).all(note => not note.is_treble and note.name() is "C3" | "F3" | "C4")
}
