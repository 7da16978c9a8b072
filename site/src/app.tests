import test_tabs { css, open_tab }
import ./tests/player { click_key, open_at, play, play_phrase, play_until, text_of }
import ./tests/reader { read_score, white_key }

with test_tabs

test "a newcomer gets a phrase of treble landmarks" {
  notes = read_score(open_tab("/"))
  expect notes.size >= 5
  expect notes.all(note => note.is_treble and note.name() is "C4" | "G4" | "C5")
}

test "the example in README.md goes as it says" {
  set_time_limit(120s)
  tab = open_tab("/")
  card = ".traps .trap-clef :is(strong, span)"
  expect text_of(tab, ".lesson h2") == "Out from the landmarks"
  rest = play_until(tab, note => note.name() == "G4")
  tab.click("B2")
  expect text_of(tab, ".verdict") == "That's the other clef"
  expect text_of(tab, ".advice p")
    == "You played B2. This line is B in the bass clef, but in the treble clef it's G4."
  expect text_of(tab, card) == "1 slip | 2 clean phrases to go"
  play(tab, rest)
  expect text_of(tab, ".next") == "The next phrase works on your clef mix-up."

  tab.click("Next phrase")
  expect text_of(tab, ".lesson h2, .reason") == "Mind the clef | Written for your clef mix-up"
  notes = read_score(tab)
  expect notes.any(note => note.name() == "G4")
  expect notes.all(note => note.is_treble == (note.bar == 1))
  play(tab, notes)
  expect text_of(tab, card) == "1 slip | 1 clean phrase to go"
}

test "the page fits each screen, and the piano stays put as the advice changes" {
  set_time_limit(120s)
  tab = open_tab("/")
  tab.resize(each(320, 768, 920, 1280), 900)
  piano = tab.bounding_box(css(".piano"))
  click_key(tab, white_key(read_score(tab)[0].step + 2))
  expect tab.bounding_box(css(".piano")) == piano
  expect not tab.overflows_horizontally(css("html"))
  tab.press("n")
  expect tab.bounding_box(css(".piano")) == piano
}

test "the Tab key stops at everything that has a tooltip" {
  tab = open_tab("/")
  play_phrase(tab)
  tab.focus("Both")
  var tips_reached = 0
  for _ in 0..100 {
    tips_reached += tab.count(css("[data-tip]:focus"))
    tab.press("tab")
    if tab.count(css("main :focus")) == 0 or tab.is_focused("Both") { break }
  }

  expect tips_reached == tab.count(css("[data-tip]"))
}

test "random use doesn't break the page" {
  set_time_limit(120s)
  open_at(each(0, 9)).run_random_steps(60)
}
