// A slip waits until it has been practiced.
import test_tabs { BrowserTab, css }
import ./player { open_at, play, play_phrase, play_until, text_of }
import ./reader { read_score }

with test_tabs

// What the cards say beside their buttons.
fn outlook(tab: BrowserTab) -> Text { text_of(tab, ".traps footer span") }

test "a forgotten flat in the bass waits through any number of treble phrases" {
  set_time_limit(120s)
  tab = open_at(9, trouble: `{"trap":"signature","clef":"bass","place":-8,"signature":-1}`)
  for button in ["Sound", "Bass"] { tab.click(button) }
  rest = play_until(tab, note => note.name() == "B♭2")
  tab.click("B2")
  play(tab, rest)
  tab.click("Treble")
  for phrase in 0..12 {
    if phrase >= 10 { tab.click("Practice key signatures") }
    play_phrase(tab)
    expect text_of(tab, ".advice h3, .next") == "A clean read"
    tab.click("Next phrase")
  }

  tab.click("Bass")
  expect outlook(tab) == "2 clean phrases to go"
  expect text_of(tab, ".lesson p")
    == "Bass clef, F major | Written for your forgotten key signature"
  expect read_score(tab).any(note => note.name() == "B♭2" and not note.is_marked)
}

test "Practice sets the miscounted note in its own clef, and two of those let it go" {
  tab = open_at(9, trouble: `{"trap":"line","clef":"bass","place":-6,"mistaken_for":-5}`)
  for left in ["1 clean phrase to go", ""] {
    tab.click("Practice miscounted lines")
    expect read_score(tab).any(note => not note.is_treble and note.name() == "D3")
    play_phrase(tab)
    expect outlook(tab) == left
  }
}
