// A slip waits until it has been practiced.
import test_tabs { BrowserTab, css }
import ../rules/shorthand { phrase_of }
import ./player {
  f_sharp_in_signature, open_after, open_at, play, play_phrase, play_until, text_of,
}
import ./reader { read_score }

with test_tabs

// What the cards say beside their buttons.
fn waiting_status(tab: BrowserTab) -> Text { text_of(tab, ".traps footer span") }

test "a forgotten flat in the bass waits through any number of treble phrases" {
  set_time_limit(120s)
  tab = open_at(9, waiting: `{"trap":"signature","clef":"bass","place":-8,"signature":-1}`)
  for button in ["Sound", "Bass"] { tab.click(button) }
  rest = play_until(tab, note => note.name() == "B♭2")
  tab.click("B2")
  play(tab, rest)
  tab.click("Treble")
  for phrase in 0..12 {
    if phrase >= 10 { tab.click("Practice key signatures") }
    play_phrase(tab)
    expect text_of(tab, ".advice h3, .next") == "A clean read"
    tab.click("Next phrase")
  }

  expect waiting_status(tab) == "Waiting for the bass clef"
  tab.click("Bass")
  expect waiting_status(tab) == "2 clean phrases to go"
  expect text_of(tab, ".lesson p")
    == "Bass clef, F major | Written for your forgotten key signature"
  expect read_score(tab).any(note => note.name() == "B♭2" and not note.has_accidental)
}

test "Practice sets the miscounted note in its own clef, and two of those let it go" {
  tab = open_at(9, waiting: `{"trap":"line","clef":"bass","place":-6,"mistaken_for":-5}`)
  for left in ["1 clean phrase to go", ""] {
    tab.click("Practice miscounted lines")
    expect read_score(tab).any(note => not note.is_treble and note.name() == "D3")
    play_phrase(tab)
    expect waiting_status(tab) == left
  }
}

test "a Practice phrase says that it was written for a slip only if it sets one that's waiting" {
  tab = open_after(phrase_of("G4"), "A4")
  tab.click("Practice miscounted lines")
  expect text_of(tab, ".reason") == "Written for your miscounted line"
  tab.click("Practice key signatures")
  expect text_of(tab, ".lesson h2, .reason") == "Remember the key signature"
  for button in ["Bass", "Practice miscounted lines"] { tab.click(button) }
  expect text_of(tab, ".lesson h2, .reason") == "Count the lines"
}

test "with one clef chosen, Practice keeps to it, and the other's slip isn't promised next" {
  tab = open_at(3, waiting: f_sharp_in_signature)
  tab.click("Bass")
  tab.click("Practice clef mix-ups")
  expect read_score(tab).all(note => not note.is_treble)
  play_phrase(tab)
  expect text_of(tab, ".advice h3, .next") == "A clean read"
}

const carried_across =
  `{"trap":"accidental","clef":"bass","place":0,"sign":"sharp","carry":{"from_staff":0}}`

test "a card says what its slip is waiting for, under just the choices that can't set it" {
  (to_go, for_grand) = ("2 clean phrases to go", "Waiting for the grand staff")
  (waiting, expected) = each(
    (f_sharp_in_signature, [to_go, to_go, "Waiting for the treble clef", to_go]),
    (`{"trap":"clef","clef":"bass","place":0}`, [to_go, "Waiting for the bass clef", to_go, to_go]),
    (carried_across, [for_grand, for_grand, for_grand, to_go]),
  )
  tab = open_at(9, waiting: waiting)
  for index, choice in ["Both", "Treble", "Bass", "Grand staff"] {
    tab.click(choice)
    expect waiting_status(tab) == expected[index]
  }
}

test "the longest of those fits its card, without widening it" {
  tab = open_at(9, waiting: carried_across)
  for width in [320, 390, 550, 1090, 1366] {
    tab.resize(width, 800)
    expect waiting_status(tab) == "Waiting for the grand staff"
    expect not tab.overflows_horizontally(css(".traps .trap-accidental footer"))
    expect not tab.overflows_horizontally(css("html"))
    widths = tab.bounding_boxes(css(".traps article")).map(card => card.width)
    expect widths.all(it => (it - widths[0]).abs() < 1.0)
  }
}
