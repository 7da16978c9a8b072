// Playing the drawn piano with a mouse or the keyboard, and the buttons around it.
import test_tabs { becomes_true, css, open_tab, wait }
import ./player { click_key, f_sharp_as_accidental, open_at, play, play_phrase, text_of }
import ./reader { position, read_score }

with test_tabs

test "someone who plays just what's drawn is always marked right" {
  set_time_limit(120s)
  tab = open_at(each(1, 9))
  for _ in 0..12 {
    notes = read_score(tab)
    play(tab, notes)
    expect tab.texts(css(".note.clean .name")) == notes.map(note => note.name())
    tab.click("Next phrase")
  }
}

test "each note shows its own time, and the cursor moves to the next" {
  tab = open_tab("/")
  notes = read_score(tab)
  play(tab, notes[..1], time: 2.5s)
  play(tab, notes[1..2], time: 700ms)
  expect text_of(tab, ".note .time") == "2.5 s | 0.7 s"
  (x, _) = position(tab, ".score .note:nth-child(3) .head")
  expect tab.attribute(css(".cursor"), "x") == "{x - 12}"
}

test "a wrong key doesn't move on, and a second one lights the right key" {
  tab = open_tab("/")
  first = read_score(tab)[0]
  tab.click("F♯2 or G♭2")
  expect tab.name_of(css(".key.wrong")) == "F♯2 or G♭2"
  expect tab.count(css(".key.answer, .note .name")) == 0
  tab.click("D2")
  expect tab.name_of(css(".key.answer")) == first.name()
  tab.click(first.name())
  expect text_of(tab, ".note .time") == "missed"
  expect tab.count(css(".key.answer, .key.wrong")) == 0
}

test "Show me lights the key, and the note counts as missed" {
  tab = open_tab("/")
  tab.click("Show me")
  tab.click(css(".key.answer"))
  expect text_of(tab, ".note .time") == "missed"
}

test "a double click that closes the help doesn't play the key behind it" {
  tab = open_tab("/")
  tab.resize(1280, 600)
  tab.click("How it works")
  tab.hover("Back to the piano")
  tab.double_click("Back to the piano")
  expect text_of(tab, ".range-treble .outlook") == "To widen it, read C4, G4 and C5 quickly."

  // A later click in the same place is meant.
  wait(600ms)
  tab.pointer_down()
  tab.pointer_up()
  expect tab.count(css(".key.wrong, .note .name")) == 1
}

// Where the second click lands depends on the window, once a dialog has gone or the page has moved.
test "only the piano plays notes, whichever other button is double-clicked" {
  set_time_limit(120s)
  tab = open_tab("/")
  buttons: List<Text> = each(
    ["How it works", "Back to the piano"],
    ["How it works", "Start over", "Erase"],
    ["Practice key signatures"],
    ["Practice accidentals"],
  )
  for (width, height) in [(390, 700), (768, 500), (1280, 600), (1280, 900)] {
    tab.resize(width, height)
    for button in buttons[..buttons.size - 1] {
      tab.click(button)
      wait(1s)
    }

    tab.double_click(buttons[buttons.size - 1])
    expect tab.count(css(".key.wrong, .key.answer, .note .name")) == 0
    wait(1s)
  }
}

test "the piano can be played with the arrows and Enter" {
  tab = open_tab("/")
  tab.press_in("C4", "left")
  tab.press("enter")
  expect tab.name_of(css(".key.wrong")) == "B3"
}

test "after a phrase, keys aren't marked, and Enter brings one in the other clef" {
  tab = open_tab("/")
  play_phrase(tab)
  wait(1s)
  click_key(tab, 38)
  expect tab.count(css(".key.wrong")) == 0
  tab.press("enter")
  expect read_score(tab).all(note => not note.is_treble and note.name() is "C3" | "F3" | "C4")
}

test "Hear it lights the phrase's keys in order, and stops for the next phrase" {
  tab = open_at(9, waiting: f_sharp_as_accidental)
  notes = read_score(tab)
  play(tab, notes)
  tab.click("Hear it")
  for note in notes {
    expect becomes_true(2s, () => tab.count(css("#key-{note.key()}.answer")) == 1)
  }

  tab.click("Hear it")
  tab.click("Next phrase")
  wait(1s)
  expect tab.count(css(".key.answer")) == 0
}

test "choosing a clef in mid-phrase starts afresh in that clef, and is remembered" {
  tab = open_tab("/")
  tab.click("D2")
  tab.click("Bass")
  expect tab.count(css(".key.wrong, .verdict")) == 0
  expect read_score(tab).all(note => not note.is_treble)
  tab.reload()
  expect read_score(tab).all(note => not note.is_treble)
}

test "key names give both spellings of a black key" {
  tab = open_tab("/")
  expect text_of(tab, "#key-66 span") == ""
  tab.click("Key names")
  expect text_of(tab, "#key-65 span, #key-66 span") == "F | F♯ | G♭"
}
