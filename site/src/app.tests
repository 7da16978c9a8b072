import test_tabs { BrowserTab, becomes_true, css, open_blank_tab, open_tab, wait }
import ./player { open_at, play, play_phrase, play_until, strike, text_of }
import ./reader { barline_of, is_treble_clef, position, read_score, white_key }

with test_tabs

test "a newcomer gets a phrase of treble landmarks" {
  notes = read_score(open_tab("/"))
  expect notes.size >= 5
  expect notes.all(note => note.is_treble and note.name() is "C4" | "G4" | "C5")
}

test "someone who plays just what's drawn is always marked right" {
  set_time_limit(120s)
  tab = open_at(each(1, 9))
  for _ in 0..12 {
    notes = read_score(tab)
    play(tab, notes)
    expect tab.texts(css(".note.clean .name")) == notes.map(note => note.name())
    tab.click("Next phrase")
  }
}

test "each note shows its own time, and the cursor moves to the next" {
  tab = open_tab("/")
  notes = read_score(tab)
  play(tab, notes[..1], time: 2.5s)
  play(tab, notes[1..2], time: 700ms)
  expect text_of(tab, ".note .time") == "2.5 s | 0.7 s"
  (x, _) = position(tab, ".score .note:nth-child(3) .head")
  expect tab.attribute(css(".cursor"), "x") == "{x - 12}"
}

test "a wrong key doesn't move on, and a second one lights the right key" {
  tab = open_tab("/")
  first = read_score(tab)[0]
  tab.click("F♯2 or G♭2")
  expect tab.name_of(css(".key.wrong")) == "F♯2 or G♭2"
  expect tab.count(css(".key.answer, .note .name")) == 0
  tab.click("D2")
  expect tab.name_of(css(".key.answer")) == first.name()
  tab.click(first.name())
  expect text_of(tab, ".note .time") == "missed"
  expect tab.count(css(".key.answer, .key.wrong")) == 0
}

test "Show me lights the key, and the note counts as missed" {
  tab = open_tab("/")
  tab.click("Show me")
  tab.click(css(".key.answer"))
  expect text_of(tab, ".note .time") == "missed"
}

test "a double click plays one note" {
  tab = open_tab("/")
  tab.double_click(read_score(tab)[0].name())
  expect tab.count(css(".note.clean")) == 1 and tab.count(css(".key.wrong")) == 0
}

test "a tap is one press" {
  tab = open_blank_tab()
  tab.add_touch_screen()
  tab.visit("/")
  tab.tap("D2")
  expect tab.count(css(".key.wrong")) == 1 and tab.count(css(".key.answer")) == 0
}

test "the piano can be played with the arrows and Enter" {
  tab = open_tab("/")
  tab.press_in("C4", "left")
  tab.press("enter")
  expect tab.name_of(css(".key.wrong")) == "B3"
}

test "after a phrase, keys aren't marked, and Enter brings one in the other clef" {
  tab = open_tab("/")
  play_phrase(tab)
  wait(1s)
  strike(tab, 38)
  expect tab.count(css(".key.wrong")) == 0
  tab.press("enter")
  expect read_score(tab).all(note => not note.is_treble and note.name() is "C3" | "F3" | "C4")
}

const f_sharp_in_signature = `{"trap":"signature","clef":"treble","place":3,"signature":1}`
const f_sharp_as_accidental = `{"trap":"accidental","clef":"treble","place":3,"sign":"sharp"}`

test "a clef mix-up lights the clef, and shows the same line in both clefs" {
  tab = open_at(0, trouble: `{"trap":"line","clef":"treble","place":4}`)
  _ = play_until(tab, note => note.name() == "G4")
  tab.click("B2")
  expect text_of(tab, ".advice h3") == "That's the other clef"
  expect text_of(tab, ".advice text") == "It says G4 | You read B2"
  expect is_treble_clef(tab, ".written .clef") and not is_treble_clef(tab, ".misread .clef")
  expect position(tab, ".written .head").1 == 10 and position(tab, ".misread .head").1 == 10
  expect tab.count(css(".score .clef.lit")) == 1
}

test "a miscount shows the two notes, and is cleared by the right key" {
  tab = open_at(0, trouble: `{"trap":"line","clef":"bass","place":-4}`)
  _ = play_until(tab, note => note.name() == "F3")
  tab.click("D3")
  expect text_of(tab, ".advice p")
    == "You played D3. That's one line too low, or else the treble clef's letter. This is F3: the landmark bass F."
  expect position(tab, ".written .head").1 == -10 and position(tab, ".misread .head").1 == 0
  tab.click("F3")
  expect tab.count(css(".verdict, .clue")) == 0
}

test "a forgotten key signature lights its sharp" {
  tab = open_at(3, trouble: f_sharp_in_signature)
  _ = play_until(tab, note => note.name() == "F♯4")
  tab.click("F4")
  expect text_of(tab, ".advice h3") == "The key signature still counts"
  expect position(tab, ".score .lit").1 == -20
}

test "a forgotten accidental is highlighted from its sign to the barline" {
  tab = open_at(3, trouble: f_sharp_as_accidental)
  _ = play_until(tab, note => note.name() == "F♯4" and not note.is_marked)
  tab.click("F4")
  expect text_of(tab, ".advice h3") == "The earlier sign still holds"
  (x, y) = position(tab, ".score .lit")
  clue = ["x", "y", "width"].map(name => tab.attribute(css(".clue"), name)?.to_int())
  expect clue == [x - 7, y - 4, barline_of(tab) - (x - 7)]
}

test "a clef mix-up leads to two phrases that change clef, and is then let go" {
  set_time_limit(120s)
  tab = open_tab("/")
  rest = play_until(tab, note => note.name() == "G4")
  tab.click("B2")
  play(tab, rest)
  total = read_score(tab).size
  expect text_of(tab, ".advice h3") == "{total - 1} of {total} right first time"
  expect text_of(tab, ".findings li") == "1 clef mix-up"
  for _ in 0..2 {
    expect text_of(tab, ".next") == "The next phrase works on your clef mix-up."
    tab.click("Next phrase")
    expect text_of(tab, ".lesson p")
      == "Treble then bass clef, C major | Written for your clef mix-up"
    notes = read_score(tab)
    expect notes.any(note => note.name() == "G4") and notes.any(note => not note.is_treble)
    play(tab, notes)
  }

  tab.click("Next phrase")
  expect tab.count(css(".reason")) == 0
}

test "a forgotten sharp comes back in the next phrase, even after a reload" {
  tab = open_at(3, trouble: f_sharp_in_signature)
  play_phrase(tab)
  tab.click("Next phrase")
  rest = play_until(tab, note => note.name() == "F♯4")
  tab.click("F4")
  play(tab, rest)
  tab.reload()
  expect text_of(tab, ".lesson p")
    == "Treble clef, G major | Written for your forgotten key signature"
  expect text_of(tab, ".advice h3") == "This key has F♯"
  expect read_score(tab).any(note => note.name() == "F♯4" and not note.is_marked)
}

test "a clean phrase is summed up with its pace" {
  tab = open_tab("/")
  play_phrase(tab, time: 4.2s)
  expect text_of(tab, ".advice h3, .advice .pace") == "A clean read | About 4.2 s a note."
}

test "Hear it lights the phrase's keys in order, and stops for the next phrase" {
  tab = open_at(9, trouble: f_sharp_as_accidental)
  notes = read_score(tab)
  play(tab, notes)
  tab.click("Hear it")
  for note in notes {
    expect becomes_true(2s, () => tab.count(css("#key-{note.key()}.answer")) == 1)
  }

  tab.click("Hear it")
  tab.click("Next phrase")
  wait(1s)
  expect tab.count(css(".key.answer")) == 0
}

test "choosing a clef in mid-phrase starts afresh in that clef, and is remembered" {
  tab = open_tab("/")
  tab.click("D2")
  tab.click("Bass")
  expect tab.count(css(".key.wrong, .verdict")) == 0
  expect read_score(tab).all(note => not note.is_treble)
  tab.reload()
  expect read_score(tab).all(note => not note.is_treble)
}

test "key names give both spellings of a black key" {
  tab = open_tab("/")
  expect text_of(tab, "#key-66 span") == ""
  tab.click("Key names")
  expect text_of(tab, "#key-65 span, #key-66 span") == "F | F♯ | G♭"
}

test "the map shows the open notes and their edges" {
  tab = open_at(1)
  expect text_of(tab, ".range-treble .open text") == "C | F | G | A | C"
  expect text_of(tab, ".range-bass .at-edge text") == "C | E | G | C"
  expect text_of(tab, ".range-bass small") == "5 of 17 notes"
  expect text_of(tab, ".range-treble .outlook") == "To widen it, read C4, F4, A4 and C5 quickly."
}

// Plays clean phrases until the range widens, and returns whether it did.
fn widens_within(tab: BrowserTab, phrases: Int, time: Duration) -> Bool {
  for _ in 0..phrases {
    play_phrase(tab, time: time)
    if tab.count(css(".widened")) > 0 { return true }
    tab.click("Next phrase")
  }

  false
}

test "the range widens for quick reading, and not for slow" {
  set_time_limit(120s)
  tab = open_tab("/")
  tab.click("Treble")
  expect not widens_within(tab, 3, 6s)
  expect widens_within(tab, 3, 1s)
  expect text_of(tab, ".widened") == "Your treble range now has F4 and A4."
  expect text_of(tab, ".range-treble .fluent text") == "C | G | C"
  tab.reload()
  expect text_of(tab, ".clefs small") == "3 of 17 notes | 5 of 17 notes"
}

test "the range is held for as long as an edge note is missed or has to be shown" {
  set_time_limit(120s)
  tab = open_tab("/")
  tab.click("Treble")
  stumble = each("D5", "Show me")
  for _ in 0..3 {
    for note in read_score(tab) {
      if note.name() == "C5" { tab.click(stumble) }
      play(tab, [note])
    }

    tab.click("Next phrase")
  }

  expect text_of(tab, ".range-treble small") == "3 of 17 notes"
  expect text_of(tab, ".range-treble .outlook") == "Held here while you're missing C5."
  expect position(tab, ".range-treble .missed .head").1 == -5
  expect widens_within(tab, 4, 1s)
}

test "each slip is counted once, on its own card" {
  tab = open_at(0, trouble: `{"trap":"line","clef":"treble","place":4}`)
  notes = read_score(tab)
  for index, steps_off in [-12, 1, -1, -2] {
    wait(1s)
    strike(tab, white_key(notes[index].step + steps_off))
    strike(tab, white_key(notes[index].step + 1))
    strike(tab, notes[index].key())
  }

  expect text_of(tab, ".traps strong") == "1 slip | 3 slips | 0 slips | 0 slips"
  expect tab.attribute(css(".trap-line .share div"), "style")?.contains("75%") == true
  play(tab, notes[4..])
  expect text_of(tab, ".findings li") == "1 clef mix-up | 3 miscounted lines"
  tab.click("Next phrase")
  play_phrase(tab)
  expect text_of(tab, ".traps footer span") == "2 clean phrases to go | 1 clean phrase to go"
}

test "a newcomer can ask for a trap" {
  tab = open_tab("/")
  tab.click("Practice key signatures")
  expect text_of(tab, ".lesson > *") == "Remember the key signature | Treble clef, D major"
  tab.click("Practice accidentals")
  expect read_score(tab).any(note => note.shift == 1 and not note.is_marked)
}

test "the pace chart has a bar for each phrase, against the chosen limit" {
  tab = open_tab("/")
  play_phrase(tab, time: 4.5s)
  tab.click("Next phrase")
  play_phrase(tab, time: 1.5s)
  expect text_of(tab, ".pace-chart .muted") == "2 phrases played. The last took 1.5 s a note."
  expect tab.attribute(css(".plot li:not(.quick)"), "style")?.contains("75%") == true
  expect tab.attribute(css(".plot li.quick"), "style")?.contains("25%") == true
  tab.click("5.0 s")
  expect tab.count(css(".plot li.quick")) == 2
}

test "a relaxed pace lets a slower reader move on" {
  tab = open_tab("/")
  tab.click("5.0 s")
  expect widens_within(tab, 3, 4s)
}

test "a typed note is right in either spelling" {
  tab = open_at(3, trouble: f_sharp_in_signature)
  _ = play_until(tab, note => note.name() == "F♯4")

  // `press` would take "+" for the joint in a chord.
  for key in each(["#", "f"], ["+", "f"], ["-", "g"]) {
    tab.key_down(key)
    tab.key_up(key)
  }

  expect tab.texts(css(".note.clean .name")).last() == "F♯4"
}

test "B sharp will do for C" {
  tab = open_tab("/")
  _ = play_until(tab, note => note.name() == "C5")
  tab.press("#")
  tab.press("b")
  expect tab.texts(css(".note.clean .name")).last() == "C5"
}

test "a typed sign can be taken back, and doesn't outlive its note or its phrase" {
  tab = open_tab("/")
  tab.press("-")
  expect text_of(tab, ".waiting") == "♭ Now type the letter."
  tab.press(each("-", "n", "d"))
  expect text_of(tab, ".waiting") == ""
}

test "a held letter plays once, and Ctrl with a letter not at all" {
  tab = open_tab("/")
  tab.press("ctrl+d")
  expect tab.count(css(".key.wrong")) == 0
  tab.key_down("d")
  tab.key_repeat("d")
  expect tab.count(css(".key.wrong")) == 1 and tab.count(css(".key.answer")) == 0
}

test "letters don't play while the help is open" {
  tab = open_tab("/")
  tab.click("How it works")
  tab.press("d")
  tab.click("Back to the piano")
  expect tab.count(css(".key.wrong")) == 0
}

test "starting over asks first, and then goes back to the landmarks" {
  tab = open_at(9, trouble: f_sharp_in_signature)
  tab.click("How it works")
  tab.click("Start over")
  tab.click("Cancel")
  tab.click("Back to the piano")
  expect text_of(tab, ".range-treble small") == "17 of 17 notes"
  tab.click("How it works")
  tab.click("Start over")
  tab.click("Erase")
  expect text_of(tab, ".range-treble small") == "3 of 17 notes"
  expect read_score(tab).all(note => note.name() is "C4" | "G4" | "C5")
}

test "two tabs that play at once add to the same record" {
  (one, two) = (open_tab("/"), open_tab("/"))
  strike(one, white_key(read_score(one)[0].step + 1))
  strike(two, white_key(read_score(two)[0].step - 12))
  play_phrase(one)
  play_phrase(two)
  for tab in [one, two] {
    expect text_of(tab, ".traps strong") == "1 slip | 1 slip | 0 slips | 0 slips"
    expect tab.count(css(".plot li")) == 2
  }
}

test "a slip on a note that another tab has closed doesn't bring that note back" {
  tab = open_at(3, trouble: f_sharp_in_signature)
  rest = play_until(tab, note => note.name() == "F♯4")
  tab.store(:local, "progress", `{}`)
  tab.click("F4")
  play(tab, rest)
  tab.click("Next phrase")
  expect read_score(tab).all(note => note.name() is "C3" | "F3" | "C4")
}

test "the drill starts afresh if what's saved can't be read" {
  tab = open_at(99)
  play_phrase(tab)
  expect text_of(tab, ".range-bass small") == "3 of 17 notes"
}

test "the drill still follows up a slip when storage is full" {
  tab = open_tab("/")
  tab.set_storage_full(true)
  strike(tab, white_key(read_score(tab)[0].step + 1))
  play_phrase(tab)
  tab.click("Next phrase")
  expect text_of(tab, ".reason") == "Written for your miscounted line"
}

test "the page fits each screen, and the piano stays put as the advice changes" {
  set_time_limit(120s)
  tab = open_tab("/")
  tab.resize(each(320, 768, 920, 1280), 900)
  piano = tab.bounding_box(css(".piano"))
  strike(tab, white_key(read_score(tab)[0].step + 2))
  expect tab.bounding_box(css(".piano")) == piano
  expect not tab.overflows_horizontally(css("html"))
  tab.press("n")
  expect tab.bounding_box(css(".piano")) == piano
}

test "random use doesn't break the page" {
  set_time_limit(120s)
  open_at(each(0, 9)).run_random_steps(60)
}
