// Reading from two staves.
import test_tabs { css, open_tab }
import ./player { open_at, play, play_until, text_of }
import ./reader {
  Seen, is_treble_clef, position, read_score, read_signature, staff_selector, step_name,
}

with test_tabs

fn expect_both_staves(notes: [Seen]) {
  expect notes.count(note => note.is_treble) >= 2 and notes.count(note => not note.is_treble) >= 2
  expect notes.any(
    upper => upper.is_treble and notes.any(lower => not lower.is_treble and lower.bar == upper.bar)
  )
}

test "the choice is remembered, and a newcomer gets only landmarks, on both staves" {
  set_time_limit(120s)
  tab = open_tab("/")
  tab.click("Grand staff")
  tab.reload()
  expect text_of(tab, `.toolbar .segmented [aria-pressed="true"]`) == "Grand staff"
  expect text_of(tab, ".setting") == "Grand staff, C major"
  expect text_of(tab, ".advice text")
    == "middle C | treble G | treble C | bass C | bass F | middle C"
  expect_landmarks(read_score(tab))
  for trap in ["clef mix-ups", "miscounted lines", "key signatures", "accidentals"] {
    tab.click("Practice {trap}")
    expect_landmarks(read_score(tab))
  }
}

fn expect_landmarks(notes: [Seen]) {
  expect_both_staves(notes)
  expect notes.all(
    note => (note.is_treble, step_name(note.step)) is (true, "C4" | "G4" | "C5")
      | (false, "C3" | "F3" | "C4")
  )
}

test "the treble is above the bass, joined by a brace and barlines, and each has the signatures" {
  tab = open_at(9, waiting: `{"trap":"signature","clef":"bass","place":-8,"signature":-3}`)
  tab.click("Grand staff")
  expect [1, 2].map(nth => is_treble_clef(tab, "{staff_selector(nth)} .clef")) == [true, false]
  for nth in [1, 2] {
    expect read_signature(tab, nth_staff: nth) == [0, 0, -1, 0, 0, -1, -1]
    expect tab.count(css("{staff_selector(nth)} .meter path")) == 2
  }

  upper = tab.bounding_box(css("{staff_selector(1)} .staff-lines"))
  lower = tab.bounding_box(css("{staff_selector(2)} .staff-lines"))
  expect lower.y - upper.y > 2.5 * upper.height
  for joint in [".brace", ".barlines"] {
    box = tab.bounding_box(css(joint))
    expect (box.y - upper.y).abs() < 2.0
    expect (box.y + box.height - lower.y - lower.height).abs() < 2.0
  }
}

test "someone who plays just what's drawn on two staves is always marked right" {
  set_time_limit(120s)
  tab = open_at(each(1, 9))
  tab.click("Grand staff")
  for _ in 0..7 {
    notes = read_score(tab)
    expect_both_staves(notes)
    play(tab, notes)
    expect tab.texts(css(".note.clean .name")) == notes.map(note => note.name())
    tab.click("Next phrase")
  }
}

test "a clef mix-up lights its own staff's clef, and is followed up on both staves" {
  (stage, twin) = each((9, "D5"), (0, "C5"))
  tab = open_at(stage, waiting: `{"trap":"line","clef":"bass","place":-4}`)
  tab.click("Grand staff")
  rest = play_until(tab, note => note.name() == "F3")
  tab.click("D5")
  expect text_of(tab, ".verdict") == "That's the other clef"
  expect tab.count(css(".score .lit")) == 1 and not is_treble_clef(tab, ".score .lit")
  play(tab, rest)
  tab.click("Next phrase")
  notes = read_score(tab).map(note => (note.is_treble, note.name()))
  expect notes.has((false, "F3")) and notes.has((true, twin))

  // The slip was made on the grand staff, and the other choices follow it up too.
  tab.click("Bass")
  expect text_of(tab, ".lesson p") == "Bass clef, C major | Written for your clef mix-up"
  expect read_score(tab).any(note => note.name() == "F3")
}

test "a forgotten key signature is lit on the note's own staff" {
  tab = open_at(9, waiting: `{"trap":"signature","clef":"bass","place":-4,"signature":1}`)
  tab.click("Grand staff")
  _ = play_until(tab, note => note.name() == "F♯3")
  tab.click("F3")
  expect tab.count(css(".score .lit")) == 1 and tab.count(css("{staff_selector(2)} .lit")) == 1
  expect tab.attribute(css(".clue"), "y") == "{position(tab, staff_selector(2)).1 - 10 - 4}"
}
