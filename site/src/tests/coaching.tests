// What the coach says and shows, and the follow-ups that a slip leads to.
import test_tabs { css, open_tab }
import ../rules/shorthand { phrase_of }
import ./player {
  f_sharp_as_accidental, f_sharp_in_signature, note_in_key, open_after, open_at, play, play_phrase,
  play_until, text_of,
}
import ./reader { barline_of, is_treble_clef, position, read_score }

with test_tabs

test "a clef mix-up lights the clef, and shows the same line in both clefs" {
  tab = open_at(0, waiting: `{"trap":"line","clef":"treble","place":4}`)
  _ = play_until(tab, note => note.name() == "G4")
  tab.click("B2")
  expect text_of(tab, ".advice h3") == "That's the other clef"
  expect text_of(tab, ".advice text") == "It says G4 | You read B2"
  expect is_treble_clef(tab, ".written .clef") and not is_treble_clef(tab, ".misread .clef")
  expect position(tab, ".written .head").1 == 10 and position(tab, ".misread .head").1 == 10
  expect tab.count(css(".score .clef.lit")) == 1
}

test "a miscount shows the two notes, and is cleared by the right key" {
  tab = open_at(0, waiting: `{"trap":"line","clef":"bass","place":-4}`)
  _ = play_until(tab, note => note.name() == "F3")
  tab.click("D3")
  expect text_of(tab, ".advice p")
    == "You played D3. That's one line too low, or else the treble clef's letter. This is F3: the landmark bass F."
  expect position(tab, ".written .head").1 == -10 and position(tab, ".misread .head").1 == 0
  tab.click("F3")
  expect tab.count(css(".verdict, .clue")) == 0
}

test "a forgotten key signature lights its sharp" {
  tab = open_at(3, waiting: f_sharp_in_signature)
  _ = play_until(tab, note => note.name() == "F♯4")
  tab.click("F4")
  expect text_of(tab, ".advice h3") == "The key signature still counts"
  expect position(tab, ".score .lit").1 == -20
}

test "a forgotten accidental is highlighted from its sign to the barline" {
  tab = open_at(3, waiting: f_sharp_as_accidental)
  _ = play_until(tab, note => note.name() == "F♯4" and not note.has_accidental)
  tab.click("F4")
  expect text_of(tab, ".advice h3") == "The earlier sign still holds"
  (x, y) = position(tab, ".score .lit")
  clue = ["x", "y", "width"].map(name => tab.attribute(css(".clue"), name)?.to_int())
  expect clue == [x - 7, y - 4, barline_of(tab) - (x - 7)]
}

test "a clef mix-up leads to two phrases that change clef, and is then let go" {
  set_time_limit(120s)
  tab = open_tab("/")
  rest = play_until(tab, note => note.name() == "G4")
  tab.click("B2")
  play(tab, rest)
  total = read_score(tab).size
  expect text_of(tab, ".advice h3") == "{total - 1} of {total} right first time"
  expect text_of(tab, ".findings li") == "1 clef mix-up"
  for _ in 0..2 {
    expect text_of(tab, ".next") == "The next phrase works on your clef mix-up."
    tab.click("Next phrase")
    expect text_of(tab, ".lesson p")
      == "Treble then bass clef, C major | Written for your clef mix-up"
    notes = read_score(tab)
    expect notes.any(note => note.name() == "G4") and notes.any(note => not note.is_treble)
    play(tab, notes)
  }

  tab.click("Next phrase")
  expect tab.count(css(".reason")) == 0
}

test "a forgotten sharp comes back in the next phrase, even after a reload" {
  tab = open_at(3, waiting: f_sharp_in_signature)
  play_phrase(tab)
  tab.click("Next phrase")
  rest = play_until(tab, note => note.name() == "F♯4")
  tab.click("F4")
  play(tab, rest)
  tab.reload()
  expect text_of(tab, ".lesson p")
    == "Treble clef, G major | Written for your forgotten key signature"
  expect text_of(tab, ".advice h3") == "This key has F♯"
  expect read_score(tab).any(note => note.name() == "F♯4" and not note.has_accidental)
}

test "a key signature's tip lists its signs, and shows the first in two octaves" {
  tab = open_after(phrase_of("E3", clef: :bass, signature: -3), "E3")
  expect text_of(tab, ".advice h3") == "This key has B♭, E♭, A♭"
  expect text_of(tab, ".advice text") == "B♭2 | B♭3"
}

test "a clean phrase is summed up with its pace" {
  tab = open_tab("/")
  play_phrase(tab, time: 4.2s)
  expect text_of(tab, ".advice h3, .advice .pace") == "A clean read | About 4.2 s a note."
}

test "the tips draw each landmark on its own line or space" {
  tab = open_tab("/")
  expect text_of(tab, ".advice text") == "middle C | treble G | treble C"
  heights = [1, 2, 3].map(nth => position(tab, ".figure :nth-child({nth} of .head)").1)
  expect heights == [30, 10, -5]
  tab.click("Practice clef mix-ups")
  expect text_of(tab, ".advice text") == "treble G | bass F"
  expect [1, 2].map(nth => position(tab, ".figure:nth-child({nth}) .head").1) == [10, -10]
}

// In the bass clef, this note's line would be the key signature's F♯.
const d_in_g_major = note_in_key("treble", 8, 1)

test "a clef mix-up that leaves out the sign is counted, and is explained by the key that was played" {
  tab = open_at(9, waiting: d_in_g_major)
  rest = play_until(tab, note => note.name() == "D5")
  (key, played, doubt) =
    each(("F3", "F3", ""), ("F4", "F4", ""), ("f", "F3", " It could also be one line too high."))
  if key == "f" { tab.press(key) } else { tab.click(key) }
  expect text_of(tab, ".traps strong") == "1 slip | 0 slips | 0 slips | 0 slips"
  expect text_of(tab, ".advice p")
    == "You played {played}. This line is F in the bass clef if you leave out the sharp, "
      + "but in the treble clef it's D5.{doubt}"
  expect text_of(tab, ".advice text") == "It says D5 | You read F3"
  expect tab.count(css(".misread .sign")) == 0 and tab.name_of(css(".key.wrong")) == played
  play(tab, rest)
  expect text_of(tab, ".next") == "The next phrase works on your clef mix-up."
}

test "the next line along mentions the other clef's letter, with or without its sign" {
  tab = open_at(9, waiting: d_in_g_major)
  _ = play_until(tab, note => note.name() == "D5")
  tab.click(each("F5", "F♯5 or G♭5"))
  expect text_of(tab, ".verdict") == "A miscounted line"
  expect text_of(tab, ".advice p").contains("one line too high, or else the bass clef's letter.")
}
