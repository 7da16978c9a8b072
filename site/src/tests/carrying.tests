// What the page does after a sign has been carried too far.
import test_tabs { BrowserTab, css, wait }
import ../rules/shorthand { phrase_of }
import ./player { open_after, play, play_phrase, text_of }
import ./reader { Seen, position, read_score }

with test_tabs

// Whether the first bar has `source` with a sign beside it, and then `plain` with none.
fn first_bar_has(tab: BrowserTab, source: Str, plain: Str) -> Bool {
  var is_past_sign = false
  for note in read_score(tab) {
    if note.bar > 1 { break }
    if is_past_sign and not note.has_accidental and note.name() == plain { return true }
    if note.has_accidental and note.name() == source { is_past_sign = true }
  }

  false
}

test "a sharp that was carried to another octave is set in two phrases, and then let go" {
  tab = open_after(phrase_of("F#4 A4 F5"), "F#5")
  for to_go in ["2 clean phrases to go", "1 clean phrase to go"] {
    expect text_of(tab, ".setting, .traps footer span") == "Treble clef, C major | {to_go}"
    expect first_bar_has(tab, "F♯4", "F5")
    play_phrase(tab)
    tab.click("Next phrase")
  }

  expect text_of(tab, ".reason, .traps footer span") == ""
  expect text_of(tab, ".traps strong") == "0 slips | 0 slips | 0 slips | 1 slip"
}

test "a natural that was carried to another octave is set in its own clef and key" {
  tab = open_after(phrase_of("Bn3 F3 B2", clef: :bass, signature: -1), "B2")
  expect text_of(tab, ".setting") == "Bass clef, F major"
  expect first_bar_has(tab, "B3", "B♭2")
}

test "Practice sets a carried sign that's waiting, and the other clef's phrases don't count" {
  tab = open_after(phrase_of("F#4 A4 F5"), "F#5")
  tab.click("Practice accidentals")
  expect text_of(tab, ".setting") == "Treble clef, C major" and first_bar_has(tab, "F♯4", "F5")
  tab.click("Bass")
  for _ in 0..2 {
    tab.click("Practice accidentals")
    expect text_of(tab, ".setting").starts_with("Bass clef")
    play_phrase(tab)
    expect text_of(tab, ".advice h3") == "A clean read"
  }

  tab.click("Both")
  expect text_of(tab, ".traps footer span") == "2 clean phrases to go"
  expect first_bar_has(tab, "F♯4", "F5")
}

test "a sharp that was forgotten or overlooked still has to be held" {
  tab = open_after(phrase_of(each("F#4 G4 F4", "F#4")), "F4")
  expect first_bar_has(tab, "F♯4", "F♯4")
  expect text_of(tab, ".lesson h2, .advice h3")
    == "Hold it until the barline | A sign lasts for its bar"
}

test "the heading and the tip say that a sign stays in its octave" {
  tab = open_after(phrase_of("Bn3 F3 B2", clef: :bass, signature: -1), "B2")
  expect text_of(tab, ".lesson h2, .advice h3")
    == "Leave it in its octave | A sign stays in its octave"
  expect text_of(tab, ".advice p")
    .starts_with("A natural beside a note is only for that line or space.")
  expect text_of(tab, ".advice text") == "B3 | B♭2" and tab.count(css(".figure .barline")) == 0
  expect [1, 2].map(nth => position(tab, ".figure :nth-child({nth} of .head)").1) == [-25, 10]
}

test "the heading and the tip say that the barline ends a sign" {
  tab = open_after(phrase_of("Fn4 | F4", signature: 1), "F4")
  expect text_of(tab, ".lesson h2, .advice h3")
    == "Let it go at the barline | The barline ends a sign"
  expect text_of(tab, ".advice p").starts_with("A natural beside a note stops at the barline.")
  expect text_of(tab, ".advice text") == "F4 | F♯4" and tab.count(css(".figure .barline")) == 1
}

test "carrying the sign again in a follow-up starts its two phrases afresh" {
  tab = open_after(phrase_of("F#4 A4 F5"), "F#5")
  play_phrase(tab)
  tab.click("Next phrase")
  notes = read_score(tab)
  source = notes.find_where(note => note.has_accidental) else panic("no note has a sign")
  at = source
    + (notes[source..].find_where(note => note.name() == "F5") else panic("no F5 follows"))
  play(tab, notes[..at])
  wait(1s)
  tab.click("F♯5 or G♭5")
  expect text_of(tab, ".verdict") == "That sign stays in its octave"
  play(tab, notes[at..])
  tab.click("Next phrase")
  expect text_of(tab, ".traps footer span") == "2 clean phrases to go"
  expect first_bar_has(tab, "F♯4", "F5")
}

// The position of a lower C4 that follows a written upper C♯4 in its bar.
fn c_after_upper_sharp(notes: [Seen]) -> Int {
  source = notes.find_where(note => note.is_treble and note.has_accidental and note.name() == "C♯4")
    else panic("there's no upper C♯4")
  later = notes[source..].find_where(note => {
    not note.is_treble
      and not note.has_accidental
      and note.name() == "C4"
      and note.bar == notes[source].bar
  })

  source + (later else panic("no lower C4 follows it"))
}

test "a sharp that was carried to the other staff waits for the grand staff, and is let go there" {
  set_time_limit(120s)
  tab = open_after(phrase_of("^C#4 _C4"), "C#4")
  for _ in 0..2 {
    expect tab.count(css(".reason, .next")) == 0
    tab.click("Practice accidentals")
    play_phrase(tab)
  }

  tab.click("Grand staff")
  for to_go in ["2 clean phrases to go", "1 clean phrase to go"] {
    expect text_of(tab, ".setting, .traps footer span") == "Grand staff, C major | {to_go}"
    notes = read_score(tab)
    expect c_after_upper_sharp(notes) > 0
    play(tab, notes)
    tab.click("Next phrase")
  }

  expect text_of(tab, ".reason, .traps footer span") == ""
  expect text_of(tab, ".traps strong") == "0 slips | 0 slips | 0 slips | 1 slip"
}

test "a sign that's carried to the other staff has its own heading, tip and explanation" {
  tab = open_after(phrase_of("^C#4 _C4"), "C#4")
  tab.click("Grand staff")
  expect text_of(tab, ".lesson h2, .advice h3")
    == "Leave it on its staff | A sign stays on its staff"
  expect text_of(tab, ".advice p").starts_with("A sharp on the upper staff never reaches the lower")
  expect text_of(tab, ".advice text") == "upper C♯4 | lower C4"
  expect [1, 2].map(nth => position(tab, ".figure:nth-child({nth}) .head").1) == [30, -30]

  notes = read_score(tab)
  play(tab, notes[..c_after_upper_sharp(notes)])
  wait(1s)
  tab.click("C♯4 or D♭4")
  expect text_of(tab, ".verdict") == "That sign stays on its staff"
  expect text_of(tab, ".advice p")
    == "You played C♯4. The sharp on the upper staff doesn't reach the lower one, so this is C4."
  expect text_of(tab, ".traps strong") == "0 slips | 0 slips | 0 slips | 2 slips"
  expect position(tab, ".score .lit").1 == 30
}

test "the tip for a sign that was carried up from the lower staff names both staves and both notes" {
  tab = open_after(phrase_of("_Bb2 ^B4"), "Bb4")
  tab.click("Grand staff")
  expect text_of(tab, ".advice p")
    == "A flat on the lower staff never reaches the upper one, even at the same pitch."
  expect text_of(tab, ".advice text") == "lower B♭2 | upper B4"
}
