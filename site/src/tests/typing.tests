// Answering by typing a note's name.
import test_tabs { BrowserTab, css, open_tab, wait }
import ./player { f_sharp_in_signature, open_at, play_until, text_of }
import ./reader { read_score, step_name, white_key }

with test_tabs

// `press` would take "+" for the joint in a chord.
fn type_key(tab: BrowserTab, key: Str, is_shifted: Bool = false) {
  if is_shifted { tab.key_down("shift") }
  tab.key_down(key)
  tab.key_up(key)
  if is_shifted { tab.key_up("shift") }
}

test "a typed note is right in either spelling" {
  tab = open_at(3, waiting: f_sharp_in_signature)
  _ = play_until(tab, note => note.name() == "F♯4")
  for key in each(["#", "f"], ["+", "f"], ["-", "g"]) { type_key(tab, key) }
  expect tab.texts(css(".note.clean .name")).last() == "F♯4"
}

test "a plus makes a sharp on a keyboard where it needs Shift" {
  tab = open_at(3, waiting: f_sharp_in_signature)
  _ = play_until(tab, note => note.name() == "F♯4")
  type_key(tab, "+", is_shifted: true)
  tab.press("f")
  expect text_of(tab, ".verdict") == ""
  expect tab.texts(css(".note.clean .name")).last() == "F♯4"
}

// Which signs need Shift depends on the keyboard, and it may still be down for the letter.
test "a phrase that's typed correctly is clean, with any sign and with or without Shift" {
  set_time_limit(120s)
  tab = open_at(9)
  is_shifted = each(false, true)
  for (sign, semitones) in [("+", 1), ("#", 1), ("=", 1), ("-", -1)] {
    tab.click("Practice key signatures")
    notes = read_score(tab)
    for note in notes {
      wait(1s)
      steps = [note.step - 1, note.step, note.step + 1]
      uses_sign = steps.any(step => white_key(step) + semitones == note.key())
      if uses_sign { type_key(tab, sign, is_shifted: is_shifted) }
      white = if uses_sign { note.key() - semitones } else { note.key() }
      step = steps.first_where(it => white_key(it) == white) else panic("no letter fits")
      letter = step_name(step)[..1]
      type_key(tab, if is_shifted { letter } else { letter.lower_ascii() }, is_shifted: is_shifted)
    }

    expect tab.texts(css(".note.clean .name")) == notes.map(note => note.name())
  }
}

test "B sharp will do for C" {
  tab = open_tab("/")
  _ = play_until(tab, note => note.name() == "C5")
  tab.press("#")
  tab.press("b")
  expect tab.texts(css(".note.clean .name")).last() == "C5"
}

test "a typed sign can be taken back, and doesn't outlive its note or its phrase" {
  tab = open_tab("/")
  tab.press("-")
  expect text_of(tab, ".waiting") == "♭ Now type the letter."
  tab.press(each("-", "n", "d"))
  expect text_of(tab, ".waiting") == ""
}

test "a held letter plays once, and Ctrl with a letter not at all" {
  tab = open_tab("/")
  tab.press("ctrl+d")
  expect tab.count(css(".key.wrong")) == 0
  tab.key_down("d")
  tab.key_repeat("d")
  expect tab.count(css(".key.wrong")) == 1 and tab.count(css(".key.answer")) == 0
}

test "letters don't play while the help is open" {
  tab = open_tab("/")
  tab.click("How it works")
  tab.press("d")
  tab.click("Back to the piano")
  expect tab.count(css(".key.wrong")) == 0
}

test "a typed letter that fits both is a clef mix-up, and the miscount is mentioned" {
  (waiting, written, letter, twin, way) = each(
    (`{"trap":"line","clef":"treble","place":4}`, "G4", "b", "B2", "high"),
    (`{"trap":"line","clef":"bass","place":-4}`, "F3", "d", "D5", "low"),
  )
  tab = open_at(9, waiting: waiting)
  _ = play_until(tab, note => note.name() == written)
  tab.press(letter)
  expect text_of(tab, ".traps strong") == "1 slip | 0 slips | 0 slips | 0 slips"
  expect text_of(tab, ".advice p").ends_with("it's {written}. It could also be one line too {way}.")

  // A clicked key shows its octave, which is too far away for a miscount.
  tab.click(twin)
  expect text_of(tab, ".advice p").ends_with("it's {written}.")
}

test "typed answers widen the range" {
  tab = open_tab("/")
  tab.click("Treble")
  for _ in 0..3 {
    for note in read_score(tab) {
      wait(1s)
      tab.press(note.name()[..1].lower_ascii())
    }

    if tab.count(css(".widened")) > 0 { break }
    tab.press("n")
  }

  expect text_of(tab, ".widened") == "Your treble range now has F4 and A4."
}
