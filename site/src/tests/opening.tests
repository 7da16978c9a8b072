// The buttons that open more notes without waiting.
import test_tabs { BrowserTab, css, open_tab, wait }
import ./player { open_at, play, play_phrase, play_until, skip_until, text_of, widens_within }
import ./reader { read_score }

with test_tabs

const more_treble = "Open more treble notes"
const more_bass = "Open more bass notes"

fn open_notes(tab: BrowserTab, clef: Str) -> Text { tab.name_of(css(".range-{clef} svg")) }

// What the panels say has opened, with the bass first.
fn news(tab: BrowserTab) -> List<Text> { tab.texts(css(".opened")).filter(it => not it.is_empty()) }

test "a press opens its own clef's next notes at once, and they're saved" {
  set_time_limit(120s)
  tab = open_tab("/")
  tab.click(each("Both", "Treble", "Bass", "Grand staff"))
  phrase = read_score(tab)
  tab.click(more_treble)
  expect news(tab) == ["Your treble range now has F4 and A4."] and read_score(tab) == phrase
  for _ in 0..2 {
    expect text_of(tab, ".clefs small") == "3 of 17 notes | 5 of 17 notes"
    expect open_notes(tab, "treble") == "Open notes: C4, F4, G4, A4 and C5"
    expect open_notes(tab, "bass") == "Open notes: C3, F3 and C4"
    expect text_of(tab, ".range-treble .outlook") == "To widen it, read C4, F4, A4 and C5 quickly."
    tab.reload()
  }
}

test "nine presses open a clef that isn't chosen, and then its button goes" {
  tab = open_tab("/")
  tab.click("Treble")
  pairs = ["E3 and G3", "D3 and B3", "B2 and A3", "A2 and D4", "G2 and E4"]
  for step in pairs[..] + ["F2", "E2", "D2", "C2"] {
    tab.click(more_bass)
    expect text_of(tab, ".range-bass .opened") == "Your bass range now has {step}."
  }

  expect text_of(tab, ".clefs small") == "17 of 17 notes | 3 of 17 notes"
  expect text_of(tab, ".clefs button") == more_treble
}

test "a slow reader can open both clefs in the middle of a phrase, and play on" {
  set_time_limit(120s)
  tab = open_tab("/")
  tab.click("Grand staff")
  expect not widens_within(tab, 3, 6s)
  notes = read_score(tab)
  play(tab, notes[..2], time: 6s)
  expect text_of(tab, ".clefs small") == "3 of 17 notes | 3 of 17 notes"

  wait(4s)
  for button in [more_treble, more_bass] { tab.click(button) }
  expect text_of(tab, ".clefs small") == "5 of 17 notes | 5 of 17 notes"
  expect read_score(tab) == notes and tab.count(css(".note.clean")) == 2
  third = tab.bounding_box(css(".score .note:nth-child(3) .head"))
  expect tab.bounding_box(css(".score .cursor")).overlaps(third)
  expect tab.count(css(".plot li")) == 3

  // The third note's clock ran on through the presses.
  play(tab, notes[2..], time: 2s)
  expect text_of(tab, ".note:nth-child(3) .time") == "6.0 s"
  expect news(tab) == ["Your bass range now has E3 and G3.", "Your treble range now has F4 and A4."]
  tab.click("Next phrase")
  expect news(tab).is_empty()
}

test "the range goes on widening from a press, once its new edges are quick" {
  set_time_limit(120s)
  tab = open_tab("/")
  tab.click(more_treble)
  tab.reload()
  tab.click("Treble")
  var read = List<Text>()
  for _ in 0..10 {
    read.append(read_score(tab).map(note => note.name().replace("♯", "").replace("♭", "")))
    is_earned = ["C4", "F4", "A4", "C5"].all(edge => read.count(name => name == edge) >= 2)
    play_phrase(tab)
    expect (tab.count(css(".widened")) == 1) == is_earned
    if is_earned { break }
    tab.click("Next phrase")
  }

  expect text_of(tab, ".widened") == "Your treble range now has D4 and B4."
}

test "a miss that isn't at an edge doesn't hold the button, and is still followed up" {
  tab = open_at(3)
  tab.click("Treble")
  skip_until(tab, notes => notes.any(note => note.name() == "G4"))
  notes = read_score(tab)
  at = notes.find_where(note => note.name() == "G4") else panic("the G4 has gone")
  play(tab, notes[..at], time: 6s)
  wait(6s)
  tab.click("A4")
  play(tab, notes[at..], time: 6s)
  summary = text_of(tab, ".advice")

  tab.click(more_treble)
  expect news(tab) == ["Your treble range now has B3 and E5."]
  expect text_of(tab, ".advice") == summary
  expect text_of(tab, ".traps strong") == "0 slips | 1 slip | 0 slips | 0 slips"
  expect text_of(tab, ".traps .trap-line footer span") == "2 clean phrases to go"
  tab.click("Next phrase")
  expect text_of(tab, ".reason") == "Written for your miscounted line"
}

test "a press leaves the summary's new notes alone, and starting over undoes both" {
  set_time_limit(120s)
  tab = open_tab("/")
  tab.click("Treble")
  expect widens_within(tab, 3, 1s)
  tab.click(more_treble)
  expect news(tab) == ["Your treble range now has D4 and B4."]
  expect text_of(tab, ".widened, .advice text") == "Your treble range now has F4 and A4. | F4 | A4"

  for button in ["How it works", "Start over", "Erase"] { tab.click(button) }
  expect open_notes(tab, "treble") == "Open notes: C4, G4 and C5"
  expect open_notes(tab, "bass") == "Open notes: C3, F3 and C4"
  expect tab.texts(css(".clefs button")) == [more_bass, more_treble] and news(tab).is_empty()
}

test "a missed edge note holds its own clef's button, until it's been read right three times" {
  set_time_limit(120s)
  tab = open_tab("/")
  tab.click("Treble")
  _ = play_until(tab, note => note.name() == "C5")
  tab.click(each("D5", "Show me"))
  expect tab.is_disabled(more_treble) and tab.is_enabled(more_bass)
  tab.press_in(more_treble, "enter")
  tab.click(more_bass)
  expect text_of(tab, ".clefs small") == "5 of 17 notes | 3 of 17 notes"
  expect text_of(tab, ".range-treble .outlook") == "Held here while you're missing C5."
  expect news(tab) == ["Your bass range now has E3 and G3."]

  var readings = 0
  while readings < 3 {
    tab.press("n")
    for note in read_score(tab) {
      expect tab.is_disabled(more_treble) == (readings < 3)
      play(tab, [note], time: 6s)
      if note.name() == "C5" { readings += 1 }
    }
  }

  tab.click(more_treble)
  expect news(tab) == ["Your treble range now has F4 and A4."]
}

test "the buttons work from the keyboard, which keeps its place when one goes" {
  tab = open_at(7)
  tab.press_in("Practice accidentals", "tab")
  expect tab.is_focused(more_bass)
  tab.press("enter")
  tab.press("space")
  expect news(tab) == ["Your bass range now has C2."] and tab.is_focused(css(".range-bass"))
  tab.press("tab")
  tab.press("enter")
  expect text_of(tab, ".clefs small") == "17 of 17 notes | 16 of 17 notes"
  tab.press("s")
  expect tab.count(css(".key.answer")) == 1
}

test "two tabs' presses add up, and a miss or a fresh start in one reaches the other" {
  (one, two) = (open_tab("/"), open_tab("/"))
  one.click("Show me")
  two.press_in(more_treble, "enter")
  for tab in [one, two] { tab.click(more_bass) }
  for tab in [one, two] {
    expect text_of(tab, ".clefs small") == "7 of 17 notes | 3 of 17 notes"
  }

  expect news(one) == ["Your bass range now has E3 and G3."]
  expect news(two) == ["Your bass range now has D3 and B3."]
  for button in ["How it works", "Start over", "Erase"] { one.click(button) }
  expect news(two).is_empty()
}

test "a press still opens notes when storage is full" {
  tab = open_tab("/")
  tab.set_storage_full(true)
  for _ in 0..2 { tab.click(more_treble) }
  expect news(tab) == ["Your treble range now has D4 and B4."]
}
