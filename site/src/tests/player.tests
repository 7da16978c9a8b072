// Steps that the page tests share.
import json
import test_tabs { BrowserTab, css, open_blank_tab, wait }
import ../rules/notation { Phrase }
import ../rules/pupil { progress_at, saved_at, slip_at_end }
import ../rules/shorthand { key_of }
import ./reader { Seen, read_score }

pub fn open_with(saved_progress: Str) -> BrowserTab {
  tab = open_blank_tab()
  tab.store(:local, "progress", saved_progress)
  tab.visit("/")
  tab
}

// Opens the page for someone who has reached `stage` in both clefs. `waiting` is a slip's focus as
// JSON, which the first phrase follows up.
pub fn open_at(stage: Int, waiting: Str = "") -> BrowserTab {
  open_with(saved_at(stage, stage, waiting: waiting))
}

pub const f_sharp_in_signature = `{"trap":"signature","clef":"treble","place":3,"signature":1}`
pub const f_sharp_as_accidental = `{"trap":"accidental","clef":"treble","place":3,"sign":"sharp"}`

// A made-up slip, whose follow-up has this note under this key signature. The page saves a miscount
// with no signature, but no real slip's follow-up can put any note in any key.
pub fn note_in_key(clef: Str, place: Int, signature: Int) -> Text {
  focus = `{"trap":"line","clef":"CLEF","place":PLACE,"signature":SIGNS}`
  focus.replace("CLEF", clef).replace("PLACE", "{place}").replace("SIGNS", "{signature}")
}

// Opens the page for someone with every note open, who has just played `wrong` for the last note.
pub fn open_after(phrase: Phrase, wrong: Str) -> BrowserTab {
  var progress = progress_at(9)
  slip_at_end(edit progress, phrase, key_of(wrong))
  open_with(json.encode(progress))
}

pub fn text_of(tab: BrowserTab, selector: Str) -> Text { tab.texts(css(selector)).join(" | ") }

// Skips phrases until one is wanted, which may be the one on the stand.
pub fn skip_until(tab: BrowserTab, is_wanted: fn(List<Seen>) -> Bool) {
  while not is_wanted(read_score(tab)) { tab.press("n") }
}

pub fn click_key(tab: BrowserTab, key: Int) { tab.click(css("#key-{key}")) }

// Plays these notes correctly, taking `time` over each.
pub fn play(tab: BrowserTab, notes: [Seen], time: Duration = 1s) {
  for note in notes {
    wait(time)
    click_key(tab, note.key())
  }
}

pub fn play_phrase(tab: BrowserTab, time: Duration = 1s) { play(tab, read_score(tab), time: time) }

// Plays from the start up to the first note that's wanted, and returns the notes that are left.
pub fn play_until(tab: BrowserTab, is_wanted: fn(Seen) -> Bool) -> List<Seen> {
  notes = read_score(tab)
  at = notes.find_where(is_wanted) else panic("the phrase has no such note")
  play(tab, notes[..at])
  wait(1s)
  notes[at..]
}

// Plays clean phrases until the range widens, and returns whether it did.
pub fn widens_within(tab: BrowserTab, phrases: Int, time: Duration) -> Bool {
  for _ in 0..phrases {
    play_phrase(tab, time: time)
    if tab.count(css(".widened")) > 0 { return true }
    tab.click("Next phrase")
  }

  false
}
