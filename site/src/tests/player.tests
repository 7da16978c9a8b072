// Steps that the page tests share.
import test_tabs { BrowserTab, css, open_blank_tab, wait }
import ../rules/pupil { saved_at }
import ./reader { Seen, read_score }

pub fn strike(tab: BrowserTab, key: Int) { tab.click(css("#key-{key}")) }

// Plays these notes correctly, taking `time` over each.
pub fn play(tab: BrowserTab, notes: [Seen], time: Duration = 1s) {
  for note in notes {
    wait(time)
    strike(tab, note.key())
  }
}

pub fn play_phrase(tab: BrowserTab, time: Duration = 1s) { play(tab, read_score(tab), time: time) }

// Opens the page for someone who has reached `stage` in both clefs. `trouble` is a focus as JSON.
pub fn open_at(stage: Int, trouble: Str = "") -> BrowserTab {
  tab = open_blank_tab()
  tab.store(:local, "progress", saved_at(stage, stage, waiting: trouble))
  tab.visit("/")
  tab
}

pub fn text_of(tab: BrowserTab, selector: Str) -> Text { tab.texts(css(selector)).join(" | ") }

// Plays from the start up to the first note that's wanted, and returns the notes that are left.
pub fn play_until(tab: BrowserTab, is_wanted: fn(Seen) -> Bool) -> List<Seen> {
  notes = read_score(tab)
  at = notes.find_where(is_wanted) else panic("the phrase has no such note")
  play(tab, notes[..at])
  wait(1s)
  notes[at..]
}

pub const f_sharp_in_signature = `{"trap":"signature","clef":"treble","place":3,"signature":1}`
pub const f_sharp_as_accidental = `{"trap":"accidental","clef":"treble","place":3,"sign":"sharp"}`

// Plays clean phrases until the range widens, and returns whether it did.
pub fn widens_within(tab: BrowserTab, phrases: Int, time: Duration) -> Bool {
  for _ in 0..phrases {
    play_phrase(tab, time: time)
    if tab.count(css(".widened")) > 0 { return true }
    tab.click("Next phrase")
  }

  false
}
