// What's kept in the browser, and how tabs share it.
import test_tabs { css, open_blank_tab, open_tab }
import ./player {
  click_key, f_sharp_in_signature, open_at, open_with, play, play_phrase, play_until, text_of,
  widens_within,
}
import ./reader { read_score, white_key }

with test_tabs

test "starting over asks first, and then goes back to the landmarks" {
  tab = open_at(9, waiting: f_sharp_in_signature)
  tab.click("How it works")
  tab.click("Start over")
  tab.click("Cancel")
  tab.click("Back to the piano")
  expect text_of(tab, ".range-treble small") == "17 of 17 notes"
  tab.click("How it works")
  tab.click("Start over")
  tab.click("Erase")
  expect text_of(tab, ".range-treble small") == "3 of 17 notes"
  expect read_score(tab).all(note => note.name() is "C4" | "G4" | "C5")
}

test "two tabs that play at once add to the same record" {
  (one, two) = (open_tab("/"), open_tab("/"))
  click_key(one, white_key(read_score(one)[0].step + 1))
  click_key(two, white_key(read_score(two)[0].step - 12))
  play_phrase(one)
  play_phrase(two)
  for tab in [one, two] {
    expect text_of(tab, ".traps strong") == "1 slip | 1 slip | 0 slips | 0 slips"
    expect tab.count(css(".plot li")) == 2
  }
}

test "a miss in one tab holds a range that another was about to widen" {
  one = open_tab("/")
  ready = `{"treble":{"clef":"treble","stage":4,`
    + `"readings":[[-1,["quick","quick","quick"]],[9,["quick","quick","quick"]]]},`
    + `"troubles":[{"focus":{"trap":"line","clef":"treble","place":9}}]}`
  one.store(:local, "progress", ready)

  // The first tab's phrase has only landmarks, so it can't make up for a miss on B3 or E5.
  two = open_tab("/")
  _ = play_until(two, note => note.name() == "E5")
  (is_missed, notes_open) = each((true, 11), (false, 13))
  if is_missed { two.click("D2") }
  play(one, read_score(one))
  expect text_of(one, ".range-treble small") == "{notes_open} of 17 notes"
}

test "a summary goes on naming its own notes when another tab widens the range further" {
  tab = open_tab("/")
  tab.click("Treble")
  expect widens_within(tab, 3, 1s)
  tab.store(:local, "progress", `{"treble":{"clef":"treble","stage":2}}`)
  expect text_of(tab, ".range-treble small") == "7 of 17 notes"
  expect text_of(tab, ".widened, .advice text") == "Your treble range now has F4 and A4. | F4 | A4"
}

test "a slip on a note that another tab has closed doesn't bring that note back" {
  tab = open_at(3, waiting: f_sharp_in_signature)
  rest = play_until(tab, note => note.name() == "F♯4")
  tab.store(:local, "progress", `{}`)
  tab.click("F4")
  play(tab, rest)
  tab.click("Next phrase")
  expect read_score(tab).all(note => note.name() is "C3" | "F3" | "C4")
}

test "saved progress brings back the ranges, the slips and the fresh phrase that's due" {
  tab = open_with(
    `{"treble":{"clef":"treble","stage":9},`
      + `"bass":{"clef":"bass","stage":4,"readings":[[1,["missed"]]]},"slips":[["accidental",3]],`
      + `"troubles":[{"focus":{"trap":"accidental","clef":"treble","place":10,"sign":"sharp",`
      + `"carry":{"from_octave":3}},"phrases_left":1}],`
      + `"phrases_played":9,"follow_ups":["treble","treble","treble"],"detours":7}`
  )
  expect text_of(tab, ".lesson > *") == "Mind the clef | Bass then treble clef, C major"
  expect text_of(tab, ".traps .trap-accidental :is(strong, span)")
    == "3 slips | 1 clean phrase to go"
  expect text_of(tab, ".range-bass :is(small, .outlook)")
    == "11 of 17 notes | Held here while you're missing D4."
  play_phrase(tab)
  tab.click("Next phrase")
  expect text_of(tab, ".lesson h2, .setting") == "Leave it in its octave | Treble clef, C major"
}

test "preferences that were saved before the grand staff load whole" {
  tab = open_blank_tab()
  tab.store(
    :local,
    "preferences",
    `{"clefs":"bass","pace":"brisk","is_sound_on":false,"shows_key_names":true}`,
  )
  tab.visit("/")
  expect text_of(tab, `.segmented [aria-pressed="true"]`) == "Bass | 1.5 s"
  expect ["Key names", "Sound"].map(tool => tab.attribute(tool, "aria-pressed"))
    == ["true", "false"]
}

test "the drill starts afresh if what's saved can't be read" {
  tab = open_at(99)
  play_phrase(tab)
  expect text_of(tab, ".range-bass small") == "3 of 17 notes"
}

test "the drill still follows up a slip when storage is full" {
  tab = open_tab("/")
  tab.set_storage_full(true)
  click_key(tab, white_key(read_score(tab)[0].step + 1))
  play_phrase(tab)
  tab.click("Next phrase")
  expect text_of(tab, ".reason") == "Written for your miscounted line"
}
