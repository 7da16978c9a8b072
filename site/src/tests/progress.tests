// The panels under the piano: the traps' cards, the range and the pace.
import test_tabs { css, open_tab, role, wait }
import ./player { click_key, open_at, play, play_phrase, text_of, widens_within }
import ./reader { position, read_score, white_key }

with test_tabs

test "the map shows the open notes and their edges" {
  tab = open_at(1)
  expect text_of(tab, ".range-treble .open text") == "C | F | G | A | C"
  expect text_of(tab, ".range-bass .at-edge text") == "C | E | G | C"
  expect text_of(tab, ".range-bass small") == "5 of 17 notes"
  expect text_of(tab, ".range-treble .outlook") == "To widen it, read C4, F4, A4 and C5 quickly."
}

test "the range widens for quick reading, and not for slow" {
  set_time_limit(120s)
  tab = open_tab("/")
  tab.click("Treble")
  expect not widens_within(tab, 3, 6s)
  expect widens_within(tab, 3, 1s)
  expect text_of(tab, ".widened") == "Your treble range now has F4 and A4."
  expect text_of(tab, ".range-treble .fluent text") == "C | G | C"
  tab.reload()
  expect text_of(tab, ".clefs small") == "3 of 17 notes | 5 of 17 notes"
}

test "the range is held for as long as an edge note is missed or has to be shown" {
  set_time_limit(120s)
  tab = open_tab("/")
  tab.click("Treble")
  miss = each("D5", "Show me")
  for _ in 0..3 {
    for note in read_score(tab) {
      if note.name() == "C5" {
        wait(1s)
        tab.click(miss)
      }

      play(tab, [note])
    }

    tab.click("Next phrase")
  }

  expect text_of(tab, ".range-treble small") == "3 of 17 notes"
  expect text_of(tab, ".range-treble .outlook") == "Held here while you're missing C5."
  expect position(tab, ".range-treble .missed .head").1 == -5
  expect widens_within(tab, 4, 1s)
}

test "each slip is counted once, on its own card" {
  tab = open_at(0, waiting: `{"trap":"line","clef":"treble","place":4}`)
  notes = read_score(tab)
  for index, steps_off in [-12, 1, -1, -2] {
    wait(1s)
    click_key(tab, white_key(notes[index].step + steps_off))
    click_key(tab, white_key(notes[index].step + 1))
    click_key(tab, notes[index].key())
  }

  expect text_of(tab, ".traps strong") == "1 slip | 3 slips | 0 slips | 0 slips"
  expect tab.attribute(css(".trap-line .share div"), "style")?.contains("75%") == true
  play(tab, notes[4..])
  expect text_of(tab, ".findings li") == "1 clef mix-up | 3 miscounted lines"
  tab.click("Next phrase")
  play_phrase(tab)
  expect text_of(tab, ".traps footer span") == "2 clean phrases to go | 1 clean phrase to go"
}

test "a newcomer can ask for a trap" {
  tab = open_tab("/")
  tab.click("Practice key signatures")
  expect text_of(tab, ".lesson > *") == "Remember the key signature | Treble clef, D major"
  tab.click("Practice accidentals")
  expect read_score(tab).any(note => note.shift == 1 and not note.has_accidental)
}

test "the pace chart has a bar for each phrase, against the chosen limit" {
  tab = open_tab("/")
  play_phrase(tab, time: 4.5s)
  tab.click("Next phrase")
  play_phrase(tab, time: 1.5s)
  expect text_of(tab, ".pace-chart .muted") == "2 phrases played. The last took 1.5 s a note."
  expect tab.attribute(css(".plot li:not(.quick)"), "style")?.contains("75%") == true
  expect tab.attribute(css(".plot li.quick"), "style")?.contains("25%") == true
  tab.click("5.0 s")
  expect tab.count(css(".plot li.quick")) == 2
}

test "an earlier phrase's time can be read with only a keyboard" {
  tab = open_tab("/")
  tab.store(:local, "progress", `{"phrases_played":2,"times_ms":[8200,1700]}`)
  tab.focus("1.5 s")
  for time in ["8.2 s", "1.7 s"] {
    tab.press("tab")
    wait(1s)
    expect tab.texts(role(:tooltip)) == [time]
  }
}

test "a relaxed pace lets a slower reader move on" {
  tab = open_tab("/")
  tab.click("5.0 s")
  expect widens_within(tab, 3, 4s)
}
