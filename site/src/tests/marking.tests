// The rules are proved, so these check that the page tells them what happened, and when.
import json
import test_tabs { BrowserTab, css, open_tab, wait }
import ../rules/progress { Progress }
import ../rules/range { Reading }
import ./player {
  f_sharp_in_signature, note_in_key, open_at, play, play_phrase, play_until, text_of,
}
import ./reader { Seen, read_score, read_signature }

with test_tabs

const middle_c_step = 28

fn saved_readings(tab: BrowserTab, note: Seen) -> List<Reading> {
  progress = json.decode<Progress>(tab.stored(:local, "progress") else panic("nothing is saved"))
  progress.range(if note.is_treble { :treble } else { :bass }).recent(note.step - middle_c_step)
}

test "a miss is saved at once, and the key that corrects it adds nothing" {
  tab = open_tab("/")
  first = read_score(tab)[0]
  stumble = each("D2", "Show me", "s")
  if stumble == "s" { tab.press(stumble) } else { tab.click(stumble) }
  expect saved_readings(tab, first) == [:missed]
  play(tab, [first])
  expect saved_readings(tab, first) == [:missed]
}

test "skipping the phrase or reloading doesn't hide a note that was shown" {
  tab = open_tab("/")
  first = read_score(tab)[0]
  tab.click("Show me")
  tab.press("n")
  tab.reload()
  expect text_of(tab, ".range-treble .outlook") == "Held here while you're missing {first.name()}."
}

test "the previous key is a wrong one after a quarter of a second" {
  tab = open_tab("/")
  first = read_score(tab)[0]
  play(tab, [first])
  play(tab, [first], time: 200ms)
  expect tab.count(css(".key.wrong")) == 0
  play(tab, [first], time: 100ms)
  expect tab.name_of(css(".key.wrong")) == first.name()
}

test "a first note is quick within the chosen pace and 2 s more, from when its phrase appears" {
  tab = open_tab("/")
  (pace, allowed) = each(("1.5 s", 3.5s), ("3.0 s", 5s), ("5.0 s", 7s))
  tab.click(pace)
  for (time, reading) in [(allowed - 100ms, Reading.quick), (allowed + 100ms, Reading.slow)] {
    wait(10s)
    tab.press("n")
    first = read_score(tab)[0]
    play(tab, [first], time: time)
    expect saved_readings(tab, first).last() == reading
  }
}

test "a miss in one tab holds a range that another was about to widen" {
  one = open_tab("/")
  quick = `["quick","quick","quick"]`
  ready = `{"treble":{"clef":"treble","stage":4,"readings":[[-1,QUICK],[9,QUICK]]},`
    + `"troubles":[{"focus":{"trap":"line","clef":"treble","place":9}}]}`
  one.store(:local, "progress", ready.replace("QUICK", quick))

  // The first tab's phrase has only landmarks, so it can't make up for a miss on B3 or E5.
  two = open_tab("/")
  _ = play_until(two, note => note.name() == "E5")
  (is_missed, notes_open) = each((true, 11), (false, 13))
  if is_missed { two.click("D2") }
  play(one, read_score(one))
  expect text_of(one, ".range-treble small") == "{notes_open} of 17 notes"
}

test "with one clef chosen, Practice keeps to it, and the other's slip isn't promised next" {
  tab = open_at(3, waiting: f_sharp_in_signature)
  tab.click("Bass")
  tab.click("Practice clef mix-ups")
  expect read_score(tab).all(note => not note.is_treble)
  play_phrase(tab)
  expect text_of(tab, ".advice h3, .next") == "A clean read"
}

test "every key signature is drawn with its own signs, in both clefs" {
  set_time_limit(120s)

  // Each has a sign for C, D, E, F, G, A and B.
  expected = [
    ".bb..bb", "..b..bb", "..b...b", "......b", ".......", "...#...", "#..#...", "#..##..",
    "##.##..",
  ]
  clef = each("treble", "bass")
  for index, signs in expected {
    tab = open_at(0, waiting: note_in_key(clef, 0, index - 4))
    expect read_signature(tab).map(shift => ["b", ".", "#"][shift + 1]).join("") == signs
    tab.close()
  }
}
