import test_tabs { open_tab }
import ./reader { read_score }

with test_tabs

test "a newcomer gets a phrase of treble landmarks" {
  notes = read_score(open_tab("/"))
  expect notes.size >= 5
  expect notes.all(note => note.is_treble and note.name() is "C4" | "G4" | "C5")
}
