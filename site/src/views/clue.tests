import ../rules/focus { Focus }
import ../rules/pupil { play_key }
import ../rules/shorthand { key_of, phrase_of }

// The notes are 100 apart, and the barline comes after the first.
const spaced = Spacing { notes: [100, 200, 300], barline: 150 }

// The clue after playing these keys, of which the last is wrong.
fn clue_after(written: Str, keys: Str) -> Clue? {
  var attempt = Attempt(phrase_of(written), Focus { clef: :treble, place: 0 })
  for name in keys.words() { _ = play_key(edit attempt, key_of(name), 1s) }
  clue_for(attempt, attempt.current.slip, spaced)
}

test "an accidental in the second bar reaches to the end" {
  expect clue_after("G4 | F#4 F4", "G4 F#4 F4") == Clue { from: 178, to: 412, y: 15, source: 1 }
}

test "an accidental that was taken too far is shown where it really holds" {
  expect clue_after("F#4 | G4 F4", "F#4 G4 F#4") == Clue { from: 78, to: 150, y: 15, source: 0 }
  expect clue_after("G4 | C#4 C5", "G4 C#4 C#5") == Clue { from: 178, to: 412, y: 30, source: 1 }
}

test "a clue is on its note's own staff" {
  expect clue_after("^G4 | _F#3 ^G4", "G4 F3")
    == Clue { from: 178, to: 412, y: 110 - 10, source: 1 }
  expect clue_after("_C4 ^C4 | ^G4", "D4") == Clue { from: 76, to: 124, y: 110 - 30 }
}

test "a sign that was carried across is shown on the staff where it holds" {
  expect clue_after("^G4 | _C#4 ^C4", "G4 C#4 C#4")
    == Clue { from: 178, to: 412, y: 110 - 30, source: 1 }
}
