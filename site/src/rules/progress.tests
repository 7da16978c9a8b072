import json
import ./pupil { play }
import ./shorthand { phrase_of, place_of }

const landmarks_twice = "C4 G4 C5 | C4 G4 C5"

test "quick reading widens the clef that was read, and slow reading doesn't" {
  var progress = Progress()
  play(edit progress, landmarks_twice, "C4 G4 C5 C4 G4 C5", time: 3001ms)
  expect progress.treble.stage == 0
  play(edit progress, landmarks_twice, "C4 G4 C5 C4 G4 C5", time: 3s)
  expect (progress.treble.stage, progress.bass.stage) == (1, 0)
  expect progress.times_ms == [3001, 3000]
}

test "only a phrase's first note gets extra time" {
  var progress = Progress()
  play(edit progress, "C4 C4 | C4", "C4 C4 C4", time: 5s)
  expect progress.treble.recent(0) == [:quick, :slow, :slow]
}

test "a phrase with a missed edge doesn't widen the range, even if the note recovers in it" {
  var progress = Progress()
  play(edit progress, "C5 C4 C5 G4 | C5 C4 G4 C5", "D5 C5 C4 C5 G4 C5 C4 G4 C5")
  expect progress.treble.unsettled_edges().is_empty() and progress.treble.stage == 0
}

test "the key that corrects a miss isn't one of the three readings that forgive it" {
  var progress = Progress()
  play(edit progress, "C4 G4 | C5", "C4 G4 D5 C5")
  expect progress.treble.recent(place_of("C5")) == [:missed]
  for stage in [0, 0, 1] {
    play(edit progress, "C4 G4 | C5", "C4 G4 C5")
    expect progress.treble.stage == stage
  }
}

test "a range that's ready to widen waits for a phrase in its own clef" {
  var progress = Progress()
  play(edit progress, "C5 C4 C5 G4 | C5 C4 G4 C5", "D5 C5 C4 C5 G4 C5 C4 G4 C5")
  play(edit progress, "C3 F3 | C4", "C3 F3 C4", clef: :bass)
  expect progress.treble.stage == 0
  play(edit progress, "G4 | C4", "G4 C4")
  expect progress.treble.stage == 1
}

test "missing middle C in one clef doesn't hold the other back" {
  var progress = Progress()
  play(edit progress, "F3 | C4", "F3 D4 C4", clef: :bass)
  play(edit progress, landmarks_twice, "C4 G4 C5 C4 G4 C5")
  expect (progress.treble.stage, progress.bass.standing(0)) == (1, :being_missed)
}

// Only the landmarks are open, and each has three quick readings in its clef.
fn ready_to_widen() -> Progress {
  var progress = Progress()
  for cue in phrase_of("^C4 ^G4 ^C5 _C3 _F3 _C4").cues() {
    for _ in 0..3 { progress.record(cue, :quick) }
  }

  progress
}

test "one phrase on two staves can widen both ranges" {
  var progress = ready_to_widen()
  play(edit progress, "^G4 _C4 _F3 | ^C4 ^C5", "G4 C4 F3 C4 C5")
  expect (progress.treble.stage, progress.bass.stage) == (1, 1)
}

test "missing the lower staff's middle C holds only the bass" {
  var progress = ready_to_widen()
  play(edit progress, "^G4 _C4 _F3 | ^C4 ^C5", "G4 D4 C4 F3 C4 C5")
  expect (progress.treble.stage, progress.bass.stage) == (1, 0)
  expect progress.treble.recent(0) == [:quick, :quick, :quick]
  expect progress.bass.recent(0) == [:quick, :quick, :missed]
}

test "a missed middle C refuses a request in its own clef only" {
  var progress = Progress()
  play(edit progress, "F3 | C4", "F3 D4 C4", clef: :bass)
  expect not progress.open_more(:bass) and progress.open_more(:treble)
  expect (progress.treble.stage, progress.bass.stage) == (1, 0)
}

test "a phrase that would have widened the range doesn't add a second step to a request" {
  var progress = ready_to_widen()
  expect progress.open_more(:treble)
  play(edit progress, "^G4 _C4 _F3 | ^C4 ^C5", "G4 C4 F3 C4 C5")
  expect (progress.treble.stage, progress.bass.stage) == (1, 1)
}

test "the other staff's first note gets no extra time" {
  var progress = Progress()
  play(edit progress, "^C4 _C4", "C4 C4", time: 5s)
  expect (progress.treble.recent(0), progress.bass.recent(0)) == ([:quick], [:slow])
}

test "progress survives being saved, and keeps only recent times" {
  var progress = Progress()
  for _ in 0..30 { play(edit progress, "G4 C5", "B2 G4 C5") }
  expect (progress.phrases_played, progress.times_ms.size) == (30, 24)
  expect json.decode<Progress>(json.encode(progress)) == progress
}

test "progress that was saved before a focus had a carry loads whole" {
  saved = `{"treble":{"clef":"treble","stage":9,"readings":[[3,["quick"]],[10,["missed"]]]},`
    + `"bass":{"clef":"bass","stage":9,"readings":[[-4,["missed"]]]},`
    + `"slips":[["line",1],["accidental",1]],"troubles":[`
    + `{"focus":{"trap":"accidental","clef":"treble","place":10,"signature":0,"sign":"sharp",`
    + `"mistaken_for":10},"phrases_left":2},`
    + `{"focus":{"trap":"line","clef":"bass","place":-4,"signature":0,"sign":"natural",`
    + `"mistaken_for":-3},"phrases_left":2}],"phrases_played":2,"times_ms":[1000,1000]}`
  progress = json.decode<Progress>(saved)
  expect json.encode(progress) == saved[..saved.size - 1] + `,"follow_ups":[],"detours":0}`
  expect progress.fresh_turn() == 2
}
