import ./pupil { play_key }
import ./shorthand { key_of, phrase_of }

fn attempt_at(text: Str) -> Attempt { Attempt(phrase_of(text), Focus { clef: :treble, place: 0 }) }

test "any spelling of the right key moves on, and nothing counts after the end" {
  var attempt = attempt_at("F#4 E#4 F4 | Cb5")
  for name in ["Gb4", "F4", "Gb4", "B4"] {
    expect play_key(edit attempt, key_of(name), 1s) is :right(_)
  }

  expect attempt.is_finished() and attempt.clean_count() == 4
  expect play_key(edit attempt, key_of("C4"), 1s) == :ignored
}

test "only a note's first wrong key that fits a trap is counted" {
  var attempt = attempt_at("G4 | C4")
  expect play_key(edit attempt, key_of("D4"), 1s) is :wrong(_, false)
  expect not attempt.is_answer_showing()
  expect play_key(edit attempt, key_of("B2"), 2s) is :wrong(_, true)
  expect attempt.is_answer_showing()
  expect play_key(edit attempt, key_of("A4"), 3s) is :wrong(_, false)
  _ = play_key(edit attempt, key_of("G4"), 4s)
  expect attempt.played.map(outcome => outcome.trap()) == [:clef]
  expect not attempt.is_answer_showing()
}

test "a double click isn't a miss of the next note, but a slow repeat is" {
  var attempt = attempt_at("G4 A4")
  _ = play_key(edit attempt, key_of("G4"), 1s)
  expect play_key(edit attempt, key_of("G4"), 100ms) == :ignored
  expect play_key(edit attempt, key_of("G4"), 1s) is :wrong(_, true)
}

test "any wrong key is let off, but only for a quarter of a second" {
  var attempt = attempt_at("C4 G4 | A4")
  for name in ["C4", "G4"] { _ = play_key(edit attempt, key_of(name), 1s) }
  wrong = key_of(each("G4", "C4", "B4"))
  for time in [0ms, 249ms] { expect play_key(edit attempt, wrong, time) == :ignored }
  expect not attempt.current.is_missed()
  expect play_key(edit attempt, wrong, 250ms) is :wrong(_, _)
}

test "a first note lets off no key, and the right key is right however soon it's repeated" {
  var attempt = attempt_at("C5 C5")
  expect play_key(edit attempt, key_of("D5"), 0ms) is :wrong(_, _)
  for _ in 0..2 {
    expect play_key(edit attempt, key_of("C5"), 0ms) is :right(_)
  }
}

test "a note that was shown counts as missed" {
  var attempt = attempt_at("G4 A4")
  attempt.show_answer()
  for name in ["G4", "A4"] { _ = play_key(edit attempt, key_of(name), 1s) }
  expect attempt.missed_cues().map(cue => cue.key()) == [key_of("G4")]
}

test "one long pause doesn't spoil the typical time" {
  var attempt = attempt_at("G4 G4 G4 G4")
  for time in [10m, 1s, 3s, 2s] { _ = play_key(edit attempt, key_of("G4"), time) }
  expect attempt.typical_time() == 2.5s
}
