import ../rules/diagnosis { diagnose }
import ../rules/notation { Note, Signature }
import ../rules/pitch { Sign }
import ../rules/shorthand { key_of, last_cue, phrase_of }

// Why the coach says that the phrase's last note was played as `played`.
fn said(text: Str, played: Str, clef: Clef = :treble, signature: Signature = 0) -> Text {
  cue = last_cue(text, clef: clef, signature: signature)
  reason(cue, diagnose(cue, key_of(played)))
}

expect said("C3", "A4", clef: :bass)
  == "This space is A in the treble clef, but in the bass clef it's C3."

expect said("A4", "F4") == "That's one space too low. This is A4: 1 step above treble G."

expect said("A2", "B2", clef: :bass)
  == "That's one step too high. This is A2: 2 steps below bass C."

expect said("G4", "B4")
  == "That's one line too high, or else the bass clef's letter. This is G4: the landmark treble G."

expect said("B4", "B4", signature: -1)
  == "The key signature makes every B flat, in every octave, so this is B♭4."

expect said("Eb4", "E4") == "The flat just before this note makes it E♭4."

expect said("Fn4 G4 F4", "F#4", signature: 1)
  == "The natural earlier in the bar holds for this space until the barline, so this is F4."

expect said("F#4 | F4", "F#4") == "The sharp only held for its own bar, so this is F4."
expect said("C#4 C5", "C#5") == "A sharp only holds for its own line or space, so this is C5."

expect said("^C#4 _C4", "C#4")
  == "The sharp on the upper staff doesn't reach the lower one, so this is C4."

expect said("_Bn2 ^B4", "B4", signature: -1)
  == "The natural on the lower staff doesn't reach the upper one, so this is B♭4."

expect said("C#4", "C#5") == "This is C♯4: the landmark middle C, made sharp."

test "the other clef's name could also be the next line or space along, but only if it's typed" (
  clef: Clef,
  signature: Signature,
  place: Place,
  accidental: Sign?,
) {
  cue = Cue { signature, note: Note { clef, place, accidental } }
  misreading = diagnose(cue, in_other_clef(cue).key())
  spot = if place % 2 == 0 { "line" } else { "space" }
  way = if clef == :treble { "high" } else { "low" }
  clicked = explain(cue, misreading, false)
  expect not clicked.contains("could also")
  expect explain(cue, misreading, true) == "{clicked} It could also be one {spot} too {way}."
}

test "a typed name isn't called a miscount if the neighbor wouldn't have its sign" {
  cue = phrase_of("F#4 G4 F4").cue(2)
  expect explain(cue, diagnose(cue, key_of("A#2")), true)
    == "You played A♯2. This space is A♯ in the bass clef, but in the treble clef it's F♯4."
}

test "a typed name keeps its letter, though its key is also the next step's" {
  cue = phrase_of("C#4", clef: :bass, signature: -1).cue(0)
  expect explain(cue, diagnose(cue, key_of("A#5")), true).ends_with("also be one line too low.")
}

test "a clef mix-up names the key that was played, and says if that leaves out a sign" (
  clef: Clef,
  signature: Signature,
  place: Place,
  accidental: Sign?,
  is_plain: Bool,
) {
  cue = Cue { signature, note: Note { clef, place, accidental } }
  signed = in_other_clef(cue)
  played = if is_plain { Pitch { place: signed.place } } else { signed }
  advice = explain(cue, diagnose(cue, played.key()), true)
  expect advice.starts_with("You played {played.full_name()}.")
  expect advice.contains(" is {played.name()} in the {clef.other().name} clef")
  expect advice.contains("leave out the {signed.sign.name}") == (played != signed)
  expect advice.contains("It could also be one")
}
