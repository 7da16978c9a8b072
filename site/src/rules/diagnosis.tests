import ./notation { Clef, Signature }
import ./shorthand { key_of, last_cue }

// Why the phrase's last note was played as `played`.
fn cause(text: Str, played: Str, clef: Clef = :treble, signature: Signature = 0) -> Cause {
  diagnose(last_cue(text, clef: clef, signature: signature), key_of(played)).cause
}

test "the other clef's note is a clef mix-up, in its own octave or under the hand" {
  expect cause("G4", "B2") == :other_clef
  expect cause("G4", "B3") == :other_clef
  expect cause("F3", "D5", clef: :bass) == :other_clef
  expect cause("G4", "Bb2", signature: -1) == :other_clef
  expect cause("F#4 G4 F4", "A#2") == :other_clef
}

test "a step or a skip away is a miscount, and a leap isn't" {
  expect cause("G4", each("E4", "F4", "A4", "B4")) == :miscounted
  expect cause("G4", each("D4", "C5", "G#4")) == :unexplained
  expect cause("G4", each("F4", "F#4"), signature: 1) == :miscounted
}

test "the next line up also has the other clef's letter" {
  expect fits_other_clef(last_cue("G4"), key_of("B4"))
  expect not fits_other_clef(last_cue("G4"), key_of("E4"))
}

test "a white key for a note in the key signature is a forgotten signature" {
  expect cause("F4", "F4", signature: 1) == :forgot_signature
  expect cause("B2", "B2", clef: :bass, signature: -1) == :forgot_signature
}

test "an accidental can be overlooked or forgotten" {
  expect cause("F#4", "F4") == :overlooked_accidental
  expect cause("F#4 G4 F4", "F4") == :forgot_accidental
  expect cause("Fn4 G4 F4", "F#4", signature: 1) == :forgot_accidental
}

test "the white key next door is a miscount, and not an accidental that nobody wrote" {
  expect cause(each("F#4", "F#4 G4 F4"), "E4") == :miscounted
  expect cause(each("Bb4", "Bb4 G4 B4", "Bn4"), "C5", signature: -1) == :miscounted
  expect cause("E#4 G4 En4", "F4") == :overlooked_accidental
  expect cause("E#4 En4 E4", "F4") == :forgot_accidental
}

test "a black key on the next line or space is a miscount, even under an accidental" {
  expect cause(each("G#4 A4 G4", "G#4"), "F#4", signature: 1) == :miscounted
  expect cause(each("An4 G4 A4", "An4"), "Bb4", signature: -3) == :miscounted
  expect cause("G#4", "F#4") == :miscounted
}

test "a black key that fits neither a neighbor nor a forgotten sign isn't blamed on a trap" {
  expect cause("G#4 A4 G4", "F#4") == :unexplained
}

test "an accidental can be taken too far" {
  expect cause("F#4 G4 | F4", "F#4") == :carried_past_barline
  expect cause("Fn4 G4 | F4", "F4", signature: 1) == :carried_past_barline
  expect cause("C#4 G4 C5", "C#5") == :carried_from_octave
}

test "a sign is only carried past the barline, or forgotten, on its own staff" {
  expect cause("^C#4 _G3 | ^C4", "C#4") == :carried_past_barline
  expect cause("^C#4 _G3 | _C4", "C#4") == :unexplained
  expect cause("^Cn4 _G3 | _C4", "C4", signature: 2) == :forgot_signature
  expect cause("^C#4 _Cn4 ^C4", "C4") == :forgot_accidental
  expect cause("^D#4 _Db4 ^D4", "Db4") == :unexplained
}

test "a sign that's in force on the other staff can be carried across, to any octave" {
  expect cause("^C#4 _C4", "C#4") == :carried_from_staff
  expect cause("_Bb2 _F3 ^G4 ^B5", "Bb5") == :carried_from_staff
}

test "a sign from the other staff wins over a forgotten signature or a miscount" {
  expect cause("^Fn4 _F3", "F3", signature: 1) == :carried_from_staff
  expect cause("^Fn4 _G3 | _F3", "F3", signature: 1) == :forgot_signature
  expect cause("^E#4 _E3", "F3") == :carried_from_staff
  expect cause("^E4 _E3", "F3") == :miscounted
}

test "a sign from the other staff loses to one that's carried on the note's own" {
  expect cause(each("^F#4 _F#3 ^F5", "_F#3 ^F#4 ^F5"), "F#5") == :carried_from_octave
  expect cause("^F#5 | _F#3 ^F5", "F#5") == :carried_past_barline
}

test "a sign isn't carried across once it's replaced, or to a note that's under an accidental" {
  expect cause("^F#4 ^Fn4 _F3", "F#3") == :unexplained
  expect cause("^F#4 ^Fn5 _F3", "F#3") == :carried_from_staff
  expect cause(each("^F#4 _Fn3", "_Fn3 ^F#4 _F3"), "F#3") == :unexplained
  expect cause("_F#3 ^Fn4 _F3", "F3") == :forgot_accidental
}

test "the right name in another octave isn't blamed on a trap" {
  expect cause("C5", each("C4", "C3", "C6")) == :wrong_octave
}

test "the other clef's letter is a clef mix-up without the key signature's sign too" {
  expect cause("D5", each("F3", "F4", "F#3"), signature: 1) == :other_clef
  expect cause("D5", "F5", signature: 1) == :miscounted
  expect cause("D5", "E3", signature: 1) == :unexplained
  expect cause("D3", each("B4", "Bb4"), clef: :bass, signature: -1) == :other_clef
  expect cause("D3", "B2", clef: :bass, signature: -1) == :miscounted
}

test "the other clef's letter is a clef mix-up without the note's accidental too" {
  expect cause(each("C#5", "C#5 D5 C5"), "E3") == :other_clef
  expect cause("C#5", "C5") == :overlooked_accidental
}
