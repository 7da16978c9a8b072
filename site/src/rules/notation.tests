import ./shorthand { phrase_of, place_of }

fn sounded(text: Str, signature: Signature = 0) -> Text {
  phrase_of(text, signature: signature).cues().map(cue => cue.pitch().full_name()).join(" ")
}

test "an accidental holds from its note to the barline" {
  expect sounded("F4 F#4 G4 F4 | F4") == "F4 F♯4 G4 F♯4 F4"
  expect sounded("G4 | Bb4 A4 B4") == "G4 B♭4 A4 B♭4"
}

test "an accidental leaves other octaves alone" { expect sounded("C#4 C5 C4") == "C♯4 C5 C♯4" }

test "an accidental holds on its own staff while the tune is away, and never reaches the other" {
  expect sounded("^C#4 _C4 ^C4 _F3") == "C♯4 C4 C♯4 F3"
  expect sounded("_Cn4 ^C4 _C4 | _C4 ^C4", signature: 2) == "C4 C♯4 C4 C♯4 C♯4"
  expect sounded("^B#3 _Bb3 ^B3 _B3") == "B♯3 B♭3 B♯3 B♭3"
}

test "a later accidental replaces an earlier one" {
  expect sounded("F#4 Fn4 G4 F4") == "F♯4 F4 G4 F4"
}

test "a natural sets the key signature aside, for one place and one bar" {
  expect sounded("F4 Fn4 F5 F4 | F4", signature: 1) == "F♯4 F4 F♯5 F4 F♯4"
}

test "each key signature gives a major scale from its home note" (signature: Signature) {
  home = home_note(signature)
  scale = List.filled_by(8, step => in_key(home.place + step, signature).key() - home.key())
  expect scale == [0, 2, 4, 5, 7, 9, 11, 12]
  expect home.name() == ["A♭", "E♭", "B♭", "F", "C", "G", "D", "A", "E"][signature + 4]
}

test "the bottom line is E4 in the treble clef and G2 in the bass" {
  expect Clef.treble.height_of(place_of("E4")) == -4
  expect Clef.treble.twin_of(place_of("E4")) == place_of("G2")
  expect Clef.bass.twin_of(place_of("G2")) == place_of("E4")
}
