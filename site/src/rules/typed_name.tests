import ./shorthand { key_of, last_cue }

test "a typed name is right in any spelling" {
  expect key_for_name(last_cue("F#5"), :g, :flat) == key_of("F#5")
  expect key_for_name(last_cue("C4"), :b, :sharp) == key_of("C4")
  expect key_for_name(last_cue("Cb5"), :b, :natural) == key_of("B4")
}

test "a typed name from the other clef goes to that clef's key" {
  expect key_for_name(last_cue("G4"), :b, :natural) == key_of("B2")
  expect key_for_name(last_cue("G4"), :a, :natural) == key_of("A4")
}
