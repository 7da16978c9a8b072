test "the white keys have their MIDI numbers" {
  keys = [-14, -4, -1, 0, 1, 2, 3, 4, 5, 6, 7, 14].map(place => Pitch { place }.key())
  expect keys == [36, 53, 59, 60, 62, 64, 65, 67, 69, 71, 72, 84]
}

test "two spellings can name one key, even across an octave's end" {
  expect Pitch { place: 3, sign: :sharp }.key() == Pitch { place: 4, sign: :flat }.key()
  expect Pitch { place: 2, sign: :sharp }.key() == Pitch { place: 3 }.key()
  expect Pitch { place: 0, sign: :flat }.key() == Pitch { place: -1 }.key()
  expect Pitch { place: -1, sign: :sharp }.key() == middle_c
}

test "keys are named with their octaves" {
  expect [35, 59, 60, 66, 86].map(key => spell(key).full_name()) == ["B1", "B3", "C4", "F♯4", "D6"]
  expect spell(70, as_flat: true).full_name() == "B♭4"
}

test "a name finds the closest key" {
  expect nearest_key(:b, :natural, 60) == 59
  expect nearest_key(:b, :sharp, 60) == 60
  expect nearest_key(:g, :flat, 78) == 78
}
