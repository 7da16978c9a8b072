import ./rules/shorthand { key_of }

fn lowest_tone(key: Int) -> F64 {
  tones_of(key).map(tone => tone.frequency).min() else panic("the key is silent")
}

test "A4 is 440 Hz, A2 is 110 Hz and middle C is 261.63 Hz" {
  expect ["A4", "A2", "C4"].map(name => lowest_tone(key_of(name)).to_fixed(2))
    == ["440.00", "110.00", "261.63"]
}

test "each MIDI key is above the last by a step, twelve of which would double its pitch" {
  for key in 1..=127 {
    expect ((lowest_tone(key) / lowest_tone(key - 1)).pow(12.0) - 2.0).abs() < 0.000000001
  }
}

test "a key's other tones are whole multiples of its lowest" {
  for key in 0..=127 {
    for tone in tones_of(key) {
      multiple = tone.frequency / lowest_tone(key)
      expect (multiple - multiple.round()).abs() < 0.000000001
    }
  }
}
