// Notes as they're spelled, and the piano keys that they name.
import json { Json }

// A line or a space, counted in steps up from middle C. The drill goes from C2 to C6.
pub type Place = Int where -14 <= it <= 14

pub fn all_places() -> List<Place> {
  claim every place: Place { result.has(place) }

  var places = List<Place>()
  for place in -14..=14 { places.push(place) }

  places
}

// A piano key is known by its MIDI number. The drawn piano goes from B1 to D6.
pub const middle_c = 60
pub const lowest_key = 35
pub const highest_key = 86

pub table Letter | label: Str | semitones: Int {
  c              | "C"        | 0
  d              | "D"        | 2
  e              | "E"        | 4
  f              | "F"        | 5
  g              | "G"        | 7
  a              | "A"        | 9
  b              | "B"        | 11
}

pub table Sign | symbol: Str | semitones: Int {
  flat         | "♭"         | -1
  natural      | "♮"         | 0
  sharp        | "♯"         | 1
}

pub Sign is Json

pub fn letter_at(place: Int) -> Letter { Letter.all[place.floor_mod(7)] }

// The place isn't limited to the drill's, since a misreading can land outside it.
pub data Pitch { place: Int, sign: Sign = :natural }

pub fn Pitch.key(self) -> Int {
  middle_c + 12 * @place.floor_div(7) + letter_at(@place).semitones + @sign.semitones
}

// These fix the key of every note, by walking up and down the piano from middle C.
pub proof fn notes_follow_the_keyboard(place: i8) {
  claim letter_at(place) == [Letter.c, :d, :e, :f, :g, :a, :b][Int(place).floor_mod(7)]

  spec white = Pitch { place }.key()
  claim if place == 0 { white == 60 }
  claim not is_black(white)

  // There's a black key between any two letters, except from E to F and from B to C.
  spec next_white = Pitch { place: Int(place) + 1 }.key()
  claim if letter_at(place) is :e | :b {
    next_white == white + 1
  } else {
    next_white == white + 2 and is_black(white + 1)
  }

  claim Pitch { place, sign: :sharp }.key() == white + 1
  claim Pitch { place, sign: :flat }.key() == white - 1
}

// A name such as "F♯".
pub fn Pitch.name(self) -> Text {
  letter = letter_at(@place).label
  if @sign == :natural { letter } else { "{letter}{@sign.symbol}" }
}

// A name with its octave, such as "F♯4".
pub fn Pitch.full_name(self) -> Text { "{@name()}{4 + @place.floor_div(7)}" }

pub proof fn every_note_has_a_key(place: Place, sign: Sign) {
  claim lowest_key <= Pitch { place, sign }.key() <= highest_key
}

pub fn is_black(key: Int) -> Bool { key.floor_mod(12) is 1 | 3 | 6 | 8 | 10 }

// The usual spelling of a key. A black key is a sharp, unless a flat is asked for.
pub fn spell(key: Int, as_flat: Bool = false) -> Pitch {
  claim result.key() == key

  white_at_or_below = [0, 0, 1, 1, 2, 3, 3, 4, 4, 5, 5, 6]
  place = 7 * (key - middle_c).floor_div(12) + white_at_or_below[key.floor_mod(12)]
  if not is_black(key) { return Pitch { place } }
  if as_flat { Pitch { place: place + 1, sign: :flat } } else { Pitch { place, sign: :sharp } }
}

// Of the keys that have this name, the one that's closest to `near`.
pub fn nearest_key(letter: Letter, sign: Sign, near: Int) -> Int {
  claim (result - letter.semitones - sign.semitones).floor_mod(12) == 0
  claim -6 <= result - near < 6

  near + (letter.semitones + sign.semitones - near + 6).floor_mod(12) - 6
}
