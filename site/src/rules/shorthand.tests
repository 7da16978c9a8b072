// Lets a test write music as text, such as "F#4 G4 Fn4". An "n" is a written natural. A "^"
// before a note puts it on the upper staff, and a "_" on the lower.
import ./notation { Bar, Clef, Cue, Note, Phrase, Signature }
import ./pitch { Letter, Pitch, Place, Sign }

pub fn place_of(name: Str) -> Place {
  letter = Letter.from_name(name[..1].lower_ascii()) else panic("there's no such letter")
  octave = name[name.size - 1..].to_int() else panic("the octave is missing")
  Int(letter) + 7 * (octave - 4)
}

table accidental_of(symbol: u8) -> Sign? {
  '#'  => :sharp
  'b'  => :flat
  'n'  => :natural
  else => none
}

pub fn key_of(name: Str) -> Int {
  Pitch { place: place_of(name), sign: accidental_of(name[1]) else :natural }.key()
}

pub fn note_of(word: Str, clef: Clef = :treble) -> Note {
  if word.strip_prefix("^") is some(name) { return note_of(name, clef: :treble) }
  if word.strip_prefix("_") is some(name) { return note_of(name, clef: :bass) }
  Note { clef, place: place_of(word), accidental: accidental_of(word[1]) }
}

fn bar_of(clef: Clef, text: Str) -> Bar {
  Bar { notes: text.words().list().map(word => note_of(word, clef: clef)) }
}

// A "|" stands for the barline.
pub fn phrase_of(text: Str, clef: Clef = :treble, signature: Signature = 0) -> Phrase {
  (first, second) = text.cut('|')
  Phrase { signature, first: bar_of(clef, first), second: bar_of(clef, second else "") }
}

// The last note, with all that comes before it.
pub fn last_cue(text: Str, clef: Clef = :treble, signature: Signature = 0) -> Cue {
  phrase = phrase_of(text, clef: clef, signature: signature)
  phrase.cue(phrase.size() - 1)
}
