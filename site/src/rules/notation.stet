// Written music, and which piano key each note in it asks for.
import json { Json }
import ./pitch { Letter, Pitch, Place, Sign, letter_at }

pub table Clef | label: Str | middle_line: Int {
  treble       | "Treble"   | 6
  bass         | "Bass"     | -6
}

pub Clef is Json

pub fn Clef.other(self) -> Clef {
  if self == :treble { :bass } else { :treble }
}

// How many steps above the staff's middle line this clef draws a place.
pub fn Clef.height_of(self, place: Int) -> Int { place - @middle_line }

// The place that the other clef would draw on the same line or space.
pub fn Clef.twin_of(self, place: Int) -> Int { @other().middle_line + @height_of(place) }

// The treble clef has G4 on the line below the middle one, and the bass has F3 on the line above.
pub proof fn each_clef_names_its_line(clef: Clef, place: Place) {
  claim Clef.treble.height_of(place) == -2 + (place - 4)
  claim Clef.bass.height_of(place) == 2 + (place + 4)
  claim clef.other() != clef
  claim clef.other().height_of(clef.twin_of(place)) == clef.height_of(place)
}

// A key signature is its number of sharps, or below zero its number of flats.
pub type Signature = Int where -4 <= it <= 4

pub table sign_in_signature(letter: Letter, signature: Signature) -> Sign {
  :f | 1..=4   => :sharp
  :c | 2..=4   => :sharp
  :g | 3..=4   => :sharp
  :d | 4       => :sharp
  :b | -4..=-1 => :flat
  :e | -4..=-2 => :flat
  :a | -4..=-3 => :flat
  :d | -4      => :flat
  _  | _       => :natural
}

// The pitch of a place when nothing but the key signature affects it.
pub fn in_key(place: Int, signature: Signature) -> Pitch {
  Pitch { place, sign: sign_in_signature(letter_at(place), signature) }
}

// Each sharp moves a major key's home note up a fifth, which is four steps.
pub fn home_note(signature: Signature) -> Pitch { in_key((4 * signature).floor_mod(7), signature) }

// A signature takes its sharps from the start of F C G D A E B, and its flats from the end. Each
// holds in every octave.
pub proof fn signatures_follow_the_circle_of_fifths(place: Int, signature: Signature) {
  spec fifths_above_f = (2 * (place - 3)).floor_mod(7)
  claim in_key(place, signature).place == place
  claim (in_key(place, signature).sign == :sharp) == (fifths_above_f < signature)
  claim (in_key(place, signature).sign == :flat) == (6 - fifths_above_f < -signature)
}

// A wrong or a missing sign would put the key's scale out of tune.
pub proof fn each_signature_gives_a_major_scale(signature: Signature, step: Int) {
  require 0 <= step <= 7

  spec home = home_note(signature)
  claim in_key(home.place + step, signature).key() - home.key() == [0, 2, 4, 5, 7, 9, 11, 12][step]
}

pub type Beats = Int where 1 <= it <= 3

// `clef` is that of the staff that the note is on. `accidental` is the sign that's written beside
// it, if there is one.
pub data Note { clef: Clef, place: Place, accidental: Sign? = none, beats: Beats = 1 }
pub data Bar { notes: List<Note> }
pub data Phrase { signature: Signature, first: Bar, second: Bar }

pub fn Note.is_on(self, clef: Clef, place: Int) -> Bool { @clef == clef and @place == place }

// The clef that the bar starts in.
pub fn Bar.clef(self) -> Clef { @notes[0].clef }

pub fn Bar.changes_staff(self) -> Bool { @notes.any(note => note.clef != @clef()) }

// The position of the last of these notes that has an accidental on this staff's line or space.
pub fn last_accidental_on(notes: [Note], clef: Clef, place: Int) -> Size? {
  notes.find_last_where(note => note.is_on(clef, place) and note.accidental is not none)
}

// The pitch of a place on this staff, once these notes of a bar have gone by.
pub fn pitch_after(notes: [Note], clef: Clef, place: Int, signature: Signature) -> Pitch {
  if last_accidental_on(notes, clef, place) is some(at) and notes[at].accidental is some(sign) {
    return Pitch { place, sign }
  }

  in_key(place, signature)
}

// A note, with all that a reader has seen on reaching it. `earlier` is what came before it in its
// own bar, on either staff. `last_bar` has no effect on the note, but can explain a wrong key.
pub data Cue {
  signature: Signature = 0,
  last_bar: List<Note> = [],
  earlier: List<Note> = [],
  note: Note,
}

// The pitch that this note would have if it were written at `place`.
pub fn Cue.pitch_at(self, place: Int) -> Pitch {
  if @note.accidental is some(sign) { return Pitch { place, sign } }
  pitch_after(@earlier, @note.clef, place, @signature)
}

pub fn Cue.pitch(self) -> Pitch { @pitch_at(@note.place) }

pub fn Cue.key(self) -> Int { @pitch().key() }

// Whether an accidental decides this note, be it its own or an earlier one.
pub fn Cue.is_under_accidental(self) -> Bool {
  @note.accidental is not none or last_accidental_on(@earlier, @note.clef, @note.place) is not none
}

pub fn Phrase.size(self) -> Int { @first.notes.size + @second.notes.size }

pub fn Phrase.notes(self) -> List<Note> { @first.notes + @second.notes }

// Only a grand staff can change clef inside a bar, and each of its phrases does.
pub fn Phrase.is_grand(self) -> Bool { @first.changes_staff() or @second.changes_staff() }

// Notes are counted from the start of the phrase, straight through the barline.
pub fn Phrase.cue(self, index: Int) -> Cue {
  require 0 <= index < @size()
  claim result.note == note_at(self, index) and result.signature == @signature
  spec barline = @first.notes.size
  claim if index < barline {
    result.last_bar.is_empty() and result.earlier == @first.notes[..index]
  } else {
    result.last_bar == @first.notes and result.earlier == @second.notes[..index - barline]
  }

  is_first = index < @first.notes.size
  bar = if is_first { @first } else { @second }
  at = if is_first { index } else { index - @first.notes.size }
  last_bar: List<Note> = if is_first { [] } else { @first.notes }
  Cue { signature: @signature, last_bar, earlier: bar.notes[..at], note: bar.notes[at] }
}

pub fn Phrase.cues(self) -> List<Cue> { List.filled_by(@size(), index => @cue(index)) }

spec fn note_at(phrase: Phrase, index: Int) -> Note {
  barline = phrase.first.notes.size
  if index < barline { phrase.first.notes[index] } else { phrase.second.notes[index - barline] }
}

// Whether the note at `source` has an accidental, in the same bar, staff and place as the one at
// `index`.
spec fn is_source_for(phrase: Phrase, source: Int, index: Int) -> Bool {
  barline = phrase.first.notes.size
  note = note_at(phrase, source)
  (source < barline) == (index < barline)
    and note.clef == note_at(phrase, index).clef
    and note.place == note_at(phrase, index).place
    and note.accidental is not none
}

// An accidental holds for its line or space until the bar ends, or another one replaces it.
pub proof fn an_accidental_holds(phrase: Phrase, source: Int, index: Int) {
  require 0 <= source <= index < phrase.size()
  require is_source_for(phrase, source, index)
  require every between in (source + 1)..=index { not is_source_for(phrase, between, index) }
  claim phrase.cue(index).pitch().place == note_at(phrase, index).place
  claim phrase.cue(index).pitch().sign == note_at(phrase, source).accidental
}

// It doesn't reach an earlier note, another octave, the other staff or the next bar. Those follow
// the key signature.
pub proof fn an_accidental_goes_no_further(phrase: Phrase, index: Int) {
  require 0 <= index < phrase.size()
  require every source in 0..=index { not is_source_for(phrase, source, index) }
  claim phrase.cue(index).pitch() == in_key(note_at(phrase, index).place, phrase.signature)
}
