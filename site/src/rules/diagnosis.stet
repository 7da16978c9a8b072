// Works out why a wrong key was played, by misreading the note in each of the ways that beginners
// do and seeing which of them lands on that key.
import json { Json }
import ./carry { carry_to }
import ./diagnosis_spec {
  fits_a_neighbor, has_accidental_in_bar, is_suggested, is_without_accidental,
}
import ./notation { Cue, in_key, pitch_after }
import ./pitch { Pitch, Sign, spell }

// The kinds of misreading that a phrase can be written to practice.
pub type Trap = clef | line | signature | accidental

pub Trap is Json

pub table Cause         | trap: Trap? {
  forgot_signature      | :signature
  overlooked_accidental | :accidental
  forgot_accidental     | :accidental
  carried_past_barline  | :accidental
  carried_from_octave   | :accidental
  carried_from_staff    | :accidental
  other_clef            | :clef
  miscounted            | :line
  wrong_octave          | none
  unexplained           | none
}

// `pitch` is what the reader took the note to be.
pub data Misreading { cause: Cause, pitch: Pitch }

// If several misreadings fit, the one that's closest to the written note wins.
pub fn diagnose(cue: Cue, key: Int) -> Misreading {
  require key != cue.key()

  // The explanation always accounts for the key that was played.
  claim result.pitch.key() == key

  // A trap is only blamed for a key that it could have led to.
  spec steps = result.pitch.place - cue.note.place
  claim if result.cause.trap == :clef {
    (result.pitch.place - cue.note.clef.twin_of(cue.note.place)) % 7 == 0
  }

  claim if result.cause.trap == :line { 1 <= steps.abs() <= 2 }
  claim if result.cause.trap == :accidental { steps == 0 }
  claim if result.cause.trap == :signature {
    result.pitch == Pitch { place: cue.note.place }
      and in_key(cue.note.place, cue.signature).sign != :natural
  }

  // A key that fits a trap is always put down to one. For the other clef's keys, that's claimed by
  // `the_other_clefs_letter_is_a_slip`.
  claim if key == Pitch { place: cue.note.place }.key() {
    result.cause.trap is some(:signature | :accidental)
  }

  claim every away in -2..=2 {
    if key == cue.pitch_at(cue.note.place + away).key() { result.cause.trap is not none }
  }

  if misread_sign(cue, key) is some(found) { return found }
  if misread_line(cue, key) is some(found) { return found }
  if misread_clef(cue, key) is some(pitch) { return Misreading { cause: :other_clef, pitch } }

  if moved_to(cue.pitch(), key) is some(pitch) { return Misreading { cause: :wrong_octave, pitch } }
  Misreading { cause: :unexplained, pitch: spell(key, as_flat: cue.signature < 0) }
}

// The right line or space, with the wrong sharp, flat or natural.
fn misread_sign(cue: Cue, key: Int) -> Misreading? {
  for sign in [Sign.flat, Sign.natural, Sign.sharp] {
    pitch = Pitch { place: cue.note.place, sign }
    if pitch.key() == key {
      return Misreading { cause: try cause_of_sign(cue, sign), pitch }
    }
  }

  none
}

// Why a reader would give the note this sign, which is the wrong one.
fn cause_of_sign(cue: Cue, sign: Sign) -> Cause? {
  claim if result is not none { is_without_accidental(cue, sign) or is_suggested(cue, sign) }

  if cue.is_under_accidental() {
    if not is_left_by_forgetting(cue, sign) { return none }
    return if cue.note.accidental is none { :forgot_accidental } else { :overlooked_accidental }
  }

  match carry_to(cue, sign) {
    some(:past_barline) => :carried_past_barline
    some(:from_octave(_)) => :carried_from_octave
    some(:from_staff(_)) => :carried_from_staff
    none => if sign == :natural { :forgot_signature } else { none }
  }
}

// Forgetting an accidental leaves the plain note, the key signature's or an earlier accidental's.
// It can't turn a sharp into a flat that nobody wrote.
fn is_left_by_forgetting(cue: Cue, sign: Sign) -> Bool {
  place = cue.note.place
  sign == :natural
    or sign == in_key(place, cue.signature).sign
    or cue.earlier.any(note => note.is_on(cue.note.clef, place) and note.accidental == sign)
}

// The space or the line next door, or the next line or space along. It may be read with the note's
// own accidental, without it, or with no sign at all.
pub fn misread_line(cue: Cue, key: Int) -> Misreading? {
  claim (result is not none) == fits_a_neighbor(cue, key)
  claim if result is some(found) {
    found.cause == :miscounted
      and found.pitch.key() == key
      and 1 <= (found.pitch.place - cue.note.place).abs() <= 2
  }

  for steps in [1, -1, 2, -2] {
    place = cue.note.place + steps
    in_bar = pitch_after(cue.earlier, cue.note.clef, place, cue.signature)
    for pitch in [cue.pitch_at(place), in_bar, Pitch { place }] {
      if pitch.key() == key { return Misreading { cause: :miscounted, pitch } }
    }
  }

  none
}

// What this note would be if its staff had the other clef. The bar's accidentals stay on their
// lines.
pub fn in_other_clef(cue: Cue) -> Pitch {
  claim cue.note.clef.other().height_of(result.place) == cue.note.clef.height_of(cue.note.place)
  claim result.sign
    == if has_accidental_in_bar(cue) {
      cue.pitch().sign
    } else {
      in_key(result.place, cue.signature).sign
    }

  place = cue.note.clef.twin_of(cue.note.place)
  if cue.is_under_accidental() { return Pitch { place, sign: cue.pitch().sign } }
  in_key(place, cue.signature)
}

// The same name as `pitch`, in whichever octave has `key`.
fn moved_to(pitch: Pitch, key: Int) -> Pitch? {
  semitones = key - pitch.key()
  if semitones.floor_mod(12) != 0 { return none }
  Pitch { ..pitch, place: pitch.place + 7 * semitones.floor_div(12) }
}

// The other clef's letter, with its sign or without. Someone who mixes up the clefs often finds it
// under the hand that they were already using, so any octave fits.
pub fn misread_clef(cue: Cue, key: Int) -> Pitch? {
  twin = in_other_clef(cue)
  moved_to(twin, key) else moved_to(Pitch { place: twin.place }, key)
}

pub fn fits_other_clef(cue: Cue, key: Int) -> Bool { misread_clef(cue, key) is not none }
