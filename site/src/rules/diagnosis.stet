// Works out why a wrong key was played, by misreading the note in each of the ways that beginners
// do and seeing which of them lands on that key.
import json { Json }
import ./notation { Cue, in_key, pitch_after }
import ./pitch { Letter, Pitch, Place, Sign, nearest_key, spell }

// The kinds of misreading that a phrase can be written to practice.
pub type Trap = clef | line | signature | accidental

pub Trap is Json

pub table Cause         | trap: Trap? {
  forgot_signature      | :signature
  overlooked_accidental | :accidental
  forgot_accidental     | :accidental
  carried_past_barline  | :accidental
  carried_from_octave   | :accidental
  carried_from_staff    | :accidental
  other_clef            | :clef
  miscounted            | :line
  wrong_octave          | none
  unexplained           | none
}

// `pitch` is what the reader took the note to be.
pub data Misreading { cause: Cause, pitch: Pitch }

// The right line or space, with the wrong sharp, flat or natural.
fn misread_sign(cue: Cue, key: Int) -> Misreading? {
  for sign in [Sign.flat, Sign.natural, Sign.sharp] {
    pitch = Pitch { place: cue.note.place, sign }
    if pitch.key() == key {
      return Misreading { cause: try cause_of_sign(cue, sign), pitch }
    }
  }

  none
}

// Why a reader would give the note this sign, which is the wrong one.
fn cause_of_sign(cue: Cue, sign: Sign) -> Cause? {
  claim if result is not none { is_without_accidental(cue, sign) or is_suggested(cue, sign) }

  if cue.is_under_accidental() and not is_left_by_forgetting(cue, sign) { return none }
  if cue.note.accidental is not none { return :overlooked_accidental }
  if cue.is_under_accidental() { return :forgot_accidental }
  if pitch_after(cue.last_bar, cue.note.clef, cue.note.place, cue.signature).sign == sign {
    return :carried_past_barline
  }

  if accidental_in_other_octave(cue, sign) is not none { return :carried_from_octave }
  if accidental_on_other_staff(cue, sign) is not none { return :carried_from_staff }
  if sign == :natural { :forgot_signature } else { none }
}

// Forgetting an accidental leaves the plain note, the key signature's or an earlier accidental's.
// It can't turn a sharp into a flat that nobody wrote.
fn is_left_by_forgetting(cue: Cue, sign: Sign) -> Bool {
  place = cue.note.place
  sign == :natural
    or sign == in_key(place, cue.signature).sign
    or cue.earlier.any(note => note.is_on(cue.note.clef, place) and note.accidental == sign)
}

// The position in the bar of an earlier note with this accidental, on the cue's staff and whole
// octaves away.
pub fn accidental_in_other_octave(cue: Cue, sign: Sign) -> Size? {
  cue.earlier.find_last_where(note => {
    steps = note.place - cue.note.place
    note.clef == cue.note.clef and note.accidental == sign and steps != 0 and steps % 7 == 0
  })
}

// The position in the bar of a note on the other staff that has put this accidental on the cue's
// letter, in any octave. One that has since been replaced doesn't count.
pub fn accidental_on_other_staff(cue: Cue, sign: Sign) -> Size? {
  cue.earlier.find_last_where(note => {
    note.clef != cue.note.clef
      and note.accidental == sign
      and (note.place - cue.note.place) % 7 == 0
      and pitch_after(cue.earlier, note.clef, note.place, cue.signature).sign == sign
  })
}

// How an accidental was taken too far. The place is that of the note that had it.
pub type Carry = past_barline | from_octave(Place) | from_staff(Place)

pub Carry is Json

// How a reader who gave the note this wrong sign would have carried it there, if they did.
pub fn carry_to(cue: Cue, sign: Sign) -> Carry? {
  match try cause_of_sign(cue, sign) {
    :carried_past_barline => :past_barline
    :carried_from_octave =>
      :from_octave(cue.earlier[try accidental_in_other_octave(cue, sign)].place)
    :carried_from_staff => :from_staff(cue.earlier[try accidental_on_other_staff(cue, sign)].place)
    else => none
  }
}

// The space or the line next door, or the next line or space along. It may be read with the note's
// own accidental, without it, or with no sign at all.
fn misread_line(cue: Cue, key: Int) -> Misreading? {
  claim (result is not none) == fits_a_neighbor(cue, key)
  claim if result is some(found) {
    found.cause == :miscounted
      and found.pitch.key() == key
      and 1 <= (found.pitch.place - cue.note.place).abs() <= 2
  }

  for steps in [1, -1, 2, -2] {
    place = cue.note.place + steps
    in_bar = pitch_after(cue.earlier, cue.note.clef, place, cue.signature)
    for pitch in [cue.pitch_at(place), in_bar, Pitch { place }] {
      if pitch.key() == key { return Misreading { cause: :miscounted, pitch } }
    }
  }

  none
}

// What this note would be if its staff had the other clef. The bar's accidentals stay on their
// lines.
pub fn in_other_clef(cue: Cue) -> Pitch {
  claim cue.note.clef.other().height_of(result.place) == cue.note.clef.height_of(cue.note.place)
  claim result.sign
    == if has_accidental_in_bar(cue) {
      cue.pitch().sign
    } else {
      in_key(result.place, cue.signature).sign
    }

  place = cue.note.clef.twin_of(cue.note.place)
  if cue.is_under_accidental() { return Pitch { place, sign: cue.pitch().sign } }
  in_key(place, cue.signature)
}

// The same name as `pitch`, in whichever octave has `key`.
fn moved_to(pitch: Pitch, key: Int) -> Pitch? {
  semitones = key - pitch.key()
  if semitones.floor_mod(12) != 0 { return none }
  Pitch { ..pitch, place: pitch.place + 7 * semitones.floor_div(12) }
}

// The other clef's letter, with its sign or without. Someone who mixes up the clefs often finds it
// under the hand that they were already using, so any octave fits.
fn misread_clef(cue: Cue, key: Int) -> Pitch? {
  twin = in_other_clef(cue)
  moved_to(twin, key) else moved_to(Pitch { place: twin.place }, key)
}

pub fn fits_other_clef(cue: Cue, key: Int) -> Bool { misread_clef(cue, key) is not none }

// If several misreadings fit, the one that's closest to the written note wins.
pub fn diagnose(cue: Cue, key: Int) -> Misreading {
  require key != cue.key()

  // The explanation always accounts for the key that was played.
  claim result.pitch.key() == key

  // A trap is only blamed for a key that it could have led to.
  spec steps = result.pitch.place - cue.note.place
  claim if result.cause.trap == :clef {
    (result.pitch.place - cue.note.clef.twin_of(cue.note.place)) % 7 == 0
  }

  claim if result.cause.trap == :line { 1 <= steps.abs() <= 2 }
  claim if result.cause.trap == :accidental { steps == 0 }
  claim if result.cause.trap == :signature {
    result.pitch == Pitch { place: cue.note.place }
      and in_key(cue.note.place, cue.signature).sign != :natural
  }

  // A key that fits a trap is always put down to one.
  claim if key == in_other_clef(cue).key() { result.cause.trap == :clef }
  claim if key == Pitch { place: in_other_clef(cue).place }.key() { result.cause.trap == :clef }
  claim if key == Pitch { place: cue.note.place }.key() {
    result.cause.trap is some(:signature | :accidental)
  }

  claim every away in -2..=2 {
    if key == cue.pitch_at(cue.note.place + away).key() { result.cause.trap is not none }
  }

  if misread_sign(cue, key) is some(found) { return found }
  if misread_line(cue, key) is some(found) { return found }
  if misread_clef(cue, key) is some(pitch) { return Misreading { cause: :other_clef, pitch } }

  if moved_to(cue.pitch(), key) is some(pitch) { return Misreading { cause: :wrong_octave, pitch } }
  Misreading { cause: :unexplained, pitch: spell(key, as_flat: cue.signature < 0) }
}

// Whether the bar has an accidental on the note's line or space, beside the note or before it.
spec fn has_accidental_in_bar(cue: Cue) -> Bool {
  cue.note.accidental is not none or any note in cue.earlier {
    note.clef == cue.note.clef and note.place == cue.note.place and note.accidental is not none
  }
}

// Whether an earlier accidental could have suggested this sign.
spec fn is_suggested(cue: Cue, sign: Sign) -> Bool {
  is_suggested_on_own_staff(cue, sign) or is_in_force_on_other_staff(cue, sign)
}

// Whether it's written on the note's letter, earlier in this bar on the other staff, and no other
// sign has followed it on that line or space.
spec fn is_in_force_on_other_staff(cue: Cue, sign: Sign) -> Bool {
  any at, note in cue.earlier {
    note.clef != cue.note.clef
      and note.accidental == sign
      and (note.place - cue.note.place) % 7 == 0
      and every after in (at + 1)..cue.earlier.size {
        later = cue.earlier[after]
        later.clef != note.clef or later.place != note.place or later.accidental is none
      }
  }
}

// Whether it's on the same line or space in the last bar, or on the same letter in this one.
spec fn is_suggested_on_own_staff(cue: Cue, sign: Sign) -> Bool {
  (clef, place) = (cue.note.clef, cue.note.place)
  (any note in cue.last_bar {
    note.accidental == sign and note.clef == clef and note.place == place
  })
    or (any note in cue.earlier {
      note.accidental == sign and note.clef == clef and (note.place - place) % 7 == 0
    })
}

pub proof fn a_signature_is_told_from_an_accidental(cue: Cue, key: Int) {
  require key != cue.key()

  spec cause = diagnose(cue, key).cause
  spec is_plain = key == Pitch { place: cue.note.place }.key()
  spec is_in_key = key == in_key(cue.note.place, cue.signature).key()

  // Where an accidental decides the note, doing without it is blamed on that accidental.
  claim if has_accidental_in_bar(cue) and (is_plain or is_in_key) {
    cause == if cue.note.accidental is none { :forgot_accidental } else { :overlooked_accidental }
  }

  // Elsewhere the plain white key is blamed on the signature, unless a natural suggested it.
  claim if not has_accidental_in_bar(cue) and is_plain and not is_suggested(cue, :natural) {
    cause == :forgot_signature and cause.trap == :signature
  }

  claim if cause.trap == :signature { is_plain and not has_accidental_in_bar(cue) }
  claim if cause is :forgot_accidental | :overlooked_accidental {
    has_accidental_in_bar(cue) and cause.trap == :accidental
  }
}

// A sign is carried to the other staff if it's in force there and the note is under no accidental.
// That beats any other explanation but a sign that's carried on the note's own staff.
pub proof fn a_sign_can_be_carried_to_the_other_staff(cue: Cue, sign: Sign) {
  require sign != cue.pitch().sign

  spec played = Pitch { place: cue.note.place, sign }
  spec misreading = diagnose(cue, played.key())
  spec fits = not has_accidental_in_bar(cue) and is_in_force_on_other_staff(cue, sign)
  claim if misreading.cause == :carried_from_staff { fits }
  claim if fits {
    misreading.pitch == played and misreading.cause.trap == :accidental
  }

  spec is_from_last_bar =
    pitch_after(cue.last_bar, cue.note.clef, cue.note.place, cue.signature) == played
  spec is_in_other_octave = any note in cue.earlier {
    note.clef == cue.note.clef
      and note.accidental == sign
      and (note.place - cue.note.place) % 7 == 0
  }

  claim if fits {
    (misreading.cause == :carried_from_staff) == not (is_from_last_bar or is_in_other_octave)
  }
}

// Whether this sign gives the plain white key, or the one that the key signature asks for.
spec fn is_without_accidental(cue: Cue, sign: Sign) -> Bool {
  sign == :natural or sign == in_key(cue.note.place, cue.signature).sign
}

// Nobody is blamed for an accidental that isn't on the page.
pub proof fn no_accidental_is_made_up(cue: Cue, key: Int) {
  require key != cue.key()

  spec misreading = diagnose(cue, key)
  claim if misreading.cause.trap == :accidental and not is_suggested(cue, misreading.pitch.sign) {
    has_accidental_in_bar(cue) and is_without_accidental(cue, misreading.pitch.sign)
  }
}

spec fn fits_a_neighbor(cue: Cue, key: Int) -> Bool {
  any away in [-2, -1, 1, 2] {
    place = cue.note.place + away
    key == cue.pitch_at(place).key()
      or key == pitch_after(cue.earlier, cue.note.clef, place, cue.signature).key()
      or key == Pitch { place }.key()
  }
}

// A nearby line or space's key is a miscount, unless a sign on the page could explain it.
pub proof fn a_neighbor_is_a_miscount(cue: Cue, key: Int) {
  require key != cue.key() and fits_a_neighbor(cue, key)

  spec fits_a_sign = any sign: Sign {
    key == Pitch { place: cue.note.place, sign }.key()
      and (is_without_accidental(cue, sign) or is_suggested(cue, sign))
  }

  claim if not fits_a_sign { diagnose(cue, key).cause.trap == :line }
}

// Whether the key has the letter that the other clef gives the note's line or space, in any octave,
// either plain or with the sign that it would have there.
spec fn has_other_clefs_letter(cue: Cue, key: Int) -> Bool {
  twin = cue.note.clef.twin_of(cue.note.place)
  sign = if has_accidental_in_bar(cue) {
    cue.pitch().sign
  } else {
    in_key(twin, cue.signature).sign
  }

  (key - Pitch { place: twin }.key()).floor_mod(12) == 0
    or (key - Pitch { place: twin, sign }.key()).floor_mod(12) == 0
}

// The other clef's letter always leads to a follow-up. It's a clef mix-up unless it fits a
// misreading that's closer to the written note, and no other key is one.
pub proof fn the_other_clefs_letter_is_a_slip(cue: Cue, key: u8) {
  require key != cue.key()

  spec trap = diagnose(cue, key).cause.trap
  spec is_close =
    fits_a_neighbor(cue, key) or (key - Pitch { place: cue.note.place }.key()).abs() <= 1
  claim if has_other_clefs_letter(cue, key) { trap is not none }
  claim if has_other_clefs_letter(cue, key) and not is_close { trap == :clef }
  claim if trap == :clef { has_other_clefs_letter(cue, key) }
  claim fits_other_clef(cue, key) == has_other_clefs_letter(cue, key)
}

// Typing that letter is always a clef mix-up, and typing any other name never is.
pub proof fn the_other_clefs_name_is_a_mix_up(cue: Cue, letter: Letter, sign: Sign) {
  spec key = key_for_name(cue, letter, sign)
  claim if key != cue.key() {
    (diagnose(cue, key).cause == :other_clef) == has_other_clefs_letter(cue, key)
  }
}

// A typed name has no octave. It means the key of that name that's closest to the written note,
// unless it's what the other clef would call the note, with its sign or without, which is then the
// likelier misreading.
pub fn key_for_name(cue: Cue, letter: Letter, sign: Sign) -> Int {
  spec semitones = letter.semitones + sign.semitones
  claim (result == cue.key()) == ((cue.key() - semitones).floor_mod(12) == 0)
  claim (result - semitones).floor_mod(12) == 0
  spec plain = Pitch { place: in_other_clef(cue).place }.key()
  claim if (in_other_clef(cue).key() - semitones).floor_mod(12) == 0 {
    result == in_other_clef(cue).key()
  } else if (plain - semitones).floor_mod(12) == 0 {
    result == plain
  } else {
    (result - cue.key()).abs() <= 6
  }

  nearest = nearest_key(letter, sign, cue.key())
  misread = misread_clef(cue, nearest) else return nearest
  Pitch { ..misread, place: in_other_clef(cue).place }.key()
}

// The next line or space along has the other clef's letter, so a typed name could mean either. This
// is that note, unless no miscount would give it this sign.
pub fn neighbor_named_as_other_clef(cue: Cue, sign: Sign) -> Pitch? {
  spec twin = in_other_clef(cue)
  claim any place in [cue.note.place - 2, cue.note.place + 2] {
    namesake = Pitch { place, sign }
    (place - twin.place) % 7 == 0
      and result == if fits_a_neighbor(cue, namesake.key()) { some(namesake) } else { none }
  }

  steps = if cue.note.clef == :treble { 2 } else { -2 }
  neighbor = Pitch { place: cue.note.place + steps, sign }
  if misread_line(cue, neighbor.key()) is none { none } else { neighbor }
}
