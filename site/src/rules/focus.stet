// What a phrase is written to practice.
import json { Json }
import ./carry { Carry, accidental_in_other_octave, accidental_on_other_staff, carry_to }
import ./diagnosis { Misreading, Trap, diagnose }
import ./notation { Clef, Cue, Phrase, Signature, in_key, last_accidental_on }
import ./pitch { Pitch, Place, Sign }

// A note, and the trap to set on it. With no trap, the phrase just practices the note. `sign` is
// the accidental to write, and `mistaken_for` is the place that the note was miscounted as. With
// a `carry`, the trap is to take that accidental too far, and otherwise it's to forget it.
pub data Focus {
  trap: Trap? = none,
  clef: Clef,
  place: Place,
  signature: Signature = 0,
  sign: Sign = :natural,
  mistaken_for: Place? = none,
  carry: Carry? = none,
} where can_catch_out(trap, in_key(place, signature).sign, sign) and can_carry(trap, carry, place)

pub Focus is Json

// Forgetting a sign only leads to a wrong key if the sign changes the note.
fn can_catch_out(trap: Trap?, in_signature: Sign, accidental: Sign) -> Bool {
  match trap {
    some(:signature) => in_signature != :natural
    some(:accidental) => accidental != in_signature
    else => true
  }
}

// Only an accidental can be carried, and only to a note of the same letter.
fn can_carry(trap: Trap?, carry: Carry?, place: Place) -> Bool {
  match carry {
    none => true
    some(:past_barline) => trap == :accidental
    some(:from_octave(source)) =>
      trap == :accidental and source != place and (source - place) % 7 == 0
    some(:from_staff(source)) => trap == :accidental and (source - place) % 7 == 0
  }
}

// The source is the note that has the accidental beside it. This is its line or space.
pub fn Focus.source_place(self) -> Place {
  if @carry is some(:from_octave(source) | :from_staff(source)) { source } else { @place }
}

pub fn Focus.is_from_other_staff(self) -> Bool { @carry is some(:from_staff(_)) }

pub fn Focus.source_clef(self) -> Clef {
  if @is_from_other_staff() { @clef.other() } else { @clef }
}

// The focus that sets the same trap again. Clefs and lines are practiced with no key signature, so
// that a second slip there can't have another cause.
pub fn focus_on_slip(cue: Cue, misreading: Misreading) -> Focus? {
  claim (result is none) == (misreading.cause.trap is none)
  claim if result is some(focus) {
    focus.trap == misreading.cause.trap
      and focus.clef == cue.note.clef
      and focus.place == cue.note.place
  }

  // A sign is practiced in the key where it was misread, and a missed accidental is written again.
  claim if result is some(focus) and focus.trap is some(:signature | :accidental) {
    focus.signature == cue.signature
      and (cue.pitch() == in_key(cue.note.place, cue.signature) or focus.sign == cue.pitch().sign)
  }

  trap = try misreading.cause.trap
  place = cue.note.place
  signature: Signature = if trap is :clef | :line { 0 } else { cue.signature }
  usual = in_key(place, signature).sign
  sign = if cue.pitch().sign != usual { cue.pitch().sign } else { misreading.pitch.sign }
  mistaken_for = Place.of(misreading.pitch.place)
  carry = if trap == :accidental { carry_to(cue, misreading.pitch.sign) } else { none }
  Focus { trap, clef: cue.note.clef, place, signature, sign, mistaken_for, carry }
}

// Whichever wrong key is played, it can be explained, and its trap can be set again.
pub proof fn every_slip_can_be_practiced(cue: Cue, key: u8) {
  require key != cue.key()
  claim diagnose(cue, key) returns _
  claim focus_on_slip(cue, diagnose(cue, key)) returns _
}

// Whether this is the note in focus, written so that falling into the trap gives a wrong key.
pub fn Focus.is_set_at(self, cue: Cue) -> Bool {
  claim if result { cue.note.clef == @clef and cue.note.place == @place }
  claim if result and @trap == :signature {
    cue.pitch() == in_key(@place, cue.signature) and cue.key() != Pitch { place: @place }.key()
  }

  claim if result and @trap == :accidental and @carry is none {
    cue.note.accidental is none and cue.key() != in_key(@place, cue.signature).key()
  }

  if cue.note.clef != @clef or cue.note.place != @place { return false }
  if @carry is not none {
    return cue.signature == @signature and carry_to(cue, @sign) == @carry
  }

  match @trap {
    some(:signature) => cue.pitch() == in_key(@place, @signature)
      and not cue.is_under_accidental()
      and carry_to(cue, :natural) is none
    some(:accidental) => cue.pitch().sign == @sign
      and cue.note.accidental is none
      and cue.pitch() != in_key(@place, cue.signature)
    else => true
  }
}

pub fn Focus.is_set_in(self, phrase: Phrase) -> Bool {
  claim result == any index in 0..phrase.size() { @is_set_at(phrase.cue(index)) }

  for index in 0..phrase.size() {
    if @is_set_at(phrase.cue(index)) { return true }
  }

  false
}

// A forgotten sign is never practiced as a carried one, nor a carried one as forgotten.
pub proof fn only_a_carried_sign_has_a_carry(cue: Cue, key: u8) {
  require key != cue.key()

  spec misreading = diagnose(cue, key)
  claim if focus_on_slip(cue, misreading) is some(focus) {
    (focus.carry is not none)
      == (misreading.cause is :carried_past_barline | :carried_from_octave | :carried_from_staff)
  }
}

// After a sign has been forgotten, a note only sets that slip if it has the same sign from the same
// source, so that forgetting it there would be the same slip.
pub proof fn a_forgotten_sign_can_be_forgotten_again(cue: Cue, key: u8, again: Cue) {
  require key != cue.key()
  require focus_on_slip(cue, diagnose(cue, key)) is some(focus) and focus.is_set_at(again)

  spec misreading = diagnose(cue, key)
  spec place = cue.note.place
  claim again.note.is_on(cue.note.clef, place)
  claim if misreading.cause == :forgot_signature {
    again.pitch() == cue.pitch() and diagnose(again, key) == misreading
  }

  // The page never writes an accidental that only repeats the key signature.
  claim if misreading.cause is :forgot_accidental | :overlooked_accidental
      and cue.pitch() != in_key(place, cue.signature) {
    forgetful_key = in_key(place, again.signature).key()
    again.pitch() == cue.pitch()
      and forgetful_key != again.key()
      and diagnose(again, forgetful_key).cause == :forgot_accidental
  }
}

// After a sign has been carried too far, a note only sets that slip if the same wrong key would be
// the very same slip there.
pub proof fn a_carried_sign_can_be_carried_again(cue: Cue, key: u8, again: Cue) {
  require key != cue.key()
  require diagnose(cue, key).cause is :carried_past_barline | :carried_from_octave
    | :carried_from_staff
  require focus_on_slip(cue, diagnose(cue, key)) is some(focus) and focus.is_set_at(again)

  spec misreading = diagnose(cue, key)
  claim again.note.clef == cue.note.clef and again.signature == cue.signature
  claim again.note.place == cue.note.place and not again.is_under_accidental()
  claim key != again.key() and diagnose(again, key) == misreading

  // The sign comes from where it did before.
  spec sign = misreading.pitch.sign
  claim if misreading.cause == :carried_past_barline {
    last_accidental_on(again.last_bar, again.note.clef, cue.note.place) is some(at)
      and again.last_bar[at].accidental == sign
  } else if misreading.cause == :carried_from_staff {
    accidental_on_other_staff(cue, sign) is some(at) and any note in again.earlier {
      note.clef != cue.note.clef and note.place == cue.earlier[at].place and note.accidental == sign
    }
  } else {
    accidental_in_other_octave(cue, sign) is some(at) and any note in again.earlier {
      note.clef == cue.note.clef and note.place == cue.earlier[at].place and note.accidental == sign
    }
  }
}
