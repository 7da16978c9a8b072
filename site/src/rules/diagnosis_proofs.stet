// What's proved about which trap a wrong key is put down to, above all when it fits several.
import ./diagnosis { diagnose, fits_other_clef }
import ./diagnosis_spec {
  fits_a_neighbor, has_accidental_in_bar, has_other_clefs_letter, is_in_force_on_other_staff,
  is_suggested, is_without_accidental,
}
import ./notation { Cue, in_key, pitch_after }
import ./pitch { Pitch, Sign }

pub proof fn a_signature_is_told_from_an_accidental(cue: Cue, key: Int) {
  require key != cue.key()

  spec cause = diagnose(cue, key).cause
  spec is_plain = key == Pitch { place: cue.note.place }.key()
  spec is_in_key = key == in_key(cue.note.place, cue.signature).key()

  // Where an accidental decides the note, doing without it is blamed on that accidental.
  claim if has_accidental_in_bar(cue) and (is_plain or is_in_key) {
    cause == if cue.note.accidental is none { :forgot_accidental } else { :overlooked_accidental }
  }

  // Elsewhere the plain white key is blamed on the signature, unless a natural suggested it.
  claim if not has_accidental_in_bar(cue) and is_plain and not is_suggested(cue, :natural) {
    cause == :forgot_signature and cause.trap == :signature
  }

  claim if cause.trap == :signature { is_plain and not has_accidental_in_bar(cue) }
  claim if cause is :forgot_accidental | :overlooked_accidental {
    has_accidental_in_bar(cue) and cause.trap == :accidental
  }
}

// Nobody is blamed for an accidental that isn't on the page.
pub proof fn no_accidental_is_made_up(cue: Cue, key: Int) {
  require key != cue.key()

  spec misreading = diagnose(cue, key)
  claim if misreading.cause.trap == :accidental and not is_suggested(cue, misreading.pitch.sign) {
    has_accidental_in_bar(cue) and is_without_accidental(cue, misreading.pitch.sign)
  }
}

// A sign is carried to the other staff if it's in force there and the note is under no accidental.
// That beats any other explanation but a sign that's carried on the note's own staff.
pub proof fn a_sign_can_be_carried_to_the_other_staff(cue: Cue, sign: Sign) {
  require sign != cue.pitch().sign

  spec played = Pitch { place: cue.note.place, sign }
  spec misreading = diagnose(cue, played.key())
  spec fits = not has_accidental_in_bar(cue) and is_in_force_on_other_staff(cue, sign)
  claim if misreading.cause == :carried_from_staff { fits }
  claim if fits {
    misreading.pitch == played and misreading.cause.trap == :accidental
  }

  spec is_from_last_bar =
    pitch_after(cue.last_bar, cue.note.clef, cue.note.place, cue.signature) == played
  spec is_in_other_octave = any note in cue.earlier {
    note.clef == cue.note.clef
      and note.accidental == sign
      and (note.place - cue.note.place) % 7 == 0
  }

  claim if fits {
    (misreading.cause == :carried_from_staff) == not (is_from_last_bar or is_in_other_octave)
  }
}

// A nearby line or space's key is a miscount, unless a sign on the page could explain it.
pub proof fn a_neighbor_is_a_miscount(cue: Cue, key: Int) {
  require key != cue.key() and fits_a_neighbor(cue, key)

  spec fits_a_sign = any sign: Sign {
    key == Pitch { place: cue.note.place, sign }.key()
      and (is_without_accidental(cue, sign) or is_suggested(cue, sign))
  }

  claim if not fits_a_sign { diagnose(cue, key).cause.trap == :line }
}

// The other clef's letter always leads to a follow-up. It's a clef mix-up unless it fits a
// misreading that's closer to the written note, and no other key is one.
pub proof fn the_other_clefs_letter_is_a_slip(cue: Cue, key: u8) {
  require key != cue.key()

  spec trap = diagnose(cue, key).cause.trap
  spec is_close =
    fits_a_neighbor(cue, key) or (key - Pitch { place: cue.note.place }.key()).abs() <= 1
  claim if has_other_clefs_letter(cue, key) { trap is not none }
  claim if has_other_clefs_letter(cue, key) and not is_close { trap == :clef }
  claim if trap == :clef { has_other_clefs_letter(cue, key) }
  claim fits_other_clef(cue, key) == has_other_clefs_letter(cue, key)
}
