// The terms that the claims about a wrong key are written in. None of this runs, and it's kept
// apart from the code that it checks, so that one wrong edit can't change both.
import ./notation { Cue, in_key, pitch_after }
import ./pitch { Pitch, Sign }

// Whether the bar has an accidental on the note's line or space, beside the note or before it.
pub spec fn has_accidental_in_bar(cue: Cue) -> Bool {
  cue.note.accidental is not none or any note in cue.earlier {
    note.clef == cue.note.clef and note.place == cue.note.place and note.accidental is not none
  }
}

// Whether this sign gives the plain white key, or the one that the key signature asks for.
pub spec fn is_without_accidental(cue: Cue, sign: Sign) -> Bool {
  sign == :natural or sign == in_key(cue.note.place, cue.signature).sign
}

// Whether an earlier accidental could have suggested this sign.
pub spec fn is_suggested(cue: Cue, sign: Sign) -> Bool {
  is_suggested_on_own_staff(cue, sign) or is_in_force_on_other_staff(cue, sign)
}

// Whether it's on the same line or space in the last bar, or on the same letter in this one.
spec fn is_suggested_on_own_staff(cue: Cue, sign: Sign) -> Bool {
  (clef, place) = (cue.note.clef, cue.note.place)
  (any note in cue.last_bar {
    note.accidental == sign and note.clef == clef and note.place == place
  })
    or (any note in cue.earlier {
      note.accidental == sign and note.clef == clef and (note.place - place) % 7 == 0
    })
}

// Whether it's written on the note's letter, earlier in this bar on the other staff, and no other
// sign has followed it on that line or space.
pub spec fn is_in_force_on_other_staff(cue: Cue, sign: Sign) -> Bool {
  any at, note in cue.earlier {
    note.clef != cue.note.clef
      and note.accidental == sign
      and (note.place - cue.note.place) % 7 == 0
      and every after in (at + 1)..cue.earlier.size {
        later = cue.earlier[after]
        later.clef != note.clef or later.place != note.place or later.accidental is none
      }
  }
}

pub spec fn fits_a_neighbor(cue: Cue, key: Int) -> Bool {
  any away in [-2, -1, 1, 2] {
    place = cue.note.place + away
    key == cue.pitch_at(place).key()
      or key == pitch_after(cue.earlier, cue.note.clef, place, cue.signature).key()
      or key == Pitch { place }.key()
  }
}

// Whether the key has the letter that the other clef gives the note's line or space, in any octave,
// either plain or with the sign that it would have there.
pub spec fn has_other_clefs_letter(cue: Cue, key: Int) -> Bool {
  twin = cue.note.clef.twin_of(cue.note.place)
  sign = if has_accidental_in_bar(cue) {
    cue.pitch().sign
  } else {
    in_key(twin, cue.signature).sign
  }

  (key - Pitch { place: twin }.key()).floor_mod(12) == 0
    or (key - Pitch { place: twin, sign }.key()).floor_mod(12) == 0
}
