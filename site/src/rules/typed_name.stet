// Which key a reader means by a typed name, such as "F♯".
import ./diagnosis { diagnose, in_other_clef, misread_clef, misread_line }
import ./diagnosis_spec { fits_a_neighbor, has_other_clefs_letter }
import ./notation { Cue }
import ./pitch { Letter, Pitch, Sign, nearest_key }

// A typed name has no octave. It means the key of that name that's closest to the written note,
// unless it's what the other clef would call the note, with its sign or without, which is then the
// likelier misreading.
pub fn key_for_name(cue: Cue, letter: Letter, sign: Sign) -> Int {
  spec semitones = letter.semitones + sign.semitones
  claim (result == cue.key()) == ((cue.key() - semitones).floor_mod(12) == 0)
  claim (result - semitones).floor_mod(12) == 0
  spec plain = Pitch { place: in_other_clef(cue).place }.key()
  claim if (in_other_clef(cue).key() - semitones).floor_mod(12) == 0 {
    result == in_other_clef(cue).key()
  } else if (plain - semitones).floor_mod(12) == 0 {
    result == plain
  } else {
    (result - cue.key()).abs() <= 6
  }

  nearest = nearest_key(letter, sign, cue.key())
  misread = misread_clef(cue, nearest) else return nearest
  Pitch { ..misread, place: in_other_clef(cue).place }.key()
}

// The next line or space along has the other clef's letter, so a typed name could mean either. This
// is that note, unless no miscount would give it this sign.
pub fn neighbor_named_as_other_clef(cue: Cue, sign: Sign) -> Pitch? {
  spec twin = in_other_clef(cue)
  claim any place in [cue.note.place - 2, cue.note.place + 2] {
    namesake = Pitch { place, sign }
    (place - twin.place) % 7 == 0
      and result == if fits_a_neighbor(cue, namesake.key()) { some(namesake) } else { none }
  }

  steps = if cue.note.clef == :treble { 2 } else { -2 }
  neighbor = Pitch { place: cue.note.place + steps, sign }
  if misread_line(cue, neighbor.key()) is none { none } else { neighbor }
}

// Typing the other clef's letter is always a clef mix-up, and typing any other name never is.
pub proof fn the_other_clefs_name_is_a_mix_up(cue: Cue, letter: Letter, sign: Sign) {
  spec key = key_for_name(cue, letter, sign)
  claim if key != cue.key() {
    (diagnose(cue, key).cause == :other_clef) == has_other_clefs_letter(cue, key)
  }
}
