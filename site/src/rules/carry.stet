// Finds where a sign was carried from, if a reader gives it to a note that it doesn't reach.
import json { Json }
import ./notation { Cue, pitch_after }
import ./pitch { Place, Sign }

// How an accidental was taken too far. The place is that of the note that had it.
pub type Carry = past_barline | from_octave(Place) | from_staff(Place)

pub Carry is Json

// How a reader who gave the note this wrong sign would have carried it there, if they did. A sign
// on the note's own staff wins over one on the other.
pub fn carry_to(cue: Cue, sign: Sign) -> Carry? {
  if cue.is_under_accidental() { return none }
  if pitch_after(cue.last_bar, cue.note.clef, cue.note.place, cue.signature).sign == sign {
    return :past_barline
  }

  if accidental_in_other_octave(cue, sign) is some(at) {
    return :from_octave(cue.earlier[at].place)
  }

  :from_staff(cue.earlier[try accidental_on_other_staff(cue, sign)].place)
}

// The position in the bar of an earlier note with this accidental, on the cue's staff and whole
// octaves away.
pub fn accidental_in_other_octave(cue: Cue, sign: Sign) -> Size? {
  cue.earlier.find_last_where(note => {
    steps = note.place - cue.note.place
    note.clef == cue.note.clef and note.accidental == sign and steps != 0 and steps % 7 == 0
  })
}

// The position in the bar of a note on the other staff that has put this accidental on the cue's
// letter, in any octave. One that has since been replaced doesn't count.
pub fn accidental_on_other_staff(cue: Cue, sign: Sign) -> Size? {
  cue.earlier.find_last_where(note => {
    note.clef != cue.note.clef
      and note.accidental == sign
      and (note.place - cue.note.place) % 7 == 0
      and pitch_after(cue.earlier, note.clef, note.place, cue.signature).sign == sign
  })
}
