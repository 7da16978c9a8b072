// Spaces a phrase's notes along the staff.
import ../rules/notation { Note, Phrase }
import ./staff { signature_spacing }

pub const staff_width = 400
pub const signature_x = 46

const clef_change_width = 28
const room_before_bar = 24

// `notes` has each note's x, in the order that they're played.
pub data Spacing { notes: List<Int>, barline: Int }

// A longer note gets more room after it, though less than in proportion.
fn share_of(note: Note) -> Int { 2 + note.beats }

pub fn space_out(phrase: Phrase) -> Spacing {
  start = signature_x + signature_spacing * phrase.signature.abs()
  clef_change = if phrase.first.clef == phrase.second.clef { 0 } else { clef_change_width }
  room = staff_width - start - clef_change - 2 * room_before_bar
  unit = room / (phrase.first.notes + phrase.second.notes).sum(share_of)

  var notes = List<Int>(), x = start + room_before_bar
  for note in phrase.first.notes {
    notes.push(x)
    x += unit * share_of(note)
  }

  barline = x + clef_change - unit / 2
  x = barline + room_before_bar + unit / 2
  for note in phrase.second.notes {
    notes.push(x)
    x += unit * share_of(note)
  }

  Spacing { notes, barline }
}
