// Spaces a phrase's notes along the staff.
import ../rules/notation { Note, Phrase, Signature }
import ./staff { signature_spacing }

pub const staff_width = 420
pub const signature_x = 46

const meter_width = 20
const clef_change_width = 28
const barline_width = 16

// This leaves room for an accidental on a bar's first note.
const room_before_bar = 26

// `notes` has each note's x, in the order that they're played.
pub data Spacing { notes: List<Int>, barline: Int }

// A longer note gets more room after it, though less than in proportion.
fn share_of(note: Note) -> Int { 2 + note.beats }

// The middle of the time signature, which stands between the key signature and the first note.
pub fn meter_x(signature: Signature) -> Int {
  signature_x + signature_spacing * signature.abs() + 6
}

pub fn space_out(phrase: Phrase) -> Spacing {
  all_notes = phrase.notes()
  start = signature_x + signature_spacing * phrase.signature.abs() + meter_width + room_before_bar
  gap = barline_width
    + if phrase.first.clef() == phrase.second.clef() { 0 } else { clef_change_width }
  room = staff_width - start - gap

  notes = List.filled_by(all_notes.size, index => {
    x = start + room * all_notes[..index].sum(share_of) / all_notes.sum(share_of)
    if index < phrase.first.notes.size { x } else { x + gap }
  })

  Spacing { barline: notes[phrase.first.notes.size] - room_before_bar, notes }
}
