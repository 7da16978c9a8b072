// Spaces a phrase's notes along the staff.
import ../rules/notation { Clef, Note, Phrase, Signature }
import ./staff { signature_spacing }

pub const staff_width = 420
pub const signature_x = 46

const meter_width = 20
const clef_change_width = 28
const barline_width = 16

// This leaves room for an accidental on a bar's first note.
const room_before_bar = 26

// From a grand staff's upper middle line to its lower. A note on a ledger line between them is at
// least twice as far from the other staff as from its own.
pub const staff_distance = 110

// `notes` has each note's x, in the order that they're played.
pub data Spacing { notes: List<Int>, barline: Int }

// A longer note gets more room after it, though less than in proportion.
fn share_of(note: Note) -> Int { 2 + note.beats }

// The middle of the time signature, which stands between the key signature and the first note.
pub fn meter_x(signature: Signature) -> Int {
  signature_x + signature_spacing * signature.abs() + 6
}

// Where the middle line is, of the staff that has this clef's notes.
pub fn staff_y(phrase: Phrase, clef: Clef) -> Int {
  if phrase.is_grand() and clef == :bass { staff_distance } else { 0 }
}

// Whether a single staff takes the other clef for its second bar.
pub fn changes_clef(phrase: Phrase) -> Bool {
  not phrase.is_grand() and phrase.first.clef() != phrase.second.clef()
}

pub fn space_out(phrase: Phrase) -> Spacing {
  all_notes = phrase.notes()
  start = signature_x + signature_spacing * phrase.signature.abs() + meter_width + room_before_bar
  gap = barline_width + if changes_clef(phrase) { clef_change_width } else { 0 }
  room = staff_width - start - gap

  notes = List.filled_by(all_notes.size, index => {
    x = start + room * all_notes[..index].sum(share_of) / all_notes.sum(share_of)
    if index < phrase.first.notes.size { x } else { x + gap }
  })

  Spacing { barline: notes[phrase.first.notes.size] - room_before_bar, notes }
}
