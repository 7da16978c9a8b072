// Where to run a highlighter over the music, to show what a wrong key overlooked.
import ../rules/attempt { Attempt }
import ../rules/carry { accidental_in_other_octave, accidental_on_other_staff }
import ../rules/diagnosis { Misreading }
import ../rules/notation { Note, Phrase, last_accidental_on }
import ./spacing { Spacing, signature_x, staff_width, staff_y }
import ./staff { y_of }

// A stretch of one line or space. `source` is the note whose accidental it starts from.
pub data Clue { from: Int, to: Int, y: Int, source: Int? = none }

const last_barline = staff_width - 8

pub fn clue_for(attempt: Attempt, misreading: Misreading?, spaced: Spacing) -> Clue? {
  cue = try attempt.cue()
  Misreading { cause, pitch } = try misreading
  (phrase, index) = (attempt.phrase, attempt.played.size)
  (place, bar_start) = (cue.note.place, index - cue.earlier.size)
  (x, y) = (spaced.notes[index], line_of(cue.note, phrase))
  source = match cause {
    :forgot_signature => return Clue { from: signature_x - 7, to: last_barline, y }
    :miscounted => return Clue { from: x - 24, to: x + 24, y }
    :overlooked_accidental => index
    :forgot_accidental => bar_start + (try last_accidental_on(cue.earlier, cue.note.clef, place))
    :carried_past_barline => try last_accidental_on(cue.last_bar, cue.note.clef, place)
    :carried_from_octave => bar_start + (try accidental_in_other_octave(cue, pitch.sign))
    :carried_from_staff => bar_start + (try accidental_on_other_staff(cue, pitch.sign))
    :other_clef | :wrong_octave | :unexplained => return none
  }

  reach_of(source, phrase, spaced)
}

fn line_of(note: Note, phrase: Phrase) -> Int {
  staff_y(phrase, note.clef) + y_of(note.clef, note.place)
}

// How far the accidental on this note holds.
fn reach_of(source: Int, phrase: Phrase, spaced: Spacing) -> Clue {
  cue = phrase.cue(source)
  x = spaced.notes[source]
  to = if x < spaced.barline { spaced.barline } else { last_barline }
  Clue { from: x - 22, to, y: line_of(cue.note, phrase), source }
}
