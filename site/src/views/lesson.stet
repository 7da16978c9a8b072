// The heading over the music, which says what the phrase on the stand is for.
import ../rules/carry { Carry }
import ../rules/diagnosis { Trap }
import ../session
import ./tint { tint }
import ./wording

table title(trap: Trap?, carry: Carry?) -> Str {
  none              | _                     => "Out from the landmarks"
  some(:clef)       | _                     => "Mind the clef"
  some(:line)       | _                     => "Count the lines"
  some(:signature)  | _                     => "Remember the key signature"
  some(:accidental) | none                  => "Hold it until the barline"
  some(:accidental) | some(:past_barline)   => "Let it go at the barline"
  some(:accidental) | some(:from_octave(_)) => "Leave it in its octave"
  some(:accidental) | some(:from_staff(_))  => "Leave it on its staff"
}

pub view LessonHeading() {
  trap = session.attempt.focus.trap

  <header class="lesson {tint(trap)}">
    <h2>{title(trap, session.attempt.focus.carry)}</h2>
    <p class="setting">{wording.describe(session.attempt.phrase)}</p>
    if session.is_for_waiting_slip and trap is some(known) {
      <p class="reason">"Written for your {wording.slip_name(known)}"</p>
    }
  </header>
}
