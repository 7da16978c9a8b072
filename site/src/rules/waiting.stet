// The queue of slips that are waiting to be practiced, with the most pressing first.
import json { Json }
import ./attempt { Attempt }
import ./focus { Focus }

const clean_phrases_needed = 2

// A trap's latest slip, as the focus that sets it again. It waits until `phrases_left` more phrases
// have counted towards it.
pub data WaitingSlip { focus: Focus, phrases_left: Int = clean_phrases_needed }

pub WaitingSlip is Json

// A new slip goes to the front, and replaces any that was waiting for the same trap.
pub fn put_first(edit queue: List<WaitingSlip>, focus: Focus) {
  queue.retain(it => it.focus.trap != focus.trap)
  queue.insert(0, WaitingSlip { focus })
}

// A slip that a phrase has counted towards goes to the back, so that several of them take turns.
pub fn count_towards_slip(edit queue: List<WaitingSlip>, attempt: Attempt) {
  at = queue.find_where(it => it.focus.trap == attempt.focus.trap) else return
  if not gets_past(attempt, queue[at]) { return }
  practiced = queue.remove(at)
  if practiced.phrases_left > 1 {
    queue.push(WaitingSlip { ..practiced, phrases_left: practiced.phrases_left - 1 })
  }
}

// A phrase can be for the slip's trap and yet be written around another note. It still has to set
// the slip, and neither of the two notes may be missed.
fn gets_past(attempt: Attempt, waiting: WaitingSlip) -> Bool {
  waiting.focus.is_set_in(attempt.phrase)
    and not attempt.played.any(outcome => outcome.trap() == waiting.focus.trap)
    and not attempt.missed_cues()
      .any(cue => waiting.focus.is_set_at(cue) or attempt.focus.is_set_at(cue))
}
