// Shows that follow-ups can't crowd out fresh phrases, whatever the reader does and however many
// tabs they do it in. The page never runs this, but session.stet makes the same calls.
import random { Rng }
import ./attempt { Attempt, Keystroke }
import ./diagnosis { Trap }
import ./notation { Clef }
import ./planner { Clefs, next_attempt, requested_attempt }
import ./progress { Progress }

// Going on, skipping, reloading and changing the clefs all plan a phrase.
pub type Deed = plan | practice(Trap) | play(Keystroke) | show_me | open_more(Clef)

pub data Step { tab: Size, clefs: Clefs, deed: Deed }

// Returns the most follow-ups that were finished with no fresh phrase between them. `stands` has
// each tab's phrase.
pub fn longest_run(
  edit progress: Progress,
  edit stands: List<Attempt>,
  steps: [Step],
  edit rng: Rng,
) -> Int {
  claim result <= 3

  var run = 0, longest = 0
  for step in steps {
    invariant run <= progress.follow_ups.size and longest <= 3

    if step.tab >= stands.size { continue }
    edit attempt = stands[step.tab]
    if progress.has_overtaken(attempt) { attempt = next_attempt(progress, step.clefs, edit rng) }
    match step.deed {
      :plan => attempt = next_attempt(progress, step.clefs, edit rng)
      :practice(trap) => attempt = requested_attempt(trap, progress, step.clefs, edit rng)
      :open_more(clef) => _ = progress.open_more(clef)
      :show_me => {
        cue = attempt.cue() else continue
        attempt.show_answer()
        progress.miss(cue)
      }
      :play(stroke) => {
        cue = attempt.cue() else continue
        progress.hear(cue, attempt.mark(stroke), 3s)
        if not attempt.is_finished() { continue }
        _ = progress.finish(attempt)
        if attempt.origin == :fresh { run = 0 }
        if attempt.origin == :follow_up { run += 1 }
        longest = max(longest, run)
      }
    }
  }

  longest
}
