// Shows that the claims about single keys join up, so that the rules hold over a whole phrase,
// whatever the reader does. The page never runs this, but session.stet makes the same calls.
import ./attempt { Attempt, Keystroke }
import ./diagnosis { Trap }
import ./focus { Focus, focus_on_slip }
import ./notation { Clef, Cue, Phrase }
import ./progress { Progress }

pub type Move = play(Keystroke) | show_me

// `misses` has each note that got a wrong key or had to be shown. `latest_focus` is the one that
// sets the latest slip again.
pub data Story { misses: List<Cue> = [], latest_focus: Focus? = none }

pub fn play_through(
  edit progress: Progress,
  phrase: Phrase,
  focus: Focus,
  moves: [Move],
  time_limit: Duration,
) -> Story {
  // One miss on an edge note holds its range, however well the rest of the phrase goes.
  claim every cue in result.misses {
    if (old progress).range(cue.note.clef).is_edge(cue.note.place) {
      progress.range(cue.note.clef).stage == (old progress).range(cue.note.clef).stage
    }
  }

  // The latest slip is first in the queue, whether or not the phrase was finished.
  claim if result.latest_focus is some(latest) { progress.waiting_slips.first()?.focus == latest }

  var attempt = Attempt(phrase, focus), story = Story {}
  for move in moves {
    invariant every clef: Clef {
      progress.range(clef).stage == (old progress).range(clef).stage
    }

    invariant every cue in story.misses { remembers_miss(attempt, cue) }
    invariant if story.latest_focus is some(latest) {
      progress.waiting_slips.first()?.focus == latest and remembers_slip(attempt, latest.trap)
    }

    cue = attempt.cue() else break
    match move {
      :play(stroke) => {
        verdict = attempt.mark(stroke)
        progress.hear(cue, verdict, time_limit)
        if verdict is :wrong(misreading, is_slip) {
          story.misses.push(cue)
          if is_slip { story.latest_focus = focus_on_slip(cue, misreading) }
        }
      }
      :show_me => {
        attempt.show_answer()
        progress.miss(cue)
        story.misses.push(cue)
      }
    }
  }

  if attempt.is_finished() { _ = progress.finish(attempt) }
  story
}

spec fn remembers_miss(attempt: Attempt, cue: Cue) -> Bool {
  (attempt.cue() == cue and attempt.current.is_missed()) or any index, outcome in attempt.played {
    outcome.is_missed() and attempt.phrase.cue(index) == cue
  }
}

spec fn remembers_slip(attempt: Attempt, trap: Trap?) -> Bool {
  (not attempt.is_finished() and attempt.current.trap() == trap)
    or any outcome in attempt.played { outcome.trap() == trap }
}
