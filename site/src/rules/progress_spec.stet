// What progress.stet claims, in the words of the rules. None of this runs, and it's kept apart from
// the code that it checks, so that one wrong edit can't change both.
import ./attempt { Attempt }
import ./notation { Clef, Cue }
import ./pitch { Place }
import ./progress { Progress }
import ./range { Range, Reading, last_stage }
import ./waiting { WaitingSlip }

// Whether the cue's note has gained this one reading, and all else in both ranges is as it was.
pub spec fn adds_reading(before: Progress, after: Progress, cue: Cue, reading: Reading) -> Bool {
  every clef: Clef {
    (was, now) = (before.range(clef), after.range(clef))
    now.stage == was.stage and every place: Place {
      kept = was.recent(place)
      if clef == cue.note.clef and place == cue.note.place {
        now.recent(place) == kept[max(0, kept.size - 2)..] + [reading]
      } else {
        now.recent(place) == kept
      }
    }
  }
}

// Only a follow-up adds to the run, and only a fresh phrase ends it or moves the kinds on.
pub spec fn counts_the_run(before: Progress, after: Progress, attempt: Attempt) -> Bool {
  after.fresh_turn() == before.fresh_turn() + (if attempt.origin == :fresh { 1 } else { 0 })
    and match attempt.origin {
      :follow_up => after.follow_ups == before.follow_ups + [attempt.phrase.first.clef()]
      :fresh => after.follow_ups.is_empty()
      :requested => after.follow_ups == before.follow_ups
    }
}

// A phrase counts only towards its own trap's slip, and only if the reader got past it. The slip
// then goes to the back of the queue, or leaves it if this was its last phrase.
pub spec fn moves_the_queue(before: [WaitingSlip], after: [WaitingSlip], attempt: Attempt) -> Bool {
  if before.find_where(it => it.focus.trap == attempt.focus.trap) is some(at)
      and gets_past_trap(attempt)
      and counts_towards(attempt, before[at]) {
    (practiced, others) = (before[at], before[..at] + before[at + 1..])
    if practiced.phrases_left > 1 {
      after
        == others
          + [WaitingSlip { focus: practiced.focus, phrases_left: practiced.phrases_left - 1 }]
    } else {
      after == others
    }
  } else {
    after == before
  }
}

spec fn gets_past_trap(attempt: Attempt) -> Bool {
  (every outcome in attempt.played { outcome.trap() != attempt.focus.trap })
    and every cue in attempt.missed_cues() { not attempt.focus.is_set_at(cue) }
}

// The phrase has to set that very slip, and no note that does may be missed.
spec fn counts_towards(attempt: Attempt, waiting: WaitingSlip) -> Bool {
  waiting.focus.is_set_in(attempt.phrase)
    and every cue in attempt.missed_cues() { not waiting.focus.is_set_at(cue) }
}

// A slip from this phrase keeps its place at the front of the queue. And any slip is kept as it is
// by a phrase that didn't give the reader a chance to make it again.
pub spec fn loses_no_slip(before: [WaitingSlip], after: [WaitingSlip], attempt: Attempt) -> Bool {
  (if before.first() is some(latest)
      and any outcome in attempt.played { outcome.trap() == latest.focus.trap } {
    after.first() == latest
  })
    and every waiting in before {
      waiting.focus.is_set_in(attempt.phrase) or after.has(waiting)
    }
}

// A range widens by one stage just when that's been earned, and its clef is then among `widened`.
// No reading changes.
pub spec fn widens_if_earned(
  before: Progress,
  after: Progress,
  attempt: Attempt,
  widened: [Clef],
) -> Bool {
  every clef: Clef {
    (was, now) = (before.range(clef), after.range(clef))
    is_earned = earns_more(was, attempt)
    widened.has(clef) == is_earned
      and now.stage == was.stage + (if is_earned { 1 } else { 0 })
      and every place: Place { now.recent(place) == was.recent(place) }
  }
}

spec fn earns_more(range: Range, attempt: Attempt) -> Bool {
  range.stage < last_stage
    and (any index in 0..attempt.phrase.size() {
      attempt.phrase.cue(index).note.clef == range.clef
    })
    and not is_struggling(range, attempt)
    and every place: Place {
      if range.is_edge(place) { range.recent(place).count(it => it == :quick) >= 2 }
    }
}

// Whether one of its edge notes has been missed lately, or in this phrase.
spec fn is_struggling(range: Range, attempt: Attempt) -> Bool {
  any place: Place {
    range.is_edge(place)
      and (range.recent(place).has(:missed) or any cue in attempt.missed_cues() {
        cue.note.clef == range.clef and cue.note.place == place
      })
  }
}
