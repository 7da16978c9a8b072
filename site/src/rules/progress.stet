// All that the drill remembers about a reader.
import json { Json }
import ./attempt { Attempt, Verdict }
import ./diagnosis { Trap }
import ./focus { Focus, focus_on_slip }
import ./notation { Clef, Cue }
import ./pitch { Place }
import ./range { Range, Reading, last_stage, opening_stage }

const clean_phrases_needed = 2
const most_follow_ups_in_a_row = 3
const times_kept = 24

// A phrase's first note gets extra time, to take in the clef and the key signature.
const first_glance = 2s

// A trap's latest slip, as the focus that sets it again. It waits until `phrases_left` more phrases
// have counted towards it.
pub data WaitingSlip { focus: Focus, phrases_left: Int = clean_phrases_needed }

pub WaitingSlip is Json

// `waiting_slips` has the most pressing first, and `times_ms` has each recent phrase's time for a
// note. `follow_ups` has the clef that each follow-up since the last fresh phrase started in.
// `detours` is how many of the phrases played weren't fresh, so progress from before it keeps its
// turn.
pub type Progress {
  treble: Range = Range(:treble),
  bass: Range = Range(:bass),
  slip_counts: Map<Trap, Int> = Map(),
  pub readonly waiting_slips: List<WaitingSlip> = [],
  pub readonly phrases_played: Size = 0,
  pub readonly times_ms: List<Int> = [],
  pub readonly follow_ups: List<Clef> = [],
  detours: Size = 0,
} where treble.clef == :treble and bass.clef == :bass

pub Progress is Json {
  slip_counts as "slips"
  waiting_slips as "troubles"
}

pub fn Progress.new() -> Progress { Progress {} }

pub fn Progress.range(self, clef: Clef) -> Range {
  claim result.clef == clef

  if clef == :treble { @treble } else { @bass }
}

pub fn Progress.slip_count(self, trap: Trap) -> Int { @slip_counts.get(trap) else 0 }

pub fn Progress.waiting_slip(self, trap: Trap) -> WaitingSlip? {
  @waiting_slips.first_where(it => it.focus.trap == trap)
}

pub fn Progress.is_fresh_due(self) -> Bool { @follow_ups.size >= most_follow_ups_in_a_row }

// Whether finishing this phrase would make a fourth follow-up in a row. That can only be if the
// run was completed in another tab, after the phrase was planned.
pub fn Progress.has_overtaken(self, attempt: Attempt) -> Bool {
  attempt.origin == :follow_up and not attempt.is_finished() and @is_fresh_due()
}

// This goes up by one with each fresh phrase that's finished.
pub fn Progress.fresh_turn(self) -> Int { @phrases_played - @detours }

fn Progress.record(edit self, cue: Cue, reading: Reading) {
  match cue.note.clef {
    :treble => @treble.record(cue.note.place, reading)
    :bass => @bass.record(cue.note.place, reading)
  }
}

// Whether the cue's note has gained this one reading, and all else in both ranges is as it was.
spec fn adds_reading(before: Progress, after: Progress, cue: Cue, reading: Reading) -> Bool {
  every clef: Clef {
    (was, now) = (before.range(clef), after.range(clef))
    now.stage == was.stage and every place: Place {
      kept = was.recent(place)
      if clef == cue.note.clef and place == cue.note.place {
        now.recent(place) == kept[max(0, kept.size - 2)..] + [reading]
      } else {
        now.recent(place) == kept
      }
    }
  }
}

// A miss is recorded at once, so that leaving the phrase unfinished can't hide it.
pub fn Progress.miss(edit self, cue: Cue) {
  claim adds_reading(old self, self, cue, :missed)
  claim @waiting_slips == old @waiting_slips and @slip_counts == old @slip_counts
  claim @follow_ups == old @follow_ups and @fresh_turn() == old @fresh_turn()

  @record(cue, :missed)
}

// Takes in how a key was marked. A right one is quick if it came within `time_limit`.
pub fn Progress.hear(edit self, cue: Cue, verdict: Verdict, time_limit: Duration) {
  claim every clef: Clef { @range(clef).stage == old @range(clef).stage }
  claim @follow_ups == old @follow_ups and @fresh_turn() == old @fresh_turn()
  claim if verdict is :wrong(_, _) {
    @range(cue.note.clef).standing(cue.note.place) == :being_missed
  }

  claim if verdict is :wrong(slip, true) and slip.cause.trap is not none {
    @waiting_slips.first() is some(waiting) and waiting.focus == focus_on_slip(cue, slip)
  }

  // A slip replaces the one that was waiting for its trap. No other key touches the queue or the
  // counts.
  claim if verdict is :wrong(slip, true) and slip.cause.trap is some(trap) {
    @waiting_slips[0].phrases_left == 2
      and @waiting_slips[1..] == (old @waiting_slips).filter(it => it.focus.trap != trap)
      and every other: Trap {
        @slip_count(other) == old @slip_count(other) + if other == trap { 1 } else { 0 }
      }
  } else {
    @waiting_slips == old @waiting_slips and @slip_counts == old @slip_counts
  }

  // The right key that corrects a miss isn't a reading, or the miss would be forgiven too soon.
  spec is_first = cue.last_bar.size + cue.earlier.size == 0
  spec allowed = if is_first { time_limit + 2s } else { time_limit }
  claim match verdict {
    :wrong(_, _) => adds_reading(old self, self, cue, :missed)
    :right(outcome) if outcome.wrong_keys == 0 and not outcome.was_shown =>
      adds_reading(old self, self, cue, if outcome.time > allowed { :slow } else { :quick })
    else => identical(self, old self)
  }

  match verdict {
    :right(outcome) if not outcome.is_missed() => {
      extra = if cue.earlier.is_empty() and cue.last_bar.is_empty() { first_glance } else { 0s }
      @record(cue, if outcome.time <= time_limit + extra { :quick } else { :slow })
    }
    :wrong(misreading, is_slip) => {
      @miss(cue)
      if is_slip and focus_on_slip(cue, misreading) is some(focus) { @add_slip(focus) }
    }
    else => {}
  }
}

fn Progress.add_slip(edit self, focus: Focus) {
  trap = focus.trap else return
  @slip_counts.get_or_insert(trap, 0) += 1
  @waiting_slips.retain(it => it.focus.trap != trap)
  @waiting_slips.insert(0, WaitingSlip { focus })
}

// Opens this clef's next notes because the reader asked, and returns whether it did.
pub fn Progress.open_more(edit self, clef: Clef) -> Bool {
  spec was = old @range(clef)
  spec is_held = any place: Place { was.is_edge(place) and was.recent(place).has(:missed) }
  claim result == (not is_held and was.stage < last_stage)
  claim @range(clef).stage == was.stage + if result { 1 } else { 0 }

  // No note closes, and only this clef's next ones open.
  claim every place: Place {
    @range(clef).has(place)
      == (was.has(place) or (result and opening_stage(clef, place) == was.stage + 1))
  }

  // No reading, slip or time changes, and nor does the run of follow-ups.
  claim every place: Place { @range(clef).recent(place) == was.recent(place) }
  claim identical(@range(clef.other()), old @range(clef.other()))
  claim identical(self, Progress { ..old self, treble: @treble, bass: @bass })

  match clef {
    :treble => @treble.open_more()
    :bass => @bass.open_more()
  }
}

// Takes in a finished phrase, and returns the clefs whose ranges widened.
pub fn Progress.finish(edit self, attempt: Attempt) -> List<Clef> {
  // A range stays as it is if one of its edge notes has been missed lately, or in this phrase.
  claim every clef: Clef {
    if is_struggling(old @range(clef), attempt) { @range(clef).stage == old @range(clef).stage }
  }

  // It widens by one stage just when that's been earned, and the reader is told so.
  claim every clef: Clef {
    is_earned = earns_more(old @range(clef), attempt)
    result.has(clef) == is_earned
      and @range(clef).stage == old @range(clef).stage + if is_earned { 1 } else { 0 }
  }

  claim every clef: Clef {
    every place: Place { @range(clef).recent(place) == old @range(clef).recent(place) }
  }

  // A slip from this phrase keeps its place at the front of the queue.
  claim if (old @waiting_slips).first() is some(latest)
      and any outcome in attempt.played { outcome.trap() == latest.focus.trap } {
    @waiting_slips.first() == latest
  }

  // A slip is kept as it is by any phrase that didn't give the reader a chance to make it again.
  claim every waiting in old @waiting_slips {
    waiting.focus.is_set_in(attempt.phrase) or @waiting_slips.has(waiting)
  }

  // A phrase counts only towards its own trap's slip, and only if the reader got past it. The slip
  // then goes to the back of the queue, or leaves it if this was its last phrase.
  spec queue = old @waiting_slips
  claim if queue.find_where(it => it.focus.trap == attempt.focus.trap) is some(at)
      and gets_past_trap(attempt)
      and counts_towards(attempt, queue[at].focus) {
    (practiced, others) = (queue[at], queue[..at] + queue[at + 1..])
    if practiced.phrases_left > 1 {
      @waiting_slips
        == others
          + [WaitingSlip { focus: practiced.focus, phrases_left: practiced.phrases_left - 1 }]
    } else {
      @waiting_slips == others
    }
  } else {
    @waiting_slips == queue
  }

  // Only a follow-up adds to the run, and only a fresh phrase ends it or moves the kinds on.
  claim match attempt.origin {
    :follow_up => @follow_ups == old @follow_ups + [attempt.phrase.first.clef()]
    :fresh => @follow_ups.is_empty()
    :requested => @follow_ups == old @follow_ups
  }

  claim @fresh_turn() == old @fresh_turn() + if attempt.origin == :fresh { 1 } else { 0 }

  @phrases_played += 1
  if attempt.origin == :fresh { @follow_ups.clear() } else { @detours += 1 }
  if attempt.origin == :follow_up { @follow_ups.push(attempt.phrase.first.clef()) }
  @times_ms.push(attempt.typical_time().ms())
  if @times_ms.size > times_kept { _ = @times_ms.remove(0) }
  count_towards_slip(edit @waiting_slips, attempt)

  var widened = List<Clef>()
  if speaks_for(attempt, @treble) and @treble.widen() { widened.push(:treble) }
  if speaks_for(attempt, @bass) and @bass.widen() { widened.push(:bass) }
  widened
}

spec fn is_struggling(range: Range, attempt: Attempt) -> Bool {
  any place: Place {
    range.is_edge(place)
      and (range.recent(place).has(:missed) or any cue in attempt.missed_cues() {
        cue.note.clef == range.clef and cue.note.place == place
      })
  }
}

spec fn earns_more(range: Range, attempt: Attempt) -> Bool {
  range.stage < last_stage
    and (any index in 0..attempt.phrase.size() {
      attempt.phrase.cue(index).note.clef == range.clef
    })
    and not is_struggling(range, attempt)
    and every place: Place {
      if range.is_edge(place) { range.recent(place).count(it => it == :quick) >= 2 }
    }
}

spec fn gets_past_trap(attempt: Attempt) -> Bool {
  (every outcome in attempt.played { outcome.trap() != attempt.focus.trap })
    and every cue in attempt.missed_cues() { not attempt.focus.is_set_at(cue) }
}

// The phrase has to set that very slip, and no note that does may be missed.
spec fn counts_towards(attempt: Attempt, waiting: Focus) -> Bool {
  waiting.is_set_in(attempt.phrase)
    and every cue in attempt.missed_cues() { not waiting.is_set_at(cue) }
}

// Whether the phrase used this range, and missed none of its edges.
fn speaks_for(attempt: Attempt, range: Range) -> Bool {
  attempt.phrase.notes().any(note => note.clef == range.clef)
    and not attempt.missed_cues()
      .any(cue => cue.note.clef == range.clef and range.is_edge(cue.note.place))
}

// A slip that a phrase has counted towards goes to the back, so that several of them take turns.
fn count_towards_slip(edit queue: List<WaitingSlip>, attempt: Attempt) {
  at = queue.find_where(it => it.focus.trap == attempt.focus.trap) else return
  if attempt.played.any(outcome => outcome.trap() == attempt.focus.trap) { return }
  if attempt.missed_cues().any(cue => attempt.focus.is_set_at(cue)) { return }

  // The phrase may have been written for another of this trap's slips, as when it's in the other
  // clef.
  waiting = queue[at].focus
  if not waiting.is_set_in(attempt.phrase) { return }
  if attempt.missed_cues().any(cue => waiting.is_set_at(cue)) { return }

  practiced = queue.remove(at)
  if practiced.phrases_left > 1 {
    queue.push(WaitingSlip { ..practiced, phrases_left: practiced.phrases_left - 1 })
  }
}
