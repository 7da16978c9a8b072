// All that the drill remembers about a reader.
import json { Json }
import ./attempt { Attempt, Verdict }
import ./diagnosis { Trap }
import ./focus { Focus, focus_on_slip }
import ./notation { Clef, Cue }
import ./pitch { Place }
import ./progress_spec {
  adds_reading, counts_the_run, loses_no_slip, moves_the_queue, widens_if_earned,
}
import ./range { Range, Reading, last_stage, opening_stage }
import ./waiting { WaitingSlip, count_towards_slip, put_first }

const most_follow_ups_in_a_row = 3
const times_kept = 24

// A phrase's first note gets extra time, to take in the clef and the key signature.
const first_glance = 2s

// `waiting_slips` has the most pressing first, and `times_ms` has each recent phrase's time for a
// note. `follow_ups` has the clef that each follow-up since the last fresh phrase started in.
// `detours` is how many of the phrases played were follow-ups or "Practice" phrases.
pub type Progress {
  treble: Range = Range(:treble),
  bass: Range = Range(:bass),
  slip_counts: Map<Trap, Int> = Map(),
  pub readonly waiting_slips: List<WaitingSlip> = [],
  pub readonly phrases_played: Size = 0,
  pub readonly times_ms: List<Int> = [],
  pub readonly follow_ups: List<Clef> = [],
  detours: Size = 0,
} where treble.clef == :treble and bass.clef == :bass

pub Progress is Json {
  slip_counts as "slips"
  waiting_slips as "troubles"
}

pub fn Progress.new() -> Progress { Progress {} }

pub fn Progress.range(self, clef: Clef) -> Range {
  claim result.clef == clef

  if clef == :treble { @treble } else { @bass }
}

pub fn Progress.slip_count(self, trap: Trap) -> Int { @slip_counts.get(trap) else 0 }

pub fn Progress.waiting_slip(self, trap: Trap) -> WaitingSlip? {
  @waiting_slips.first_where(it => it.focus.trap == trap)
}

pub fn Progress.is_fresh_due(self) -> Bool { @follow_ups.size >= most_follow_ups_in_a_row }

// Whether finishing this phrase would make a fourth follow-up in a row. That can only be if the
// run was completed in another tab, after the phrase was planned.
pub fn Progress.has_overtaken(self, attempt: Attempt) -> Bool {
  attempt.origin == :follow_up and not attempt.is_finished() and @is_fresh_due()
}

// How many fresh phrases have been finished, which decides the next one's kind.
pub fn Progress.fresh_turn(self) -> Int { @phrases_played - @detours }

fn Progress.record(edit self, cue: Cue, reading: Reading) {
  match cue.note.clef {
    :treble => @treble.record(cue.note.place, reading)
    :bass => @bass.record(cue.note.place, reading)
  }
}

// A miss is recorded at once, so that leaving the phrase unfinished can't hide it.
pub fn Progress.miss(edit self, cue: Cue) {
  claim adds_reading(old self, self, cue, :missed)
  claim @waiting_slips == old @waiting_slips and @slip_counts == old @slip_counts
  claim @follow_ups == old @follow_ups and @fresh_turn() == old @fresh_turn()

  @record(cue, :missed)
}

// Takes in how a key was marked. A right one is quick if it came within `time_limit`.
pub fn Progress.hear(edit self, cue: Cue, verdict: Verdict, time_limit: Duration) {
  claim @follow_ups == old @follow_ups and @fresh_turn() == old @fresh_turn()
  claim if verdict is :wrong(slip, true) and slip.cause.trap is not none {
    @waiting_slips.first() is some(waiting) and waiting.focus == focus_on_slip(cue, slip)
  }

  // A slip replaces the one that was waiting for its trap. No other key touches the queue or the
  // counts.
  claim if verdict is :wrong(slip, true) and slip.cause.trap is some(trap) {
    @waiting_slips[0].phrases_left == 2
      and @waiting_slips[1..] == (old @waiting_slips).filter(it => it.focus.trap != trap)
      and every other: Trap {
        @slip_count(other) == old @slip_count(other) + if other == trap { 1 } else { 0 }
      }
  } else {
    @waiting_slips == old @waiting_slips and @slip_counts == old @slip_counts
  }

  // The right key that corrects a miss isn't a reading, or the miss would be forgiven too soon.
  spec is_first = cue.last_bar.size + cue.earlier.size == 0
  spec allowed = if is_first { time_limit + 2s } else { time_limit }
  claim match verdict {
    :wrong(_, _) => adds_reading(old self, self, cue, :missed)
    :right(outcome) if outcome.wrong_keys == 0 and not outcome.was_shown =>
      adds_reading(old self, self, cue, if outcome.time > allowed { :slow } else { :quick })
    else => identical(self, old self)
  }

  match verdict {
    :right(outcome) if not outcome.is_missed() =>
      @record(cue, reading_for(cue, outcome.time, time_limit))
    :wrong(misreading, is_slip) => {
      @miss(cue)
      if is_slip and focus_on_slip(cue, misreading) is some(focus) { @add_slip(focus) }
    }
    else => {}
  }
}

fn reading_for(cue: Cue, time: Duration, time_limit: Duration) -> Reading {
  extra = if cue.earlier.is_empty() and cue.last_bar.is_empty() { first_glance } else { 0s }
  if time <= time_limit + extra { :quick } else { :slow }
}

fn Progress.add_slip(edit self, focus: Focus) {
  trap = focus.trap else return
  @slip_counts.get_or_insert(trap, 0) += 1
  put_first(edit @waiting_slips, focus)
}

// Opens this clef's next notes because the reader asked, and returns whether it did.
pub fn Progress.open_more(edit self, clef: Clef) -> Bool {
  spec was = old @range(clef)
  spec is_held = any place: Place { was.is_edge(place) and was.recent(place).has(:missed) }
  claim result == (not is_held and was.stage < last_stage)
  claim @range(clef).stage == was.stage + if result { 1 } else { 0 }

  // No note closes, and only this clef's next ones open.
  claim every place: Place {
    @range(clef).has(place)
      == (was.has(place) or (result and opening_stage(clef, place) == was.stage + 1))
  }

  // No reading, slip or time changes, and nor does the run of follow-ups.
  claim every place: Place { @range(clef).recent(place) == was.recent(place) }
  claim identical(@range(clef.other()), old @range(clef.other()))
  claim identical(self, Progress { ..old self, treble: @treble, bass: @bass })

  match clef {
    :treble => @treble.open_more()
    :bass => @bass.open_more()
  }
}

// Takes in a finished phrase, and returns the clefs whose ranges widened.
pub fn Progress.finish(edit self, attempt: Attempt) -> List<Clef> {
  claim counts_the_run(old self, self, attempt)
  claim moves_the_queue(old @waiting_slips, @waiting_slips, attempt)
  claim loses_no_slip(old @waiting_slips, @waiting_slips, attempt)
  claim widens_if_earned(old self, self, attempt, result)

  @count_phrase(attempt)
  @keep_time(attempt.typical_time())
  count_towards_slip(edit @waiting_slips, attempt)
  @widen_ranges(attempt)
}

fn Progress.count_phrase(edit self, attempt: Attempt) {
  @phrases_played += 1
  match attempt.origin {
    :fresh => @follow_ups.clear()
    :follow_up => {
      @detours += 1
      @follow_ups.push(attempt.phrase.first.clef())
    }
    :requested => @detours += 1
  }
}

fn Progress.keep_time(edit self, time: Duration) {
  @times_ms.push(time.ms())
  if @times_ms.size > times_kept { _ = @times_ms.remove(0) }
}

fn Progress.widen_ranges(edit self, attempt: Attempt) -> List<Clef> {
  var widened = List<Clef>()
  if speaks_for(attempt, @treble) and @treble.widen() { widened.push(:treble) }
  if speaks_for(attempt, @bass) and @bass.widen() { widened.push(:bass) }
  widened
}

// Whether the phrase used this range, and missed none of its edges.
fn speaks_for(attempt: Attempt, range: Range) -> Bool {
  attempt.phrase.notes().any(note => note.clef == range.clef)
    and not attempt.missed_cues()
      .any(cue => cue.note.clef == range.clef and range.is_edge(cue.note.place))
}
