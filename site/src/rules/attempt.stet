// One go at playing a phrase, a note at a time.
import ./diagnosis { Misreading, Trap, diagnose }
import ./focus { Focus }
import ./notation { Cue, Phrase }

// Nobody reads this fast, so a wrong key that comes this soon after a right one was only brushed.
const brush_time = 250ms

// A key that's been played, with its times counted from when the phrase began. Most keys are marked
// as they're played, but a tap is played as the finger lands and isn't marked until it has lifted.
pub data Keystroke { key: Int, played_at: Duration, marked_at: Duration }

// How one note went. `slip` is its first wrong key that fits a trap. Later ones are mostly hunting,
// so they aren't counted.
pub data Outcome {
  wrong_keys: Size = 0,
  slip: Misreading? = none,
  was_shown: Bool = false,
  time: Duration = 0s,
}

pub fn Outcome.is_missed(self) -> Bool { @wrong_keys != 0 or @was_shown }

pub fn Outcome.trap(self) -> Trap? { (try @slip).cause.trap }

pub type Verdict = ignored | right(Outcome) | wrong(Misreading, is_slip: Bool)

// Why a phrase was written. The page plans fresh phrases and follow-ups, and the reader asks for
// the rest.
pub type Origin = fresh | follow_up | requested

// `previous` is the keystroke that got the previous note right.
pub type Attempt {
  pub readonly phrase: Phrase,
  pub readonly focus: Focus,
  pub readonly origin: Origin,
  pub readonly played: List<Outcome> = [],
  pub readonly current: Outcome = Outcome {},
  previous: Keystroke? = none,
}
  claim @played.size <= @phrase.size()
  claim (@previous is none) == @played.is_empty()

pub fn Attempt.new(take phrase: Phrase, focus: Focus, origin: Origin = :requested) -> Attempt {
  Attempt { phrase, focus, origin }
}

pub fn Attempt.is_finished(self) -> Bool { @played.size >= @phrase.size() }

// The note to play now.
pub fn Attempt.cue(self) -> Cue? {
  if @is_finished() { none } else { @phrase.cue(@played.size) }
}

// When the previous note was played, or else when the phrase began.
pub fn Attempt.note_began(self) -> Duration { @previous?.played_at else 0s }

fn Attempt.is_brush(self, wrong: Keystroke) -> Bool {
  right = @previous else return false

  // A finger can catch a second key as it lands or as it lifts. Between the two it's only resting,
  // so a key that's played in the middle of a long tap was meant.
  last_moved = if wrong.played_at < right.marked_at { right.played_at } else { right.marked_at }
  wrong.played_at - last_moved < brush_time
}

// Judges a key. Only the right one moves on to the next note.
pub fn Attempt.mark(edit self, stroke: Keystroke) -> Verdict {
  claim (result is :right(_)) == (old @cue() is some(cue) and cue.key() == stroke.key)
  claim @played.size == old @played.size + if result is :right(_) { 1 } else { 0 }
  claim @previous == if result is :right(_) { some(stroke) } else { old @previous }
  claim @phrase == old @phrase and @focus == old @focus and @origin == old @origin

  // A wrong key is let off just when it's within a quarter of a second of the previous note's being
  // marked. If that's still to come, the quarter of a second is from when it was played.
  spec is_too_soon = old @previous is some(right)
    and if stroke.played_at >= right.marked_at {
      stroke.played_at - right.marked_at < 250ms
    } else {
      stroke.played_at - right.played_at < 250ms
    }

  claim if old @cue() is some(cue) and stroke.key != cue.key() {
    if is_too_soon {
      result == :ignored
    } else {
      result is :wrong(misreading, _) and misreading == diagnose(cue, stroke.key)
    }
  }

  // An ignored key leaves no trace, and a right one can't wipe out what went before it.
  claim if result == :ignored { identical(self, old self) }
  spec began = (old @previous)?.played_at else 0s
  claim if result is :right(outcome) {
    outcome == Outcome { ..old @current, time: stroke.played_at - began }
      and @played == old @played + [outcome]
      and not @current.is_missed()
      and @current.slip is none
  }

  // A wrong key is a miss, and it's the note's slip if it's the first to fit a trap.
  claim if result is :wrong(misreading, is_slip) {
    @played == old @played
      and @current.is_missed()
      and is_slip == (old @current.slip is none and misreading.cause.trap is not none)
      and @current.slip == if is_slip { some(misreading) } else { old @current.slip }
  }

  cue = @cue() else return :ignored
  if stroke.key == cue.key() {
    outcome = Outcome { ..@current, time: stroke.played_at - @note_began() }
    @played.push(outcome)
    @previous = stroke
    @current = Outcome {}
    return :right(outcome)
  }

  if @is_brush(stroke) { return :ignored }

  misreading = diagnose(cue, stroke.key)
  is_slip = @current.slip is none and misreading.cause.trap is not none
  @current.wrong_keys += 1
  if is_slip { @current.slip = misreading }
  :wrong(misreading, is_slip: is_slip)
}

pub fn Attempt.show_answer(edit self) {
  claim @current.is_missed() and @current.slip == old @current.slip
  claim identical(self, Attempt { ..old self, current: @current })

  @current.was_shown = true
}

// Nobody is left hunting after a second wrong key.
pub fn Attempt.is_answer_showing(self) -> Bool { @current.was_shown or @current.wrong_keys >= 2 }

pub fn Attempt.clean_count(self) -> Int { @played.count(outcome => not outcome.is_missed()) }

// The notes so far that weren't right the first time.
pub fn Attempt.missed_cues(self) -> List<Cue> {
  claim every index, outcome in @played {
    if outcome.is_missed() { result.has(@phrase.cue(index)) }
  }

  claim every cue in result {
    any index, outcome in @played { outcome.is_missed() and cue == @phrase.cue(index) }
  }

  var missed = List<Cue>()
  for index, outcome in @played {
    if outcome.is_missed() { missed.push(@phrase.cue(index)) }
  }

  missed
}

// This is the median, so that a pause to answer the door doesn't spoil it.
pub fn Attempt.typical_time(self) -> Duration {
  times = @played.map(outcome => outcome.time).sorted()
  if times.is_empty() { return 0s }
  (times[(times.size - 1) / 2] + times[times.size / 2]) / 2
}
