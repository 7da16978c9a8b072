// One go at playing a phrase, a note at a time.
import ./diagnosis { Misreading, Trap, diagnose }
import ./focus { Focus }
import ./notation { Cue, Phrase }

// Nobody reads this fast, so a wrong key that comes this soon after a right one was only brushed.
const brush_time = 250ms

// How one note went. `slip` is its first wrong key that fits a trap. Later ones are mostly hunting,
// so they aren't counted.
pub data Outcome {
  wrong_keys: Size = 0,
  slip: Misreading? = none,
  was_shown: Bool = false,
  time: Duration = 0s,
}

pub fn Outcome.is_missed(self) -> Bool { @wrong_keys != 0 or @was_shown }

pub fn Outcome.trap(self) -> Trap? { (try @slip).cause.trap }

pub type Verdict = ignored | right(Outcome) | wrong(Misreading, is_counted: Bool)

// Why a phrase was written. The page plans fresh phrases and follow-ups, and the reader asks for
// the rest.
pub type Origin = fresh | follow_up | requested

pub type Attempt {
  pub readonly phrase: Phrase,
  pub readonly focus: Focus,
  pub readonly origin: Origin,
  pub readonly played: List<Outcome> = [],
  pub readonly current: Outcome = Outcome {},
}
  claim @played.size <= @phrase.size()

pub fn Attempt.new(take phrase: Phrase, focus: Focus, origin: Origin = :requested) -> Attempt {
  Attempt { phrase, focus, origin }
}

pub fn Attempt.is_finished(self) -> Bool { @played.size >= @phrase.size() }

// The note to play now.
pub fn Attempt.cue(self) -> Cue? {
  if @is_finished() { none } else { @phrase.cue(@played.size) }
}

fn Attempt.is_brush(self, time: Duration, held: Duration) -> Bool {
  gap = if time < held { time } else { time - held }
  gap < brush_time and not @played.is_empty()
}

// Only the right key moves on to the next note. `time` is how long it is since the previous note
// was played, or the phrase began. `held` is how much of that went by before the previous note was
// marked, since a tap isn't marked until the finger lifts.
pub fn Attempt.press(edit self, key: Int, time: Duration, held: Duration = 0s) -> Verdict {
  claim (result is :right(_)) == (old @cue() is some(cue) and cue.key() == key)
  claim @played.size == old @played.size + if result is :right(_) { 1 } else { 0 }
  claim @phrase == old @phrase and @focus == old @focus and @origin == old @origin

  // A wrong key is let off just when it's within a quarter of a second of the previous note's being
  // marked. If that's still to come, the quarter of a second is from when it was played.
  spec gap = if time < held { time } else { time - held }
  claim if old @cue() is some(cue) and key != cue.key() {
    if gap < 250ms and old @played.size > 0 {
      result == :ignored
    } else {
      result is :wrong(misreading, _) and misreading == diagnose(cue, key)
    }
  }

  // An ignored key leaves no trace, and a right one can't wipe out what went before it.
  claim if result == :ignored { identical(self, old self) }
  claim if result is :right(outcome) {
    outcome == Outcome { ..old @current, time }
      and @played == old @played + [outcome]
      and not @current.is_missed()
      and @current.slip is none
  }

  // A wrong key is a miss, and it's the note's slip if it's the first to fit a trap.
  claim if result is :wrong(misreading, is_counted) {
    @played == old @played
      and @current.is_missed()
      and is_counted == (old @current.slip is none and misreading.cause.trap is not none)
      and @current.slip == if is_counted { some(misreading) } else { old @current.slip }
  }

  cue = @cue() else return :ignored
  if key == cue.key() {
    outcome = Outcome { ..@current, time }
    @played.push(outcome)
    @current = Outcome {}
    return :right(outcome)
  }

  if @is_brush(time, held) { return :ignored }

  misreading = diagnose(cue, key)
  is_counted = @current.slip is none and misreading.cause.trap is not none
  @current.wrong_keys += 1
  if is_counted { @current.slip = misreading }
  :wrong(misreading, is_counted: is_counted)
}

pub fn Attempt.show_answer(edit self) {
  claim @current.is_missed() and @current.slip == old @current.slip
  claim identical(self, Attempt { ..old self, current: @current })

  @current.was_shown = true
}

// Nobody is left hunting after a second wrong key.
pub fn Attempt.is_answer_showing(self) -> Bool { @current.was_shown or @current.wrong_keys >= 2 }

pub fn Attempt.clean_count(self) -> Int { @played.count(outcome => not outcome.is_missed()) }

// The notes so far that weren't right the first time.
pub fn Attempt.missed_cues(self) -> List<Cue> {
  claim every index, outcome in @played {
    if outcome.is_missed() { result.has(@phrase.cue(index)) }
  }

  claim every cue in result {
    any index, outcome in @played { outcome.is_missed() and cue == @phrase.cue(index) }
  }

  var missed = List<Cue>()
  for index, outcome in @played {
    if outcome.is_missed() { missed.push(@phrase.cue(index)) }
  }

  missed
}

// This is the median, so that a pause to answer the door doesn't spoil it.
pub fn Attempt.typical_time(self) -> Duration {
  times = @played.map(outcome => outcome.time).sorted()
  if times.is_empty() { return 0s }
  (times[(times.size - 1) / 2] + times[times.size / 2]) / 2
}
