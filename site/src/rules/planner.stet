// Decides what the next phrase is about.
import json { Json }
import random { Rng }
import ./attempt { Attempt, Origin, Outcome }
import ./carry { Carry }
import ./composer { Layout, compose, is_twin }
import ./diagnosis { Trap }
import ./focus { Focus }
import ./notation { Clef, Signature, in_key }
import ./pitch { Letter, Place, Sign, letter_at }
import ./progress { Progress }
import ./range { Range, Stage }
import ./waiting { WaitingSlip }

// The clefs that the reader has chosen to practice.
pub table Clefs | label: Str    | only: Clef? {
  both          | "Both"        | none
  treble        | "Treble"      | :treble
  bass          | "Bass"        | :bass
  grand         | "Grand staff" | none
}

pub Clefs is Json

pub fn Clefs.allow(self, clef: Clef) -> Bool {
  claim result == ((self, clef) is (:both | :grand, _) | (:treble, :treble) | (:bass, :bass))

  (@only else clef) == clef
}

// Fresh phrases take these in turn, to find any trap that catches the reader. There's an odd number
// of them, so that each comes up in both clefs.
const routine: List<Trap?> = [none, :accidental, :clef, none, :signature]

// How often a new accidental phrase on the grand staff is about carrying the sign to the other
// staff.
const crossing_chance = 0.375

pub fn next_attempt(progress: Progress, clefs: Clefs, edit rng: Rng) -> Attempt {
  claim is_fair(result, progress, clefs) and suits_staves(result, progress, clefs)
  claim result.focus.is_set_in(result.phrase)

  // It's for the most pressing slip that's within reach, unless three follow-ups came in a row.
  spec pressing =
    progress.waiting_slips.first_where(waiting => is_in_reach(waiting.focus, progress, clefs))
  claim if pressing is some(waiting) and progress.follow_ups.size < 3 {
    result.origin == :follow_up and result.focus == waiting.focus
  } else {
    result.origin == :fresh
  }

  // The page promises a follow-up just when one is coming.
  claim slip_to_follow_up(progress, clefs)?.focus
    == if result.origin == :follow_up { some(result.focus) } else { none }

  // Fresh phrases take their kinds in turn, and the one that ends a run changes clef.
  claim if result.origin == :fresh and progress.range(result.focus.clef).stage > 0 {
    result.focus.trap == routine[progress.fresh_turn().floor_mod(5)]
  }

  claim if clefs == :both and progress.follow_ups.size >= 3 {
    result.phrase.first.clef() != progress.follow_ups.last()
  }

  if slip_to_follow_up(progress, clefs) is some(waiting) {
    return attempt_on(waiting.focus, :follow_up, progress, clefs, edit rng)
  }

  range = progress.range(fresh_clef(progress, clefs))
  trap = if range.stage == 0 {
    none
  } else {
    routine[progress.fresh_turn().floor_mod(routine.size)]
  }

  across = staff_to_cross(trap, range.clef, progress, clefs, edit rng)
  attempt_on(choose_focus(trap, range, across, edit rng), :fresh, progress, clefs, edit rng)
}

// A phrase for a trap that the reader has asked for.
pub fn requested_attempt(trap: Trap, progress: Progress, clefs: Clefs, edit rng: Rng) -> Attempt {
  claim is_fair(result, progress, clefs) and suits_staves(result, progress, clefs)
  claim result.focus.trap == trap and result.focus.is_set_in(result.phrase)
  claim result.origin == :requested

  // A slip that's waiting is set again, since only a phrase that sets it counts towards it.
  claim if progress.waiting_slip(trap) is some(waiting) {
    if is_in_reach(waiting.focus, progress, clefs) { result.focus == waiting.focus }
  }

  if progress.waiting_slip(trap) is some(waiting) and can_set(waiting.focus, progress, clefs) {
    return attempt_on(waiting.focus, :requested, progress, clefs, edit rng)
  }

  range = progress.range(clef_in_turn(progress, clefs))
  across = staff_to_cross(trap, range.clef, progress, clefs, edit rng)
  attempt_on(choose_focus(trap, range, across, edit rng), :requested, progress, clefs, edit rng)
}

// Whether the attempt starts with a clean slate, and asks only for open notes in the chosen clefs.
spec fn is_fair(attempt: Attempt, progress: Progress, clefs: Clefs) -> Bool {
  attempt.played.is_empty()
    and attempt.current == Outcome {}
    and every index in 0..attempt.phrase.size() {
      cue = attempt.phrase.cue(index)
      clefs.allow(cue.note.clef) and progress.range(cue.note.clef).has(cue.note.place)
    }
}

// A grand staff's phrase has two notes on each staff and crosses inside a bar, and no other does.
spec fn suits_staves(attempt: Attempt, progress: Progress, clefs: Clefs) -> Bool {
  (phrase, focus) = (attempt.phrase, attempt.focus)
  phrase.is_grand() == (clefs == :grand)
    and if clefs == :grand {
      (every clef: Clef {
        phrase.first.notes.count(note => note.clef == clef)
            + phrase.second.notes.count(note => note.clef == clef)
          >= 2
      })
        and (any bar in [phrase.first, phrase.second] {
          any one in bar.notes {
            any another in bar.notes { one.clef != another.clef }
          }
        })
        and if focus.trap == :clef {
          any note in phrase.second.notes {
            is_twin(note, focus, progress.range(focus.clef.other()))
          }
        }
    }
}

// Whether its clef has been chosen, and its note is open, as is any that a sign was carried from.
// A sign from the other staff needs the grand staff.
spec fn is_in_reach(focus: Focus, progress: Progress, clefs: Clefs) -> Bool {
  range = progress.range(focus.clef)
  clefs.allow(focus.clef) and range.has(focus.place) and match focus.carry {
    some(:from_octave(source)) => range.has(source)
    some(:from_staff(source)) => clefs == :grand and progress.range(focus.clef.other()).has(source)
    else => true
  }
}

// The waiting slip that the next planned phrase will follow up, if it isn't to be a fresh one.
pub fn slip_to_follow_up(progress: Progress, clefs: Clefs) -> WaitingSlip? {
  if progress.is_fresh_due() { return none }
  progress.waiting_slips.first_where(waiting => can_set(waiting.focus, progress, clefs))
}

// The choice that a slip is waiting for, if this one can't set it.
pub fn choice_awaited(focus: Focus, clefs: Clefs) -> Clefs? {
  if focus.is_from_other_staff() and clefs != :grand { return :grand }
  if clefs.allow(focus.clef) { return none }
  if focus.clef == :treble { :treble } else { :bass }
}

fn can_set(focus: Focus, progress: Progress, clefs: Clefs) -> Bool {
  choice_awaited(focus, clefs) is none
    and progress.range(focus.clef).has(focus.place)
    and progress.range(focus.source_clef()).has(focus.source_place())
}

fn clef_in_turn(progress: Progress, clefs: Clefs) -> Clef {
  clefs.only else Clef.all[progress.phrases_played % 2]
}

// A run of follow-ups can keep to one clef, so the fresh phrase that ends it takes the other.
fn fresh_clef(progress: Progress, clefs: Clefs) -> Clef {
  if progress.is_fresh_due() and progress.follow_ups.last() is some(last) {
    return clefs.only else last.other()
  }

  clef_in_turn(progress, clefs)
}

fn attempt_on(
  focus: Focus,
  origin: Origin,
  progress: Progress,
  clefs: Clefs,
  edit rng: Rng,
) -> Attempt {
  require clefs.allow(focus.clef)
  claim result.focus == focus and result.origin == origin and focus.is_set_in(result.phrase)
  claim is_fair(result, progress, clefs)
  claim suits_staves(result, progress, clefs)
  claim clefs == :grand or result.phrase.first.clef() == focus.clef

  (own, other) = (progress.range(focus.clef), progress.range(focus.clef.other()))
  phrase = compose(focus, layout_for(clefs, focus.trap), own, other, edit rng)
  Attempt(phrase, focus, origin: origin)
}

table layout_for(clefs: Clefs, trap: Trap?) -> Layout {
  :grand | _           => :grand_staff
  :both  | some(:clef) => :clef_change
  _      | _           => :one_clef
}

// The other staff's range, if the phrase is to have a sign there that could be carried to this
// clef.
fn staff_to_cross(
  trap: Trap?,
  clef: Clef,
  progress: Progress,
  clefs: Clefs,
  edit rng: Rng,
) -> Range? {
  is_crossing = clefs == :grand and trap == :accidental and rng.chance(crossing_chance)
  if is_crossing { progress.range(clef.other()) } else { none }
}

// Picks a note that can carry the trap, and if possible one that the range is waiting on.
fn choose_focus(trap: Trap?, range: Range, across: Range?, edit rng: Rng) -> Focus {
  claim result.trap == trap and result.clef == range.clef and range.has(result.place)

  var signs = if trap is some(:clef | :line) { 0 } else { most_signs(range.stage) }

  // A small range may have no note that a small key signature touches.
  while possible_focuses(trap, range, across, signs).is_empty() { signs += 1 }

  possible = possible_focuses(trap, range, across, signs)
  edges = range.unsettled_edges()
  rng.choice(possible.filter(focus => edges.has(focus.place)))
    else possible[rng.below(possible.size)]
}

// How many sharps or flats a key signature may have.
table most_signs(stage: Stage) -> Int {
  0     => 0
  1..=3 => 1
  4..=5 => 2
  6..=7 => 3
  else  => 4
}

fn possible_focuses(trap: Trap?, range: Range, across: Range?, signs: Int) -> List<Focus> {
  claim every focus in result {
    focus.trap == trap and focus.clef == range.clef and range.has(focus.place)
  }

  var focuses = List<Focus>()
  for place in range.places() {
    carries = carries_to(place, across)
    for signature in -signs..=signs {
      usual = in_key(place, signature).sign
      if trap == :signature and usual == :natural { continue }
      sign = if usual == :natural {
        likely_accidental(letter_at(place), signature)
      } else {
        :natural
      }

      for carry in carries {
        focuses.push(Focus { trap, clef: range.clef, place, signature, sign, carry })
      }
    }
  }

  focuses
}

// Each way for a sign to be carried to this place from the other staff, or else just no carry.
fn carries_to(place: Place, across: Range?) -> List<Carry?> {
  other = across else return [none]
  other.places()
    .filter(source => (source - place) % 7 == 0)
    .map(source => some(Carry.from_staff(source)))
}

// The accidental that real music in this key would most likely put on a letter. In the furthest
// keys that gives E♯, B♯, C♭ and F♭, which are white keys.
table likely_accidental(letter: Letter, signature: Signature) -> Sign {
  :f | -3..=4 => :sharp
  :c | -2..=4 => :sharp
  :g | -1..=4 => :sharp
  :d | 0..=4  => :sharp
  :a | 1..=4  => :sharp
  :e | 2..=4  => :sharp
  :b | 3..=4  => :sharp
  _  | _      => :flat
}
