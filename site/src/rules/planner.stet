// Decides what the next phrase is about.
import json { Json }
import random { Rng }
import ./attempt { Attempt, Outcome }
import ./composer { compose }
import ./diagnosis { Trap }
import ./focus { Focus }
import ./notation { Clef, Signature, in_key }
import ./pitch { Letter, Place, Sign, letter_at }
import ./progress { Progress, Trouble }
import ./range { Range, Stage }

// The clefs that the reader has chosen to practice.
pub table Clefs | label: Str | only: Clef? {
  both          | "Both"     | none
  treble        | "Treble"   | :treble
  bass          | "Bass"     | :bass
}

pub Clefs is Json

pub fn Clefs.allow(self, clef: Clef) -> Bool {
  claim result == ((self, clef) is (:both, _) | (:treble, :treble) | (:bass, :bass))

  (@only else clef) == clef
}

// With no trouble to work on, these come round in turn, to find any that there is. There's an odd
// number of them, so that each comes up in both clefs.
const routine: List<Trap?> = [none, :accidental, :clef, none, :signature]

pub fn next_attempt(progress: Progress, clefs: Clefs, edit rng: Rng) -> Attempt {
  claim is_fair(result, progress, clefs)
  claim result.focus.is_set_in(result.phrase)

  // It's for the most pressing trouble that's within reach.
  spec pressing =
    progress.troubles.first_where(trouble => is_in_reach(trouble.focus, progress, clefs))
  claim if pressing is some(trouble) { result.focus == trouble.focus }

  if next_trouble(progress, clefs) is some(trouble) {
    return attempt_on(trouble.focus, progress, clefs, edit rng)
  }

  range = progress.range(clef_in_turn(progress, clefs))
  trap = if range.stage == 0 { none } else { routine[progress.phrases_played % routine.size] }
  attempt_on(choose_focus(trap, range, edit rng), progress, clefs, edit rng)
}

// A phrase for a trap that the reader has asked for.
pub fn requested_attempt(trap: Trap, progress: Progress, clefs: Clefs, edit rng: Rng) -> Attempt {
  claim is_fair(result, progress, clefs)
  claim result.focus.trap == trap and result.focus.is_set_in(result.phrase)

  // A carried sign that's waiting is set again, since no other phrase would count towards it.
  claim if progress.trouble_with(trap)?.focus is some(waiting) and waiting.carry is not none {
    if is_in_reach(waiting, progress, clefs) { result.focus == waiting }
  }

  if progress.trouble_with(trap)?.focus is some(waiting)
      and waiting.carry is not none
      and can_set(waiting, progress, clefs) {
    return attempt_on(waiting, progress, clefs, edit rng)
  }

  range = progress.range(clef_in_turn(progress, clefs))
  attempt_on(choose_focus(trap, range, edit rng), progress, clefs, edit rng)
}

// Whether the attempt starts with a clean slate, and asks only for open notes in the chosen clefs.
spec fn is_fair(attempt: Attempt, progress: Progress, clefs: Clefs) -> Bool {
  attempt.played.is_empty()
    and attempt.current == Outcome {}
    and every index in 0..attempt.phrase.size() {
      cue = attempt.phrase.cue(index)
      clefs.allow(cue.clef) and progress.range(cue.clef).has(cue.note.place)
    }
}

// Whether its clef has been chosen, and its note is open, as is any that a sign was carried from.
spec fn is_in_reach(focus: Focus, progress: Progress, clefs: Clefs) -> Bool {
  range = progress.range(focus.clef)
  clefs.allow(focus.clef)
    and range.has(focus.place)
    and if focus.carry is some(:from_octave(source)) { range.has(source) } else { true }
}

pub fn next_trouble(progress: Progress, clefs: Clefs) -> Trouble? {
  progress.troubles.first_where(trouble => can_set(trouble.focus, progress, clefs))
}

fn can_set(focus: Focus, progress: Progress, clefs: Clefs) -> Bool {
  range = progress.range(focus.clef)
  clefs.allow(focus.clef) and range.has(focus.place) and range.has(focus.marked_place())
}

fn clef_in_turn(progress: Progress, clefs: Clefs) -> Clef {
  clefs.only else Clef.all[progress.phrases_played % 2]
}

fn attempt_on(focus: Focus, progress: Progress, clefs: Clefs, edit rng: Rng) -> Attempt {
  second_clef = if focus.trap == :clef and clefs == :both { focus.clef.other() } else { focus.clef }
  Attempt(compose(focus, progress.range(focus.clef), progress.range(second_clef), edit rng), focus)
}

// Picks a note that can carry the trap, and if possible one that the range is waiting on.
fn choose_focus(trap: Trap?, range: Range, edit rng: Rng) -> Focus {
  claim result.trap == trap and result.clef == range.clef and range.has(result.place)

  var signs = if trap is some(:clef | :line) { 0 } else { most_signs(range.stage) }

  // A small range may have no note that a small key signature touches.
  while possible_focuses(trap, range, signs).is_empty() { signs += 1 }

  possible = possible_focuses(trap, range, signs)
  edges = range.unsettled_edges()
  rng.choice(possible.filter(focus => edges.has(focus.place)))
    else possible[rng.below(possible.size)]
}

// How many sharps or flats a key signature may have.
table most_signs(stage: Stage) -> Int {
  0     => 0
  1..=3 => 1
  4..=5 => 2
  6..=7 => 3
  else  => 4
}

fn possible_focuses(trap: Trap?, range: Range, signs: Int) -> List<Focus> {
  claim every focus in result {
    focus.trap == trap and focus.clef == range.clef and range.has(focus.place)
  }

  var focuses = List<Focus>()
  for place in range.places() {
    for signature in -signs..=signs {
      usual = in_key(place, signature).sign
      if trap == :signature and usual == :natural { continue }
      sign = if usual == :natural {
        likely_accidental(letter_at(place), signature)
      } else {
        :natural
      }

      focuses.push(Focus { trap, clef: range.clef, place, signature, sign })
    }
  }

  focuses
}

// The accidental that real music in this key would most likely put on a letter. In the furthest
// keys that gives E♯, B♯, C♭ and F♭, which are white keys.
table likely_accidental(letter: Letter, signature: Signature) -> Sign {
  :f | -3..=4 => :sharp
  :c | -2..=4 => :sharp
  :g | -1..=4 => :sharp
  :d | 0..=4  => :sharp
  :a | 1..=4  => :sharp
  :e | 2..=4  => :sharp
  :b | 3..=4  => :sharp
  _  | _      => :flat
}
