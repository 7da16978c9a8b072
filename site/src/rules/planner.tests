import json
import random
import ./diagnosis { in_other_clef }
import ./notation { Cue }
import ./pitch { Pitch }
import ./pupil { play_key, play_trying, progress_at, saved_at }
import ./range { last_stage }
import ./shorthand { key_of, phrase_of }

// Imaginary pupils, each of whom has one habit.
type Pupil = flawless | treble_minded | blind_to_signatures | forgetful | lost_at_treble_c

fn first_guess(pupil: Pupil, cue: Cue) -> Int {
  place = cue.note.place
  match pupil {
    :treble_minded if cue.note.clef == :bass => in_other_clef(cue).key()
    :blind_to_signatures if not cue.is_under_accidental() => Pitch { place }.key()
    :forgetful if cue.note.accidental is none => in_key(place, cue.signature).key()
    :lost_at_treble_c if place == 7 => cue.pitch_at(place - 2).key()
    else => cue.key()
  }
}

// After a natural, ignoring the key signature gives the same key as carrying that natural too far.
fn follows_natural(cue: Cue) -> Bool {
  place = cue.note.place
  cue.last_bar.any(note => note.accidental == :natural and note.place == place)
    or cue.earlier.any(note => note.accidental == :natural and (note.place - place) % 7 == 0)
}

fn study(pupil: Pupil, phrases: Int, seed: Int, clefs: Clefs = :both) -> Progress {
  var progress = Progress(), rng = random.new(seed)
  for _ in 0..phrases {
    var attempt = next_attempt(progress, clefs, edit rng)
    for note in attempt.phrase.notes() {
      expect clefs.allow(note.clef) and progress.range(note.clef).has(note.place)
    }

    play_trying(edit progress, edit attempt, cue => :key(first_guess(pupil, cue)))
    for index, outcome in attempt.played {
      if pupil == :blind_to_signatures and outcome.is_missed() {
        is_after_natural = follows_natural(attempt.phrase.cue(index))
        expect outcome.trap() == if is_after_natural { :accidental } else { :signature }
      }
    }
  }

  progress
}

fn traps_found(progress: Progress) -> List<Trap> {
  Trap.all.filter(trap => progress.slip_count(trap) > 0)
}

test "a flawless pupil opens every note" {
  progress = study(:flawless, 50, each(0..5), clefs: each(:both, :grand))
  expect Clef.all.all(clef => progress.range(clef).stage == last_stage)
  expect traps_found(progress).is_empty()
}

test "the drill finds each pupil's habit, and blames no other" {
  seed = each(0..5)
  expect traps_found(study(:treble_minded, 20, seed)) == [:clef]
  expect traps_found(study(:blind_to_signatures, 20, seed)) is [:signature]
    | [:signature, :accidental]
  expect traps_found(study(:forgetful, 20, seed)) == [:accidental]
  expect traps_found(study(:lost_at_treble_c, 20, seed)) == [:line]
}

test "a pupil who always misses one edge note never gets more notes in that clef" {
  expect study(:lost_at_treble_c, 40, each(0..3)).range(:treble).stage == 0
}

test "with one clef chosen, even a clef trap stays in it" {
  expect traps_found(study(:treble_minded, 10, 1, clefs: :bass)) == [:clef]
  expect study(:flawless, 20, 1, clefs: :treble).range(:bass).stage == 0
}

test "the next phrase asks again for the very key whose sign was forgotten" {
  (written, signature, right, wrong) = each(
    ("C5 C5", 2, "C#5", "C5"),
    ("C#5 C5", -1, "C#5", "C5"),
    ("Cn5 C5", 2, "C5", "C#5"),
    ("Gb4 G4", -2, "Gb4", "G4"),
  )
  var progress = Progress(), rng = random.new(1)
  phrase = phrase_of(written, signature: signature)
  var attempt = Attempt(phrase, Focus { clef: :treble, place: 0 })
  for index, name in [right, wrong] {
    progress.hear(phrase.cue(index), play_key(edit attempt, key_of(name), 1s), 3s)
  }

  next = next_attempt(progress, :both, edit rng).phrase
  expect next.signature == signature
  expect next.cues().any(cue => cue.note.accidental is none and cue.key() == key_of(right))
}

test "any trap can be asked for, however far the pupil has got" {
  var rng = random.new(1)
  progress = study(:flawless, each(0, 5, 12, 50), 1)
  for trap in Trap.all {
    for clefs in Clefs.all {
      attempt = requested_attempt(trap, progress, clefs, edit rng)
      expect attempt.focus.trap == trap and attempt.focus.is_set_in(attempt.phrase)
    }
  }
}

// The claims say nothing of a call that panics or never ends, so this tries every pair of ranges.
test "a phrase can be written for every trap, at any two stages" {
  set_time_limit(120s)
  var rng = random.new(1)
  for treble in 0..=last_stage {
    for bass in 0..=last_stage {
      progress = json.decode<Progress>(saved_at(treble, bass))
      for trap in Trap.all {
        for clefs in Clefs.all {
          phrase = requested_attempt(trap, progress, clefs, edit rng).phrase
          expect phrase.is_grand() == (clefs == :grand)
          if clefs != :grand {
            expect (phrase.first.clef() != phrase.second.clef())
              == (trap == :clef and clefs == :both)
          }

          for bar in [phrase.first, phrase.second] {
            expect bar.notes.sum(note => Int(note.beats)) == 4
          }
        }
      }
    }
  }
}

test "a pupil who plays wild keys and keeps changing the choice always gets a fair phrase" (
  stage: Stage,
  seed: Int,
) {
  set_time_limit(120s)
  var progress = progress_at(stage), rng = random.new(seed), run = 0
  for _ in 0..12 {
    clefs = if rng.chance(0.6) { Clefs.grand } else { Clefs.all[rng.below(3)] }
    is_planned = rng.chance(0.75)
    var attempt = if is_planned {
      next_attempt(progress, clefs, edit rng)
    } else {
      requested_attempt(Trap.all[rng.below(4)], progress, clefs, edit rng)
    }

    if attempt.origin == :fresh { run = 0 }
    if attempt.origin == :follow_up { run += 1 }
    expect run <= 3 and attempt.phrase.is_grand() == (clefs == :grand)
    expect attempt.phrase.notes().all(note => progress.range(note.clef).has(note.place))
    errors = [0, 0, 0, 0, 1, -1, 2, 21, -21]
    play_trying(edit progress, edit attempt, cue => :key(cue.key() + errors[rng.below(9)]))
  }
}
