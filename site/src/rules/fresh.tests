// Fresh phrases, which keep follow-ups from crowding out everything else.
import json
import random
import ./attempt { Attempt }
import ./diagnosis { Trap, diagnose }
import ./notation { Clef }
import ./planner { Clefs, next_attempt, requested_attempt }
import ./progress { Progress }
import ./pupil { miss_at, play_cleanly, progress_at, slip_at_end }
import ./shorthand { key_of, phrase_of }

// Miscounts the first note, and no other.
fn play_with_miscount(edit progress: Progress, take attempt: Attempt) {
  first = attempt.phrase.cue(0)
  wrong = [2, -2]
      .map(steps => first.pitch_at(first.note.place + steps).key())
      .first_where(key => diagnose(first, key).cause == :miscounted)
    else panic("no neighbor is a miscount")
  miss_at(edit progress, attempt, 0, :key(wrong))
}

// The planned phrases that someone gets, who miscounts in each.
fn miscount_through(
  edit progress: Progress,
  phrases: Int,
  clefs: Clefs,
  seed: Int,
) -> List<Attempt> {
  var rng = random.new(seed), planned = List<Attempt>()
  for _ in 0..phrases {
    attempt = next_attempt(progress, clefs, edit rng)
    planned.push(attempt)
    play_with_miscount(edit progress, attempt)
  }

  planned
}

test "someone who always miscounts gets a fresh phrase in every four, and each kind in turn" {
  var progress = progress_at(9)
  clefs = each(Clefs.all)
  planned = miscount_through(edit progress, 40, clefs, each(1, 2))
  for index, attempt in planned {
    expect attempt.origin == if index % 4 == 0 { :fresh } else { :follow_up }
    expect (attempt.focus.trap == :line) == (index % 4 != 0)
  }

  kinds: List<Trap?> = [none, :accidental, :clef, none, :signature]
  expect planned.filter(it => it.origin == :fresh).map(it => it.focus.trap) == kinds + kinds
  if clefs == :both {
    for index, attempt in planned {
      expect attempt.phrase.first.clef() == Clef.all[index / 4 % 2]
    }
  }
}

test "a fresh phrase is the very one that would be planned if no trap were waiting" (seed: Int) {
  var progress = progress_at(9)
  _ = miscount_through(edit progress, 4, :both, seed)
  queue = json.encode(progress.waiting_slips)
  without_slips = json.decode<Progress>(json.encode(progress).replace(queue, "[]"))
  expect without_slips.waiting_slips.is_empty() and not progress.waiting_slips.is_empty()
  for clefs in Clefs.all {
    var one = random.new(seed), other = random.new(seed)
    expect next_attempt(progress, clefs, edit one) == next_attempt(without_slips, clefs, edit other)
  }
}

test "Practice phrases neither add to a run nor end it, and don't move the kinds on" {
  var progress = progress_at(9), rng = random.new(1)
  slip_at_end(edit progress, phrase_of("G4"), key_of("A4"))
  for _ in 0..3 {
    play_cleanly(edit progress, requested_attempt(:signature, progress, :both, edit rng))
    attempt = next_attempt(progress, :both, edit rng)
    expect attempt.origin == :follow_up
    play_with_miscount(edit progress, attempt)
  }

  play_cleanly(edit progress, requested_attempt(:signature, progress, :both, edit rng))
  fresh = next_attempt(progress, :both, edit rng)
  expect (fresh.origin, fresh.focus.trap, fresh.phrase.first.clef()) == (:fresh, none, :bass)
}

test "the run carries on through a change of clefs" {
  var progress = progress_at(9), rng = random.new(1)
  _ = miscount_through(edit progress, 2, :treble, 1)
  _ = miscount_through(edit progress, 1, :both, 1)
  _ = miscount_through(edit progress, 1, :treble, 1)
  expect Clefs.all.all(clefs => next_attempt(progress, clefs, edit rng).origin == :fresh)
}

test "opening more notes changes nothing else that's saved, so a fresh phrase comes when it's due" {
  var progress = progress_at(8), rng = random.new(1)
  phrases = each(3, 4)
  _ = miscount_through(edit progress, phrases, :treble, 1)
  before = json.encode(progress)
  expect progress.open_more(:bass)
  expect json.encode(progress) == before.replace(`"bass","stage":8`, `"bass","stage":9`)
  expect (next_attempt(progress, :both, edit rng).origin == :fresh) == (phrases == 4)
}
