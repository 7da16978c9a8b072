// The order that slips wait in, and which phrases count towards them.
import random
import ./diagnosis { Trap, diagnose }
import ./notation { Cue, Phrase, Signature }
import ./planner { Clefs, next_attempt, requested_attempt }
import ./progress { Progress }
import ./pupil { play, play_cleanly, play_trying, progress_at, slip_at_end }
import ./range { Stage }
import ./shorthand { key_of, phrase_of, place_of }

fn queue_of(progress: Progress) -> List<(Trap?, Int)> {
  progress.waiting_slips.map(it => (it.focus.trap, it.phrases_left))
}

test "waiting slips take turns, and each goes after two clean phrases" {
  var progress = Progress()
  play(edit progress, "G4 C5", "B2 G4 D5 C5")
  expect queue_of(progress) == [(:line, 2), (:clef, 2)]
  expected: List<List<(Trap?, Int)>> = [
    [(:clef, 2), (:line, 1)],
    [(:line, 1), (:clef, 1)],
    [(:clef, 1)],
    [],
  ]
  for queue in expected {
    focus = progress.waiting_slips[0].focus
    play(edit progress, "G4 C5", "G4 C5", focus: focus)
    expect queue_of(progress) == queue
  }

  expect Trap.all.map(trap => progress.slip_count(trap)) == [1, 1, 0, 0]
}

test "a phrase doesn't count towards a slip if its note is missed, or the same trap catches another" {
  var progress = Progress()
  play(edit progress, "G4 C5", "A4 G4 C5")
  focus = progress.waiting_slips[0].focus
  expect (focus.place, focus.mistaken_for) == (place_of("G4"), place_of("A4"))
  play(edit progress, "G4 C5", each("G5 G4 C5", "G4 D5 C5"), focus: focus)
  expect queue_of(progress) == [(:line, 2)]
}

// The keys within two octaves that would be this trap's slip.
fn keys_into(trap: Trap, cue: Cue) -> List<Int> {
  List
    .filled_by(49, at => cue.key() - 24 + at)
    .filter(key => key != cue.key() and diagnose(cue, key).cause.trap == trap)
}

fn gives_chance(phrase: Phrase, trap: Trap, missed: Cue) -> Bool {
  phrase.cues().any(cue => {
    cue.note.is_on(missed.note.clef, missed.note.place)
      and (trap is :clef | :line or cue.key() == missed.key())
      and not keys_into(trap, cue).is_empty()
  })
}

test "whatever is chosen or pressed, a phrase counts only if the slip could be made again in it" (
  trap: Trap,
  stage: Stage,
  seed: Int,
) {
  set_time_limit(120s)
  var progress = progress_at(stage), rng = random.new(seed)
  first = requested_attempt(trap, progress, Clefs.all[rng.below(4)], edit rng)
  missed = rng.choice(first.phrase.cues().filter(cue => not keys_into(trap, cue).is_empty()))
    else panic("the phrase sets its trap")
  wrong = rng.choice(keys_into(trap, missed)) else panic("the note has such a key")
  progress.hear(missed, :wrong(diagnose(missed, wrong), is_slip: true), 3s)

  for _ in 0..8 {
    left = progress.waiting_slip(trap)?.phrases_left else return
    clefs = Clefs.all[rng.below(4)]
    is_requested = rng.chance(0.5)
    attempt = if is_requested {
      requested_attempt(trap, progress, clefs, edit rng)
    } else {
      next_attempt(progress, clefs, edit rng)
    }

    play_cleanly(edit progress, attempt)
    has_counted = progress.waiting_slip(trap)?.phrases_left != left
    if has_counted { expect gives_chance(attempt.phrase, trap, missed) }
    if is_requested and clefs == :grand { expect has_counted }
  }
}

// Each of these is left on the stand in one tab, while the slip is made in another.
test "a phrase for the same trap counts only if it has the sign that was forgotten" {
  (trap, misread, old_signature, written, signature, left): (
    Trap,
    Str,
    Signature,
    Str,
    Signature,
    Int,
  ) = each(
    (:signature, "D5", -4, "D5", 4, 2),
    (:signature, "D5", 4, "D5", 4, 1),
    (:signature, "B4", -1, "B4", -3, 1),
    (:accidental, "G#4 G4", 0, "Gb4 G4", -2, 2),
    (:accidental, "G#4 G4", 0, "G#4 G4", 1, 1),
  )
  var progress = progress_at(9)
  note = misread[misread.size - 2..]
  slip_at_end(edit progress, phrase_of(misread, signature: old_signature), key_of(note))
  phrase = phrase_of(written, signature: signature)
  sign = phrase.cue(0).pitch().sign
  focus = Focus { trap, clef: :treble, place: place_of(note), signature, sign }
  play_cleanly(edit progress, Attempt(phrase, focus))
  expect progress.waiting_slip(trap)?.phrases_left == left
}

test "a phrase doesn't count if the note that it was written around is missed, or the slip's note" {
  var progress = progress_at(9)
  slip_at_end(edit progress, phrase_of("F4", signature: 1), key_of("F4"))
  focus = Focus { trap: :signature, clef: :treble, place: place_of("C5"), signature: 2 }
  var attempt = Attempt(phrase_of("C5 A4 | F4 D4", signature: 2), focus)
  (shown, left) = each(("nothing", 1), ("A4", 1), ("C♯5", 2), ("F♯4", 2))
  play_trying(edit progress, edit attempt, cue => {
    if cue.pitch().full_name() == shown { :show_me } else { :key(cue.key()) }
  })

  expect progress.waiting_slip(:signature)?.phrases_left == left
}
