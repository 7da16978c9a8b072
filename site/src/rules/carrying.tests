// What's practiced after a sign has been carried too far.
import random
import ./attempt { Attempt }
import ./diagnosis { diagnose }
import ./notation { Bar, Clef, Note, Phrase, Signature, in_key }
import ./pitch { Pitch, Sign }
import ./planner { Clefs, next_attempt, requested_attempt }
import ./progress { Progress }
import ./range { Stage }
import ./shorthand { key_of, phrase_of, place_of, progress_at, slip_at_end }

fn play_cleanly(edit progress: Progress, take attempt: Attempt) {
  for cue in attempt.phrase.cues() { progress.hear(cue, attempt.press(cue.key(), 1s), 3s) }

  _ = progress.finish(attempt)
}

fn phrases_left(progress: Progress) -> Int? { progress.trouble_with(:accidental)?.phrases_left }

test "every follow-up lets a natural be carried past the barline again" {
  var progress = progress_at(9), rng = random.new(1)
  slip_at_end(edit progress, phrase_of("Fn4 G4 | F4", signature: 1), key_of("F4"))
  f4 = place_of("F4")
  phrases = List.filled_by(200, _ => next_attempt(progress, :both, edit rng).phrase)
  expect phrases.count(phrase => {
    phrase.signature == 1
      and phrase.first.notes
          .filter(note => note.place == f4)
          .filter_map(note => note.accidental)
          .last()
        == :natural
      and phrase.second.notes.first_where(note => note.place == f4) is some(plain)
      and plain.accidental is none
  }) == 200
}

test "any carried sign is let go after just two phrases in which it could be carried again" (
  clef: Clef,
  stage: Stage,
  signature: Signature,
  seed: Int,
) {
  var progress = progress_at(stage), rng = random.new(seed)
  places = progress.range(clef).places()
  place = rng.choice(places) else panic("a range has notes")
  source = rng.choice(places.filter(it => (it - place) % 7 == 0)) else panic("place is one")
  sign = rng.choice(Sign.all.filter(it => it != in_key(place, signature).sign))
    else panic("two are left")

  // A sign on the note's own line or space is carried past the barline.
  (marked, plain) = (Note { place: source, accidental: sign }, Note { place })
  bars: List<List<Note>> = if source == place { [[marked], [plain]] } else { [[], [marked, plain]] }
  phrase = Phrase {
    signature,
    first: Bar { clef, notes: bars[0] },
    second: Bar { clef, notes: bars[1] },
  }

  wrong = Pitch { place, sign }.key()
  slip_at_end(edit progress, phrase, wrong)

  other_clef: Clefs = if clef == :treble { :bass } else { :treble }
  for left in [2, 1] {
    play_cleanly(edit progress, requested_attempt(:accidental, progress, other_clef, edit rng))
    expect phrases_left(progress) == left

    attempt = if rng.chance(0.5) {
      next_attempt(progress, :both, edit rng)
    } else {
      requested_attempt(:accidental, progress, :both, edit rng)
    }

    expect attempt.phrase.first.notes.any(note => note.place == source and note.accidental == sign)
    expect attempt.phrase.cues().all(cue => {
      cue.clef == clef and cue.signature == signature and progress.range(clef).has(cue.note.place)
    })

    expect attempt.phrase.cues().any(cue => {
      cue.key() != wrong and diagnose(cue, wrong) == diagnose(phrase.cue(1), wrong)
    })

    play_cleanly(edit progress, attempt)
  }

  expect phrases_left(progress) is none
}
