// What's practiced after a sign has been carried too far.
import random
import ./diagnosis { diagnose }
import ./notation { Bar, Clef, Note, Phrase, Signature, in_key }
import ./pitch { Pitch, Sign }
import ./planner { Clefs, next_attempt, requested_attempt, slip_to_follow_up }
import ./progress { Progress }
import ./pupil { play_cleanly, play_trying, progress_at, slip_at_end }
import ./range { Stage }
import ./shorthand { key_of, note_of, phrase_of, place_of }

fn phrases_left(progress: Progress) -> Int? { progress.waiting_slip(:accidental)?.phrases_left }

test "every follow-up lets a natural be carried past the barline again" {
  var progress = progress_at(9), rng = random.new(1)
  slip_at_end(edit progress, phrase_of("Fn4 G4 | F4", signature: 1), key_of("F4"))
  f4 = place_of("F4")
  phrases = List.filled_by(200, _ => next_attempt(progress, :both, edit rng).phrase)
  expect phrases.count(phrase => {
    phrase.signature == 1
      and phrase.first.notes
          .filter(note => note.place == f4)
          .filter_map(note => note.accidental)
          .last()
        == :natural
      and phrase.second.notes.first_where(note => note.place == f4) is some(plain)
      and plain.accidental is none
  }) == 200
}

test "any carried sign is let go after just two phrases in which it could be carried again" (
  clef: Clef,
  stage: Stage,
  signature: Signature,
  seed: Int,
) {
  var progress = progress_at(stage), rng = random.new(seed)
  places = progress.range(clef).places()
  place = rng.choice(places) else panic("a range has notes")
  source_place = rng.choice(places.filter(it => (it - place) % 7 == 0)) else panic("place is one")
  sign = rng.choice(Sign.all.filter(it => it != in_key(place, signature).sign))
    else panic("two are left")

  // A sign on the note's own line or space is carried past the barline.
  (source, plain) = (Note { clef, place: source_place, accidental: sign }, Note { clef, place })
  bars: List<List<Note>> = if source_place == place {
    [[source], [plain]]
  } else {
    [[], [source, plain]]
  }

  phrase = Phrase { signature, first: Bar { notes: bars[0] }, second: Bar { notes: bars[1] } }

  wrong = Pitch { place, sign }.key()
  slip_at_end(edit progress, phrase, wrong)

  other_clef: Clefs = if clef == :treble { :bass } else { :treble }
  for left in [2, 1] {
    play_cleanly(edit progress, requested_attempt(:accidental, progress, other_clef, edit rng))
    expect phrases_left(progress) == left

    attempt = if rng.chance(0.5) {
      next_attempt(progress, :both, edit rng)
    } else {
      requested_attempt(:accidental, progress, :both, edit rng)
    }

    expect attempt.phrase.first.notes.any(
      note => note.place == source_place and note.accidental == sign
    )
    expect attempt.phrase.cues().all(cue => {
      cue.note.clef == clef
        and cue.signature == signature
        and progress.range(clef).has(cue.note.place)
    })

    expect attempt.phrase.cues().any(cue => {
      cue.key() != wrong and diagnose(cue, wrong) == diagnose(phrase.cue(1), wrong)
    })

    play_cleanly(edit progress, attempt)
  }

  expect phrases_left(progress) is none
}

test "the latest accidental slip replaces the earlier one, whose phrase no longer counts" {
  slips = [("F#4 F5", "F#5"), ("F#4 | F4", "F#4"), ("G#4 G4", "G4")]
  (earlier, latest) = each((0, 2), (1, 2), (2, 0), (2, 1), (1, 0))
  var progress = progress_at(9), rng = random.new(1)
  slip_at_end(edit progress, phrase_of(slips[earlier].0), key_of(slips[earlier].1))

  // This is left on the stand in one tab, while the second slip is made in another.
  stale = next_attempt(progress, :both, edit rng)
  slip_at_end(edit progress, phrase_of(slips[latest].0), key_of(slips[latest].1))
  play_cleanly(edit progress, stale)
  expect progress.waiting_slips.size == 1 and progress.waiting_slips[0].focus != stale.focus
  expect phrases_left(progress) == 2 and progress.slip_count(:accidental) == 2
}

test "a follow-up doesn't count if the carried sign's note had to be shown" {
  var progress = progress_at(9), rng = random.new(1)
  slip_at_end(edit progress, phrase_of(each("F#4 F5", "F#5 | F5")), key_of("F#5"))
  var attempt = next_attempt(progress, :both, edit rng)
  play_trying(edit progress, edit attempt, cue => {
    if cue.key() == key_of("F5") { :show_me } else { :key(cue.key()) }
  })

  expect phrases_left(progress) == 2
}

// Starting over in another tab closes notes that are still on the stand in this one.
test "a carried sign waits while the note that it came from is closed" {
  var progress = progress_at(0), rng = random.new(1)
  slip_at_end(edit progress, phrase_of("G#5 G4"), key_of("G#4"))
  planned = next_attempt(progress, :treble, edit rng)
  for attempt in [planned, requested_attempt(:accidental, progress, :treble, edit rng)] {
    expect attempt.phrase.cues().all(cue => cue.note.place != place_of("G5"))
    play_cleanly(edit progress, attempt)
  }

  expect phrases_left(progress) == 2
}

// Whether one bar has `source`, and later `plain` under no accidental.
fn has_pair(phrase: Phrase, source: Note, plain: Note) -> Bool {
  phrase.cues().any(cue => {
    cue.note.is_on(plain.clef, plain.place)
      and not cue.is_under_accidental()
      and cue.earlier.any(note => Note { ..note, beats: 1 } == source)
  })
}

test "any sign that's carried across waits for the grand staff, and is let go after two there" (
  clef: Clef,
  stage: Stage,
  signature: Signature,
  seed: Int,
) {
  var progress = progress_at(stage), rng = random.new(seed)
  pairs = progress.range(clef).places().flat_map(place => {
    progress.range(clef.other()).places().filter(it => (it - place) % 7 == 0).map(it => (it, place))
  })

  (source_place, place) = rng.choice(pairs) else panic("both staves have middle C")
  sign = rng.choice(Sign.all.filter(it => it != in_key(place, signature).sign))
    else panic("two are left")
  (source, plain) =
    (Note { clef: clef.other(), place: source_place, accidental: sign }, Note { clef, place })
  phrase = Phrase { signature, first: Bar { notes: [source, plain] }, second: Bar { notes: [] } }
  slip_at_end(edit progress, phrase, Pitch { place, sign }.key())

  for left in [2, 1] {
    for clefs in [Clefs.both, :treble, :bass] {
      expect slip_to_follow_up(progress, clefs) is none
      play_cleanly(edit progress, next_attempt(progress, clefs, edit rng))
      play_cleanly(edit progress, requested_attempt(:accidental, progress, clefs, edit rng))
    }

    expect phrases_left(progress) == left
    attempt = if rng.chance(0.5) {
      next_attempt(progress, :grand, edit rng)
    } else {
      requested_attempt(:accidental, progress, :grand, edit rng)
    }

    expect attempt.phrase.signature == signature and has_pair(attempt.phrase, source, plain)
    play_cleanly(edit progress, attempt)
  }

  expect phrases_left(progress) is none and progress.slip_count(:accidental) == 1
}

test "a sign that's carried to another octave on the grand staff is set again under any choice" (
  seed: Int,
) {
  var progress = progress_at(9), rng = random.new(seed)
  slip_at_end(edit progress, phrase_of("^F#4 _F#3 ^F5"), key_of("F#5"))
  for clefs in [Clefs.grand, :treble, :both] {
    expect has_pair(next_attempt(progress, clefs, edit rng).phrase, note_of("^F#4"), note_of("^F5"))
  }
}

test "a sign waits while the other staff's note that it came from is closed" {
  var progress = progress_at(0)
  slip_at_end(edit progress, phrase_of("_G#3 ^G4"), key_of("G#4"))
  expect phrases_left(progress) == 2 and slip_to_follow_up(progress, :grand) is none
}

// Whether some wrong key would be a sign carried to the other staff, whatever the phrase is for.
fn can_be_carried_across(phrase: Phrase) -> Bool {
  phrase.cues().any(cue => {
    Sign.all
      .map(sign => Pitch { place: cue.note.place, sign }.key())
      .any(key => key != cue.key() and diagnose(cue, key).cause == :carried_from_staff)
  })
}

test "with no slip waiting, a quarter to a half of the accidental phrases can be carried across" {
  set_time_limit(120s)
  (stage, is_planned) = each((0, false), (1, true), (4, false), (9, true))
  var progress = progress_at(stage), rng = random.new(1)

  // The second fresh phrase is for an accidental.
  play_cleanly(edit progress, next_attempt(progress, :grand, edit rng))
  attempts = List.filled_by(200, _ => {
    if is_planned {
      next_attempt(progress, :grand, edit rng)
    } else {
      requested_attempt(:accidental, progress, :grand, edit rng)
    }
  })

  expect attempts.all(attempt => attempt.focus.trap == :accidental)
  expect attempts.all(
    attempt => can_be_carried_across(attempt.phrase) == (attempt.focus.carry is not none)
  )
  expect 50 <= attempts.count(attempt => can_be_carried_across(attempt.phrase)) <= 100
}

test "on the grand staff, Practice always counts towards a forgotten sign" (seed: Int) {
  var progress = progress_at(9), rng = random.new(seed)
  slip_at_end(edit progress, phrase_of("F#4 G4 F4"), key_of("F4"))
  play_cleanly(edit progress, requested_attempt(:accidental, progress, :grand, edit rng))
  expect phrases_left(progress) == 1
}
