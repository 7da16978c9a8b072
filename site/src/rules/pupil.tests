// A pupil for the tests of the rules, who can start at any stage and plays phrases through.
import json
import ./attempt { Attempt, Keystroke, Verdict }
import ./focus { Focus }
import ./notation { Clef, Cue, Phrase }
import ./progress { Progress }
import ./range { Range, Stage }
import ./shorthand { key_of, phrase_of }

// A range that has just reached this stage.
pub fn range_at(clef: Clef, stage: Stage) -> Range {
  var range = Range(clef)
  for _ in 0..stage {
    for place in range.places() + range.places() { range.record(place, :quick) }
    _ = range.widen()
  }

  range
}

// The saved progress of someone who has reached these stages. `waiting` is a slip's focus as JSON.
pub fn saved_at(treble: Int, bass: Int, waiting: Str = "") -> Text {
  slips = if waiting.is_empty() { "" } else { `{"focus":` + waiting + "}" }
  saved = `{"treble":{"clef":"treble","stage":HIGH},"bass":{"clef":"bass","stage":LOW},`
    + `"troubles":[SLIPS]}`
  saved.replace("HIGH", "{treble}").replace("LOW", "{bass}").replace("SLIPS", slips)
}

// Someone who has reached this stage in both clefs.
pub fn progress_at(stage: Stage) -> Progress { json.decode<Progress>(saved_at(stage, stage)) }

// Plays a key this long after the previous note, and has it marked at once.
pub fn play_key(edit attempt: Attempt, key: Int, time: Duration) -> Verdict {
  now = attempt.note_began() + time
  attempt.mark(Keystroke { key, played_at: now, marked_at: now })
}

pub type Answer = key(Int) | show_me

// Gives these answers, which have to finish the phrase, each `time` after the previous note.
pub fn play_answers(
  edit progress: Progress,
  edit attempt: Attempt,
  answers: [Answer],
  time: Duration = 1s,
) {
  for answer in answers {
    cue = attempt.cue() else panic("there are too many answers")
    match answer {
      :key(key) => progress.hear(cue, play_key(edit attempt, key, time), 3s)
      :show_me => {
        attempt.show_answer()
        progress.miss(cue)
      }
    }
  }

  expect attempt.is_finished()
  _ = progress.finish(attempt)
}

const no_trap = Focus { clef: :treble, place: 0 }

// Plays `keys` against the written phrase, taking `time` over each, and finishes it.
pub fn play(
  edit progress: Progress,
  written: Str,
  keys: Str,
  time: Duration = 1s,
  focus: Focus = no_trap,
  clef: Clef = :treble,
) {
  var attempt = Attempt(phrase_of(written, clef: clef), focus)
  answers = keys.words().list().map(name => Answer.key(key_of(name)))
  play_answers(edit progress, edit attempt, answers, time: time)
}

// Answers each note with `first_try`, and then with the right key if it's still waiting.
pub fn play_trying(edit progress: Progress, edit attempt: Attempt, first_try: fn(Cue) -> Answer) {
  var answers = List<Answer>()
  for cue in attempt.phrase.cues() {
    (first, right) = (first_try(cue), Answer.key(cue.key()))
    answers.push(first)
    if first != right { answers.push(right) }
  }

  play_answers(edit progress, edit attempt, answers)
}

// Plays the whole phrase correctly and quickly.
pub fn play_cleanly(edit progress: Progress, take attempt: Attempt) {
  play_trying(edit progress, edit attempt, cue => :key(cue.key()))
}

// Plays the whole phrase correctly, except that `answer` is tried first for the note at `index`.
pub fn miss_at(edit progress: Progress, take attempt: Attempt, index: Int, answer: Answer) {
  missed = attempt.phrase.cue(index)
  play_trying(edit progress, edit attempt, cue => if cue == missed {
    answer
  } else {
    :key(cue.key())
  })
}

// Makes a slip with the key `wrong`, on the last note of a phrase that sets no trap.
pub fn slip_at_end(edit progress: Progress, phrase: Phrase, wrong: Int) {
  attempt = Attempt(phrase, Focus { clef: phrase.cue(0).note.clef, place: 0 })
  miss_at(edit progress, attempt, phrase.size() - 1, :key(wrong))
}
