// Lets a test write music as text, such as "F#4 G4 Fn4". An "n" is a written natural. A "^"
// before a note puts it on the upper staff, and a "_" on the lower.
import json
import ./attempt { Attempt }
import ./focus { Focus }
import ./notation { Bar, Clef, Note, Phrase, Signature }
import ./pitch { Letter, Pitch, Place, Sign }
import ./progress { Progress }
import ./range { Range, Stage }

pub fn place_of(name: Str) -> Place {
  letter = Letter.from_name(name[..1].lower_ascii()) else panic("there's no such letter")
  octave = name[name.size - 1..].to_int() else panic("the octave is missing")
  Int(letter) + 7 * (octave - 4)
}

table accidental_of(symbol: u8) -> Sign? {
  '#'  => :sharp
  'b'  => :flat
  'n'  => :natural
  else => none
}

pub fn key_of(name: Str) -> Int {
  Pitch { place: place_of(name), sign: accidental_of(name[1]) else :natural }.key()
}

pub fn note_of(word: Str, clef: Clef = :treble) -> Note {
  if word.strip_prefix("^") is some(name) { return note_of(name, clef: :treble) }
  if word.strip_prefix("_") is some(name) { return note_of(name, clef: :bass) }
  Note { clef, place: place_of(word), accidental: accidental_of(word[1]) }
}

fn bar_of(clef: Clef, text: Str) -> Bar {
  Bar { notes: text.words().list().map(word => note_of(word, clef: clef)) }
}

// A "|" stands for the barline.
pub fn phrase_of(text: Str, clef: Clef = :treble, signature: Signature = 0) -> Phrase {
  (first, second) = text.cut('|')
  Phrase { signature, first: bar_of(clef, first), second: bar_of(clef, second else "") }
}

// A range that has just reached this stage.
pub fn range_at(clef: Clef, stage: Stage) -> Range {
  var range = Range(clef)
  for _ in 0..stage {
    for place in range.places() + range.places() { range.record(place, :quick) }
    _ = range.widen()
  }

  range
}

// Someone who has reached this stage in both clefs.
pub fn progress_at(stage: Stage) -> Progress {
  ranges = `{"treble":{"clef":"treble","stage":STAGE},"bass":{"clef":"bass","stage":STAGE}}`
  json.decode<Progress>(ranges.replace("STAGE", "{stage}"))
}

// Plays the whole phrase correctly and quickly.
pub fn play_cleanly(edit progress: Progress, take attempt: Attempt) {
  for cue in attempt.phrase.cues() { progress.hear(cue, attempt.press(cue.key(), 1s), 3s) }

  _ = progress.finish(attempt)
}

// Plays the whole phrase correctly, except that `wrong` is tried first for its last note.
pub fn slip_at_end(edit progress: Progress, phrase: Phrase, wrong: Int) {
  var attempt = Attempt(phrase, Focus { clef: phrase.cue(0).note.clef, place: 0 })
  for index, cue in phrase.cues() {
    if index == phrase.size() - 1 { progress.hear(cue, attempt.press(wrong, 1s), 3s) }
    progress.hear(cue, attempt.press(cue.key(), 1s), 3s)
  }

  _ = progress.finish(attempt)
}
