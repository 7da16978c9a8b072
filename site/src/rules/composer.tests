import random
import ./diagnosis { Carry }
import ./notation { Clef }
import ./range { Stage }
import ./shorthand { place_of, range_at }

fn composed(focus: Focus, seed: Int, stage: Stage = 5, second: Clef = :treble) -> Phrase {
  var rng = random.new(seed)
  compose(focus, range_at(focus.clef, stage), range_at(second, stage), edit rng)
}

test "the last resort is never needed, and each bar has four beats" (
  focus: Focus,
  stage: Stage,
  seed: Int,
) {
  range = range_at(focus.clef, stage)
  if not (range.has(focus.place) and range.has(focus.marked_place())) { return }
  phrase = composed(focus, seed, stage: stage, second: focus.clef)
  expect phrase != plain_phrase(focus, range)
  expect [phrase.first, phrase.second].all(bar => bar.notes.sum(note => Int(note.beats)) == 4)
}

test "a clef trap puts a note on the same line in both clefs" (seed: Int) {
  phrase =
    composed(Focus { trap: :clef, clef: :treble, place: place_of("G4") }, seed, second: :bass)
  expect phrase.first.notes.any(note => note.place == place_of("G4"))
  expect phrase.second.notes.any(note => note.place == place_of("B2"))
}

test "a line trap puts the two notes side by side" (seed: Int) {
  (place, other) = (place_of("D5"), place_of("B4"))
  notes =
    composed(Focus { trap: :line, clef: :treble, place, mistaken_for: other }, seed).first.notes
  pairs = List.filled_by(notes.size - 1, at => (notes[at].place, notes[at + 1].place))
  expect pairs.has((place, other)) or pairs.has((other, place))
}

test "an accidental trap brings the note back in its bar, and again after the barline" (seed: Int) {
  place = place_of("F4")
  phrase = composed(Focus { trap: :accidental, clef: :treble, place, sign: :sharp }, seed)
  expect phrase.cues().any(cue => cue.note.accidental is none and cue.pitch().full_name() == "F♯4")
  expect phrase.second.notes.any(note => note.place == place)
}

test "a carried sign doesn't need the last resort either" (seed: Int) {
  for carry in [Carry.past_barline, :from_octave(place_of("C5")), :from_octave(place_of("C6"))] {
    focus = Focus { trap: :accidental, clef: :treble, place: place_of("C4"), sign: :sharp, carry }
    expect composed(focus, seed, stage: 9) != plain_phrase(focus, range_at(:treble, 9))
  }
}

test "phrases vary, avoid repeating a key, and mostly end on the home chord" {
  phrases =
    List.filled_by(50, seed => composed(Focus { clef: :treble, place: place_of("A4") }, seed))
  tunes = phrases.map(phrase => phrase.cues().map(cue => cue.key()))
  expect Set.of(tunes).size >= 45
  expect tunes.count(keys => keys[keys.size - 1] % 12 is 0 | 4 | 7) >= 40
  expect tunes.count(
    keys => List.filled_by(keys.size - 1, at => keys[at] == keys[at + 1]).has(true)
  ) == 0
}
