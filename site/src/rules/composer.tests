import random
import ./carry { Carry }
import ./pupil { range_at }
import ./range { Stage }
import ./shorthand { place_of }

fn composed(focus: Focus, seed: Int, stage: Stage = 5, layout: Layout = :one_clef) -> Phrase {
  var rng = random.new(seed)
  compose(focus, layout, range_at(focus.clef, stage), range_at(focus.clef.other(), stage), edit rng)
}

fn last_resort(focus: Focus, layout: Layout, stage: Stage) -> Phrase {
  plain_phrase(focus, echo_of(focus, layout, range_at(focus.clef.other(), stage)), layout)
}

test "the last resort is never needed, and each bar has four beats" (
  focus: Focus,
  stage: Stage,
  seed: Int,
) {
  range = range_at(focus.clef, stage)
  source_range = range_at(focus.source_clef(), stage)
  if not (range.has(focus.place) and source_range.has(focus.source_place())) { return }
  for layout in [Layout.one_clef, :grand_staff] {
    if layout == :one_clef and focus.is_from_other_staff() { continue }
    (phrase, plain) =
      (composed(focus, seed, stage: stage, layout: layout), last_resort(focus, layout, stage))
    expect phrase != plain
    for bar in [phrase.first, phrase.second, plain.first, plain.second] {
      expect bar.notes.sum(note => Int(note.beats)) == 4
    }
  }
}

test "a clef trap puts a note on the same line in both clefs" (seed: Int) {
  phrase = composed(
    Focus { trap: :clef, clef: :treble, place: place_of("G4") },
    seed,
    layout: :clef_change,
  )
  expect phrase.first.notes.any(note => note.place == place_of("G4"))
  expect phrase.second.notes.any(note => note.place == place_of("B2"))
}

test "a line trap puts the two notes side by side" (seed: Int) {
  (place, other) = (place_of("D5"), place_of("B4"))
  notes =
    composed(Focus { trap: :line, clef: :treble, place, mistaken_for: other }, seed).first.notes
  pairs = List.filled_by(notes.size - 1, at => (notes[at].place, notes[at + 1].place))
  expect pairs.has((place, other)) or pairs.has((other, place))
}

test "an accidental trap brings the note back in its bar, and again after the barline" (seed: Int) {
  place = place_of("F4")
  phrase = composed(Focus { trap: :accidental, clef: :treble, place, sign: :sharp }, seed)
  expect phrase.cues().any(cue => cue.note.accidental is none and cue.pitch().full_name() == "F♯4")
  expect phrase.second.notes.any(note => note.place == place)
}

test "a carried sign doesn't need the last resort either" (seed: Int) {
  for carry in [Carry.past_barline, :from_octave(place_of("C5")), :from_octave(place_of("C6"))] {
    focus = Focus { trap: :accidental, clef: :treble, place: place_of("C4"), sign: :sharp, carry }
    for layout in [Layout.one_clef, :grand_staff] {
      expect composed(focus, seed, stage: 9, layout: layout) != last_resort(focus, layout, 9)
    }
  }
}

test "phrases vary, avoid repeating a key, and mostly end on the home chord" {
  phrases =
    List.filled_by(50, seed => composed(Focus { clef: :treble, place: place_of("A4") }, seed))
  tunes = phrases.map(phrase => phrase.cues().map(cue => cue.key()))
  expect Set.of(tunes).size >= 45
  expect tunes.count(keys => keys[keys.size - 1] % 12 is 0 | 4 | 7) >= 40
  expect tunes.count(
    keys => List.filled_by(keys.size - 1, at => keys[at] == keys[at + 1]).has(true)
  ) == 0
}

test "on the grand staff, a clef trap has the other staff's note on its line, or the nearest" (
  seed: Int,
) {
  focus = Focus { trap: :clef, clef: :bass, place: place_of("F3") }
  for (stage, twin) in [(Stage(9), "D5"), (Stage(0), "C5")] {
    notes = composed(focus, seed, stage: stage, layout: :grand_staff).notes()
    expect notes.any(note => note.is_on(:bass, place_of("F3")))
    expect notes.any(note => note.is_on(:treble, place_of(twin)))
  }
}

test "on the grand staff, a line trap has the two notes side by side on their own staff" (
  seed: Int,
) {
  (place, other) = (place_of("C4"), place_of("A3"))
  focus = Focus { trap: :line, clef: :bass, place, mistaken_for: other }
  notes =
    composed(focus, seed, layout: :grand_staff).first.notes.map(note => (note.clef, note.place))
  expect List
    .filled_by(notes.size - 1, it => notes[it..=it + 1].sorted_by(note => note.1))
    .has([(:bass, other), (:bass, place)])
}

test "grand staff phrases vary, start on either staff, and avoid repeating a key" {
  focus = Focus { clef: :treble, place: place_of("G4") }
  stage: Stage = each(0, 5)
  phrases = List.filled_by(50, seed => composed(focus, seed, stage: stage, layout: :grand_staff))
  tunes = phrases.map(phrase => phrase.cues().map(cue => cue.key()))
  expect Set.of(tunes).size >= 40
  expect 10 <= phrases.count(phrase => phrase.first.clef() == :bass) <= 40
  expect tunes.all(
    keys => not List.filled_by(keys.size - 1, at => keys[at] == keys[at + 1]).has(true)
  )
}
