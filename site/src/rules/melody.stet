// Taste. Nothing here can make a phrase wrong, only more or less pleasant to play.
import random { Rng }
import ./notation { Bar, Beats, Note, Phrase, home_note }
import ./pitch { Pitch, Place }
import ./range { Range }

// The first bar moves along, and the second comes to rest.
const opening_rhythms: List<List<Beats>> = [
  [1, 1, 1, 1],
  [1, 1, 1, 1],
  [1, 1, 1, 1],
  [2, 1, 1],
  [1, 1, 2],
]

const closing_rhythms: List<List<Beats>> = [[1, 1, 2], [1, 1, 2], [1, 1, 2], [2, 2], [1, 3]]

pub fn opening_bar(range: Range, near: Place, edit rng: Rng) -> Bar {
  wander(range, near, opening_rhythms[rng.below(opening_rhythms.size)], edit rng)
}

pub fn closing_bar(range: Range, near: Place, edit rng: Rng) -> Bar {
  wander(range, near, closing_rhythms[rng.below(closing_rhythms.size)], edit rng)
}

// A random walk over the open notes, which prefers short moves.
pub fn wander(range: Range, start: Place, rhythm: [Beats], edit rng: Rng) -> Bar {
  places = range.places()
  var notes = List<Note>(), place = start
  for beats in rhythm {
    weights = places.map(next => if next == place { 0.0 } else { 1.0 / F64((next - place).pow(2)) })
    place = places[rng.weighted(weights) else panic("a range has at least three notes")]
    notes.push(Note { clef: range.clef, place, beats })
  }

  Bar { notes }
}

table move_cost(steps: Int, semitones: Int) -> Int {
  // The same key twice needs no reading.
  _     | 0 => 30
  // A tritone and an augmented second both sound like wrong notes.
  _     | 6 => 6
  1     | 3 => 4
  0..=1 | _ => 0
  2     | _ => 1
  3..=4 | _ => 2
  _     | _ => 5
}

fn cost_between(from: Pitch, to: Pitch) -> Int {
  move_cost((to.place - from.place).abs(), (to.key() - from.key()).abs())
}

// A tune sounds finished on its home note, or failing that on another note of the home chord.
table ending_charm(steps_above_home: Int) -> Int {
  0      => 6
  2 or 4 => 4
  else   => 0
}

// A higher number is a smoother and more varied tune, with a better ending.
pub fn charm(phrase: Phrase) -> Int {
  pitches = phrase.cues().map(cue => cue.pitch())
  last = pitches.last() else return 0
  var total = ending_charm((last.place - home_note(phrase.signature).place).floor_mod(7))
  for index in 1..pitches.size {
    total += 2 - cost_between(pitches[index - 1], pitches[index])
  }

  total + 2 * Set.of(pitches.map(pitch => pitch.place)).size
}
