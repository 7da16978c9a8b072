// Writes a two-bar phrase around a focus. It makes many random drafts and checks the best one, so
// the claims don't depend on how the drafts are made.
import random { Rng }
import ./focus { Focus }
import ./melody
import ./notation { Bar, Note, Phrase }
import ./pitch { Place, Sign }
import ./range { Range }

const drafts = 24

// `first` and `second` are the ranges for the two bars, which may be in different clefs.
pub fn compose(focus: Focus, first: Range, second: Range, edit rng: Rng) -> Phrase {
  require first.clef == focus.clef and first.has(focus.place) and first.has(focus.marked_place())
  require focus.carry is none or (second.clef == focus.clef and second.has(focus.place))
  claim focus.is_set_in(result)
  claim not result.first.notes.is_empty() and not result.second.notes.is_empty()
  claim every note in result.first.notes { note.clef == first.clef and first.has(note.place) }
  claim every note in result.second.notes { note.clef == second.clef and second.has(note.place) }

  var best: Phrase? = none, best_worth = Int.min_value()
  for _ in 0..drafts {
    phrase = draft(focus, first, second, edit rng)
    worth = melody.charm(phrase)
      + 2 * (edges_practiced(phrase.first, first) + edges_practiced(phrase.second, second))
    if worth > best_worth { (best, best_worth) = (phrase, worth) }
  }

  if best is some(phrase)
      and focus.is_set_in(phrase)
      and fits(phrase.first, first)
      and fits(phrase.second, second) {
    return phrase
  }

  plain_phrase(focus, second)
}

fn fits(bar: Bar, range: Range) -> Bool {
  not bar.notes.is_empty()
    and bar.notes.all(note => note.clef == range.clef and range.has(note.place))
}

fn edges_practiced(bar: Bar, range: Range) -> Int {
  range.unsettled_edges().count(edge => bar.notes.any(note => note.is_on(range.clef, edge)))
}

// The last resort is dull, but can be proved to suit. Every range has middle C.
fn plain_phrase(focus: Focus, second: Range) -> Phrase {
  accidental: Sign? = if focus.trap == :accidental { focus.sign } else { none }
  note = Note { clef: focus.clef, place: focus.place, beats: 2 }
  marked = Note { ..note, place: focus.marked_place(), accidental }
  closing = if focus.carry == :past_barline {
    note
  } else {
    Note { clef: second.clef, place: 0, beats: 2 }
  }

  Phrase {
    signature: focus.signature,
    first: Bar { notes: [marked, note] },
    second: Bar { notes: [closing, closing] },
  }
}

fn draft(focus: Focus, first: Range, second: Range, edit rng: Rng) -> Phrase {
  // After a change of clef, the same line or space comes back as a different note.
  echo = if second.clef == focus.clef {
    focus.place
  } else {
    closest(second.places(), focus.clef.twin_of(focus.place))
  }

  var opening = melody.opening_bar(first, focus.place, edit rng)
  var closing = melody.closing_bar(second, echo, edit rng)
  set_trap(edit opening.notes, focus, first, edit rng)

  edit echoed = closing.notes[rng.below(closing.notes.size)]
  echoed.place = echo

  // Now and then the accidental is written again, so the second bar can't be played by habit. That
  // would make a carried sign right, so it's only for a forgotten one.
  if focus.trap == :accidental and focus.carry is none and rng.chance(0.25) {
    echoed.accidental = focus.sign
  }

  Phrase { signature: focus.signature, first: opening, second: closing }
}

fn set_trap(edit notes: List<Note>, focus: Focus, range: Range, edit rng: Rng) {
  match focus.trap {
    some(:accidental) => {
      // Another note comes in between, which leaves time to forget.
      marked = rng.below(notes.size - 2)
      notes[marked].place = focus.marked_place()
      notes[marked].accidental = focus.sign
      notes[rng.between(marked + 2, notes.size - 1)].place = focus.place
    }
    some(:line) => {
      // The note stands beside the one that it was taken for, so the eye can compare them.
      others = range.places().filter(place => place != focus.place)
      at = rng.below(notes.size - 1)
      notes[at].place = focus.place
      notes[at + 1].place = closest(others, focus.mistaken_for else focus.place)
      if rng.chance(0.5) {
        (notes[at].place, notes[at + 1].place) = (notes[at + 1].place, focus.place)
      }
    }
    else => notes[rng.below(notes.size)].place = focus.place
  }
}

fn closest(places: [Place], wanted: Int) -> Place {
  places.min_by(place => (place - wanted).abs()) else panic("a range has at least three notes")
}
