// Writes a two-bar phrase around a focus. It makes many random drafts and checks the best one, so
// the claims don't depend on how the drafts are made.
import random { Rng }
import ./carry { accidental_on_other_staff }
import ./focus { Focus }
import ./melody
import ./notation { Bar, Clef, Note, Phrase }
import ./pitch { Place, Sign }
import ./range { Range }

const drafts = 24

// This outweighs any amount of charm.
const stray_trap_cost = 1000

// How a phrase uses the clefs. With `clef_change`, the second bar has the other one.
pub type Layout = one_clef | clef_change | grand_staff

// `own` is the range of the focus's clef, and `other` is the other clef's.
pub fn compose(focus: Focus, layout: Layout, own: Range, other: Range, edit rng: Rng) -> Phrase {
  require own.clef == focus.clef and other.clef != focus.clef
  require own.has(focus.place) and is_open(source_note(focus), own, other)
  require not focus.is_from_other_staff() or layout == :grand_staff
  require focus.carry is none or layout != :clef_change
  claim focus.is_set_in(result)
  claim is_laid_out(result, layout, focus.clef)
  claim every note in result.first.notes { is_open(note, own, other) }
  claim every note in result.second.notes { is_open(note, own, other) }
  claim if layout == :grand_staff and focus.trap == :clef {
    any note in result.second.notes { is_twin(note, focus, other) }
  }

  echo = echo_of(focus, layout, other)
  prove if layout == :grand_staff and focus.trap == :clef { is_twin(echo, focus, other) }
  var best: Phrase? = none, best_worth = Int.min_value()
  for _ in 0..drafts {
    phrase = draft(focus, echo, layout, own, other, edit rng)
    worth = melody.charm(phrase)
      + 2 * [phrase.first, phrase.second].sum(
        bar => edges_practiced(bar, own) + edges_practiced(bar, other)
      )
      - if has_stray_trap(phrase, focus) { stray_trap_cost } else { 0 }
    if worth > best_worth { (best, best_worth) = (phrase, worth) }
  }

  if best is some(phrase)
      and focus.is_set_in(phrase)
      and is_laid_out(phrase, layout, focus.clef)
      and phrase.first.notes.all(note => is_open(note, own, other))
      and phrase.second.notes.all(note => is_open(note, own, other))
      and phrase.second.notes.any(note => note.is_on(echo.clef, echo.place)) {
    return phrase
  }

  plain_phrase(focus, echo, layout)
}

// Whether the note is on the other staff, on the focus's line or space or else the nearest open
// one.
pub spec fn is_twin(note: Note, focus: Focus, other: Range) -> Bool {
  wanted = focus.clef.twin_of(focus.place)
  note.clef == other.clef and every place: Place {
    if other.has(place) { (note.place - wanted).abs() <= (place - wanted).abs() }
  }
}

// The note that an accidental trap's sign is written beside.
fn source_note(focus: Focus) -> Note {
  accidental: Sign? = if focus.trap == :accidental { focus.sign } else { none }
  Note { clef: focus.source_clef(), place: focus.source_place(), accidental }
}

// The note that comes back in the second bar. For a clef trap in both clefs, it's on the same line
// or space of the other one, or as near as that range allows.
fn echo_of(focus: Focus, layout: Layout, other: Range) -> Note {
  if layout == :clef_change or (layout == :grand_staff and focus.trap == :clef) {
    return Note {
      clef: other.clef,
      place: closest(other.places(), focus.clef.twin_of(focus.place)),
    }
  }

  Note { clef: focus.clef, place: focus.place }
}

fn is_laid_out(phrase: Phrase, layout: Layout, clef: Clef) -> Bool {
  match layout {
    :one_clef => is_all_in(phrase.first, clef) and is_all_in(phrase.second, clef)
    :clef_change => is_all_in(phrase.first, clef) and is_all_in(phrase.second, clef.other())
    :grand_staff => phrase.first.changes_staff() and phrase.second.changes_staff()
  }
}

fn is_all_in(bar: Bar, clef: Clef) -> Bool {
  not bar.notes.is_empty() and bar.notes.all(note => note.clef == clef)
}

fn is_open(note: Note, own: Range, other: Range) -> Bool {
  if note.clef == own.clef { own.has(note.place) } else { other.has(note.place) }
}

// Whether the sign could be carried to the other staff, in a phrase that isn't about that.
fn has_stray_trap(phrase: Phrase, focus: Focus) -> Bool {
  focus.trap == :accidental
    and not focus.is_from_other_staff()
    and phrase.cues().any(cue => accidental_on_other_staff(cue, focus.sign) is not none)
}

fn edges_practiced(bar: Bar, range: Range) -> Int {
  range.unsettled_edges().count(edge => bar.notes.any(note => note.is_on(range.clef, edge)))
}

// The last resort is dull, but can be proved to suit. Every range has middle C.
fn plain_phrase(focus: Focus, echo: Note, layout: Layout) -> Phrase {
  require not focus.is_from_other_staff() or layout == :grand_staff
  require focus.carry is none or echo.is_on(focus.clef, focus.place)
  require echo.accidental is none
  claim focus.is_set_in(result)

  is_grand = layout == :grand_staff
  note = Note { clef: focus.clef, place: focus.place, beats: if is_grand { 1 } else { 2 } }
  source = Note { ..source_note(focus), beats: note.beats }
  echoed = Note { ..echo, beats: 2 }
  first: List<Note> = if is_grand { [source, note, middle_c_across(note)] } else { [source, note] }
  second: List<Note> = [echoed, if is_grand { middle_c_across(echoed) } else { echoed }]
  phrase = Phrase {
    signature: focus.signature,
    first: Bar { notes: first },
    second: Bar { notes: second },
  }

  prove if focus.carry == :past_barline { focus.is_set_at(phrase.cue(phrase.first.notes.size)) }
  prove if focus.carry != :past_barline { focus.is_set_at(phrase.cue(1)) }
  phrase
}

fn middle_c_across(note: Note) -> Note { Note { clef: note.clef.other(), place: 0, beats: 2 } }

fn draft(
  focus: Focus,
  echo: Note,
  layout: Layout,
  own: Range,
  other: Range,
  edit rng: Rng,
) -> Phrase {
  second = if echo.clef == own.clef { own } else { other }
  across = if echo.clef == own.clef { other } else { own }
  var opening = melody.opening_bar(own, focus.place, edit rng)
  var closing = melody.closing_bar(second, echo.place, edit rng)
  trap_at = set_trap(edit opening.notes, focus, own, edit rng)

  echo_at = rng.below(closing.notes.size)
  closing.notes[echo_at].place = echo.place

  // Now and then the accidental is written again, so the second bar can't be played by habit. That
  // would make a carried sign right, so it's only for a forgotten one.
  if focus.trap == :accidental and focus.carry is none and rng.chance(0.25) {
    closing.notes[echo_at].accidental = focus.sign
  }

  if layout == :grand_staff {
    hand_over(edit opening.notes, trap_at, other, edit rng)
    hand_over(edit closing.notes, [echo_at], across, edit rng)
  }

  Phrase { signature: focus.signature, first: opening, second: closing }
}

// Moves some of a bar's notes to this range's staff, but none at the positions that are `kept`.
fn hand_over(edit notes: List<Note>, kept: [Int], range: Range, edit rng: Rng) {
  free = List.filled_by(notes.size, at => Int(at)).filter(at => not kept.has(at))
  from = rng.below(free.size)
  moved = free[from..=rng.between(from, free.size - 1)]
  near = rng.choice(range.places()) else panic("a range has at least three notes")
  tune = melody.wander(range, near, moved.map(at => notes[at].beats), edit rng)
  for index, at in moved { notes[at] = tune.notes[index] }
}

// Returns the positions of the notes that make up the trap.
fn set_trap(edit notes: List<Note>, focus: Focus, range: Range, edit rng: Rng) -> List<Int> {
  match focus.trap {
    some(:accidental) => {
      // Another note comes in between, which leaves time to forget.
      source = rng.below(notes.size - 2)
      notes[source] = Note { ..source_note(focus), beats: notes[source].beats }
      later = rng.between(source + 2, notes.size - 1)
      notes[later].place = focus.place
      [source, later]
    }
    some(:line) => {
      // The note stands beside the one that it was taken for, so the eye can compare them.
      others = range.places().filter(place => place != focus.place)
      at = rng.below(notes.size - 1)
      notes[at].place = focus.place
      notes[at + 1].place = closest(others, focus.mistaken_for else focus.place)
      if rng.chance(0.5) {
        (notes[at].place, notes[at + 1].place) = (notes[at + 1].place, focus.place)
      }

      [at, at + 1]
    }
    else => {
      at = rng.below(notes.size)
      notes[at].place = focus.place
      [at]
    }
  }
}

fn closest(places: [Place], wanted: Int) -> Place {
  claim places.has(result)
  claim every place in places { (result - wanted).abs() <= (place - wanted).abs() }

  places.min_by(place => (place - wanted).abs()) else panic("a range has at least three notes")
}
