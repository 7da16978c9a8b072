// The notes that are open in one clef, and when more of them may open.
import json { Json }
import ./notation { Clef }
import ./pitch { Place, all_places }

pub const last_stage = 9
pub type Stage = Int where 0 <= it <= last_stage

// The stage at which a treble note opens. The landmarks come first, and each later note is a step
// away from one that opened before it.
table treble_stage(place: Int) -> Stage? {
  0 or 4 or 7 => 0
  3 or 5      => 1
  1 or 6      => 2
  2 or 8      => 3
  -1 or 9     => 4
  -2 or 10    => 5
  11          => 6
  12          => 7
  13          => 8
  14          => 9
  else        => none
}

// The bass clef is the treble's mirror image, around middle C.
pub fn opening_stage(clef: Clef, place: Int) -> Stage? {
  treble_stage(if clef == :treble { place } else { -place })
}

// Every note that this clef will ever ask for, from the lowest up.
pub fn places_of(clef: Clef) -> List<Place> {
  all_places().filter(place => opening_stage(clef, place) is not none)
}

pub fn opened_at(clef: Clef, stage: Int) -> List<Place> {
  all_places().filter(place => opening_stage(clef, place) is some(opening) and opening == stage)
}

pub fn landmarks(clef: Clef) -> List<Place> { opened_at(clef, 0) }

// How the first try at a note went.
pub type Reading = missed | slow | quick

pub Reading is Json

pub const readings_kept = 3
pub const quick_readings_needed = 2

// How a note is going, to judge by its last few readings.
pub type Standing = unread | being_missed | learning | fluent

pub type Range {
  pub readonly clef: Clef,
  pub readonly stage: Stage = 0,
  readings: Map<Place, List<Reading>> = Map(),
}
  // Nobody is given new notes while they're still missing one at the edge. This covers any method
  // that's added later, too.
  claim every method {
    every place: Place {
      if old @is_edge(place) and old @recent(place).has(:missed) { @stage <= old @stage }
    }
  }

pub Range is Json

pub fn Range.new(clef: Clef) -> Range { Range { clef } }

pub fn Range.has(self, place: Int) -> Bool {
  opening_stage(@clef, place) is some(stage) and stage <= @stage
}

pub fn Range.places(self) -> List<Place> {
  claim every place: Place { result.has(place) == @has(place) }

  all_places().filter(place => @has(place))
}

// An edge note has a closed note beside it. Until the notes around the landmarks have joined up,
// that's more than just the lowest and the highest.
pub fn Range.is_edge(self, place: Place) -> Bool {
  claim result == (@has(place) and any side in [place - 1, place + 1] { not @has(side) })

  @has(place) and not (@has(place - 1) and @has(place + 1))
}

// A note's last few readings, with the latest at the end.
pub fn Range.recent(self, place: Place) -> List<Reading> { @readings.get(place) else [] }

pub fn Range.standing(self, place: Place) -> Standing {
  claim (result == :being_missed) == @recent(place).has(:missed)
  claim (result == :fluent)
    == (not @recent(place).has(:missed) and @recent(place).count(it => it == :quick) >= 2)

  recent = @recent(place)
  if recent.is_empty() { return :unread }
  if recent.has(:missed) { return :being_missed }
  if recent.count(it => it == :quick) >= quick_readings_needed { :fluent } else { :learning }
}

// The edge notes that the range is waiting on.
pub fn Range.unsettled_edges(self) -> List<Place> {
  claim every place: Place {
    result.has(place) == (@is_edge(place) and @standing(place) != :fluent)
  }

  all_places().filter(place => @is_edge(place) and @standing(place) != :fluent)
}

// The edge notes that keep the range from widening, even on request.
pub fn Range.missed_edges(self) -> List<Place> {
  claim every place: Place {
    result.has(place) == (@is_edge(place) and @recent(place).has(:missed))
  }

  all_places().filter(place => @is_edge(place) and @standing(place) == :being_missed)
}

pub fn Range.record(edit self, place: Place, reading: Reading) {
  claim @stage == old @stage and @clef == old @clef
  claim @recent(place).last() == reading
  claim every other: Place { other == place or @recent(other) == old @recent(other) }

  // A miss is only forgotten once three more readings have followed it.
  spec before = old @recent(place)
  claim @recent(place) == before[max(0, before.size - 2)..] + [reading]

  var recent = @recent(place)
  recent.push(reading)
  @readings[place] = recent[max(0, recent.size - readings_kept)..]
}

// Opens the next notes if the edges have been read quickly enough.
pub fn Range.widen(edit self) -> Bool {
  claim identical(self, Range { ..old self, stage: @stage })
  claim @stage == old @stage + if result { 1 } else { 0 }
  spec are_edges_fluent = every place: Place {
    if old @is_edge(place) { old @standing(place) == :fluent }
  }

  claim result == (are_edges_fluent and old @stage < last_stage)

  @unsettled_edges().is_empty() and @open_more()
}

// Opens the next notes without waiting for quick readings. Nothing else changes the stage.
pub fn Range.open_more(edit self) -> Bool {
  claim identical(self, Range { ..old self, stage: @stage })
  claim @stage == old @stage + if result { 1 } else { 0 }
  spec is_held = any place: Place { old @is_edge(place) and old @recent(place).has(:missed) }
  claim result == (not is_held and old @stage < last_stage)

  if @stage == last_stage or not @missed_edges().is_empty() { return false }
  @stage += 1
  true
}

// The range grows outward from the landmarks, a step at a time.
pub proof fn each_note_opens_beside_an_open_one(clef: Clef, place: Place) {
  claim if opening_stage(clef, place) is some(stage) and stage > 0 {
    any side in [place - 1, place + 1] {
      opening_stage(clef, side) is some(before) and before < stage
    }
  }
}

pub proof fn the_lowest_and_highest_notes_are_edges(range: Range, place: Place) {
  require range.has(place)

  spec is_lowest = every other: Place {
    if range.has(other) { other >= place }
  }

  spec is_highest = every other: Place {
    if range.has(other) { other <= place }
  }

  claim if is_lowest or is_highest { range.is_edge(place) }
}
