import ./pitch { Pitch }
import ./pupil { range_at }
import ./shorthand { place_of }

fn names(places: [Place]) -> Text { places.map(place => Pitch { place }.full_name()).join(" ") }

fn read_all(edit range: Range, reading: Reading) {
  for place in range.places() { range.record(place, reading) }
}

test "each clef starts with its three landmarks, and grows around them" {
  expect names(Range(:treble).places()) == "C4 G4 C5"
  expect names(Range(:bass).places()) == "C3 F3 C4"
  expect names(range_at(:treble, 1).places()) == "C4 F4 G4 A4 C5"
  expect names(range_at(:bass, 2).places()) == "C3 D3 E3 F3 G3 B3 C4"
  expect range_at(:bass, last_stage).places().size == 17
}

test "the edges are the notes with a closed neighbor" {
  early = range_at(:treble, 1)
  expect names(early.places().filter(place => early.is_edge(place))) == "C4 F4 A4 C5"
  later = range_at(:treble, 4)
  expect names(later.places().filter(place => later.is_edge(place))) == "B3 E5"
}

test "right but slow reading doesn't widen the range, and quick reading does" {
  var range = Range(:treble)
  for _ in 0..10 { read_all(edit range, :slow) }
  read_all(edit range, :quick)
  expect not range.widen()
  read_all(edit range, :quick)
  expect range.widen()
}

test "a missed edge note holds the range until it's been read right three times" {
  var range = Range(:bass)
  read_all(edit range, :quick)
  read_all(edit range, :quick)
  range.record(place_of("C3"), :missed)
  for _ in 0..3 {
    expect not range.widen()
    range.record(place_of("C3"), :quick)
  }

  expect range.widen()
}

test "every stage has a new edge to learn, so none is skipped" {
  var range = range_at(each(Clef.treble, Clef.bass), each(0..=last_stage))
  expect not range.widen()
}

test "asking opens one step at a time with nothing read, until every note is open" {
  var range = Range(:treble)
  for step in ["F4 A4", "D4 B4", "E4 D5", "B3 E5", "A3 F5", "G5", "A5", "B5", "C6"] {
    before = range.places()
    expect range.open_more()
    expect names(range.places().filter(place => not before.has(place))) == step
  }

  expect not range.open_more() and range.places().size == 17
}

test "a missed edge note refuses a request until it's been read right three times, however slowly" {
  var range = range_at(:treble, 1)
  edge = place_of(each("C4", "F4", "A4", "C5"))
  range.record(edge, :missed)
  for _ in 0..3 {
    expect not range.open_more() and range.stage == 1
    range.record(edge, :slow)
  }

  expect range.open_more()
}

test "a miss that isn't at an edge doesn't refuse a request" {
  var range = range_at(:treble, 1)
  range.record(place_of("G4"), :missed)
  expect range.open_more()
}
