// A musician for the page tests. It reads the phrase from the shapes and positions in the drawing,
// and shares no code with the rules, so it would notice if the two disagreed.
import test_tabs { BrowserTab, css }
import ../views/glyphs

const letters = ["C", "D", "E", "F", "G", "A", "B"]
const semitones = [0, 2, 4, 5, 7, 9, 11]

// `step` counts white keys up from C0. `shift` is in semitones, and is what the note really gets,
// whereas `signature_shift` is what the key signature alone would give it.
pub data Seen {
  is_treble: Bool,
  step: Int,
  shift: Int,
  signature_shift: Int,
  has_accidental: Bool,
  bar: Int,
}

pub fn white_key(step: Int) -> Int { 12 + 12 * (step / 7) + semitones[step % 7] }

pub fn step_name(step: Int) -> Text { "{letters[step % 7]}{step / 7}" }

pub fn Seen.key(self) -> Int { white_key(@step) + @shift }

pub fn Seen.name(self) -> Text {
  "{letters[@step % 7]}{["♭", "", "♯"][@shift + 1]}{@step / 7}"
}

fn attribute_of(tab: BrowserTab, selector: Str, name: Str) -> Text {
  tab.attribute(css(selector), name) else panic("{selector} has no {name}")
}

fn number(text: Str) -> Int { text.to_int() else panic("{text} isn't a number") }

// Where a symbol is drawn, from a transform that begins "translate(x y)".
pub fn position(tab: BrowserTab, selector: Str) -> (Int, Int) {
  transform = attribute_of(tab, selector, "transform")
  (x, y) = transform["translate(".size..].cut(')').0.cut(' ')
  (number(x), number(y else ""))
}

fn shift_of(tab: BrowserTab, selector: Str) -> Int {
  outline = attribute_of(tab, selector, "d")
  if outline == glyphs.sharp { 1 } else if outline == glyphs.flat { -1 } else { 0 }
}

pub fn is_treble_clef(tab: BrowserTab, selector: Str) -> Bool {
  attribute_of(tab, selector, "d") == glyphs.treble_clef
}

// The middle line is B4 in the treble clef, and D3 in the bass.
pub fn step_at(y: Int, is_treble: Bool) -> Int {
  (if is_treble { 34 } else { 22 }) - y / 5
}

// The shift that the key signature gives each letter, on the first staff or the second.
pub fn read_signature(tab: BrowserTab, nth_staff: Int = 1) -> List<Int> {
  var shifts = List.filled(7, 0)
  staff = staff_selector(nth_staff)
  is_treble = is_treble_clef(tab, "{staff} .clef")
  for nth in 1..=tab.count(css("{staff} .signature .sign")) {
    sign = "{staff} .signature .sign:nth-child({nth})"
    shifts[step_at(position(tab, sign).1, is_treble) % 7] = shift_of(tab, sign)
  }

  shifts
}

pub fn staff_selector(nth: Int) -> Text { ".score > :nth-child({nth} of .staff)" }

// `middle` is the height of the middle line.
data Staff { middle: Int, is_treble: Bool, signature: List<Int> }

fn read_staves(tab: BrowserTab) -> List<Staff> {
  var staves = List<Staff>()
  for nth in 1..=tab.count(css(".score .staff")) {
    staves.push(Staff {
      middle: position(tab, staff_selector(nth)).1,
      is_treble: is_treble_clef(tab, "{staff_selector(nth)} .clef"),
      signature: read_signature(tab, nth_staff: nth),
    })
  }

  staves
}

pub fn barline_of(tab: BrowserTab) -> Int {
  number(attribute_of(tab, ".score .barlines", "d")[1..].cut(' ').0)
}

pub fn read_score(tab: BrowserTab) -> List<Seen> {
  staves = read_staves(tab)
  barline = barline_of(tab)
  changes_clef = tab.count(css(".score .second-clef")) == 1
  var seen = List<Seen>(), accidentals = Map<(Bool, Int), Int>()
  for nth in 1..=tab.count(css(".score .note")) {
    note = ".score .note:nth-child({nth})"
    drop = position(tab, note).1
    (x, head_y) = position(tab, "{note} .head")
    (y, is_late) = (drop + head_y, x > barline)

    // A note belongs to the staff that it's nearest to.
    staff = staves.min_by(it => (y - it.middle).abs()) else panic("there's no staff")
    is_treble = if is_late and changes_clef {
      is_treble_clef(tab, ".score .second-clef .clef")
    } else {
      staff.is_treble
    }

    has_accidental = tab.count(css("{note} .sign")) == 1
    if has_accidental {
      accidentals[(is_late, drop + position(tab, "{note} .sign").1)] = shift_of(tab, "{note} .sign")
    }

    step = step_at(y - staff.middle, is_treble)
    signature_shift = staff.signature[step % 7]
    shift = accidentals.get((is_late, y)) else signature_shift
    seen.push(Seen {
      is_treble,
      step,
      shift,
      signature_shift,
      has_accidental,
      bar: if is_late { 2 } else { 1 },
    })
  }

  seen
}
