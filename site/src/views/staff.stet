// The parts of a staff, to draw inside an <svg>. The middle line is at y = 0.
import ../rules/notation { Clef, Note, Signature }
import ../rules/pitch { Letter, Sign, letter_at }
import ./glyphs

pub const signature_spacing = 10

pub fn y_of(clef: Clef, place: Int) -> Int { -5 * clef.height_of(place) }

pub view StaffLines(width: Int) {
  <path class="staff-lines" d={[-20, -10, 0, 10, 20].map(y => "M0 {y}h{width}").join("")}/>
}

// The treble clef curls round the G line, and the bass clef's dots straddle the F line.
pub view ClefSign(clef: Clef, x: Int, scale: F64 = 1.0, is_lit: Bool = false) {
  (outline, y) = if clef == :treble { (glyphs.treble_clef, 10) } else { (glyphs.bass_clef, -10) }

  <path class="clef" class.lit={is_lit} d={outline} transform="translate({x} {y}) scale({scale})"/>
}

table outline_of(sign: Sign) -> Str {
  :flat    => glyphs.flat
  :natural => glyphs.natural
  :sharp   => glyphs.sharp
}

pub view SignSymbol(sign: Sign, x: Int, y: Int, is_lit: Bool = false) {
  <path class="sign" class.lit={is_lit} d={outline_of(sign)} transform="translate({x} {y})"/>
}

// Where custom puts a key signature's signs, from left to right.
pub fn signature_places(clef: Clef, signature: Signature) -> List<Int> {
  in_treble = if signature > 0 { [10, 7, 11, 8] } else { [6, 9, 5, 8] }
  in_treble[..signature.abs()].map(place => if clef == :treble { place } else { place - 14 })
}

pub view KeySignature(clef: Clef, signature: Signature, x: Int, lit: Letter? = none) {
  <g class="signature">
    for index, place in signature_places(clef, signature) key index {
      <SignSymbol
        sign={if signature > 0 { :sharp } else { :flat }}
        x={x + index * signature_spacing}
        y={y_of(clef, place)}
        is_lit={lit == letter_at(place)}
      />
    }
  </g>
}

pub view TimeSignature(x: Int) {
  <g class="meter">
    for y in [-10, 10] { <path d={glyphs.four} transform="translate({x} {y})"/> }
  </g>
}

view LedgerLines(x: Int, y: Int) {
  for distance in 30..=y.abs() by 10 {
    <path class="ledger" d="M{x - 10} {if y < 0 { -distance } else { distance }}h20"/>
  }
}

pub view NoteHead(x: Int, y: Int, is_hollow: Bool = false) {
  outline = if is_hollow { glyphs.hollow_head } else { glyphs.filled_head }

  <LedgerLines x={x} y={y}/>
  <path class="head" d={outline} transform="translate({x} {y})"/>
}

pub view NoteSymbol(note: Note, x: Int, is_sign_lit: Bool = false) {
  y = y_of(note.clef, note.place)

  <NoteHead x={x} y={y} is_hollow={note.beats > 1}/>

  // A stem points up from below the middle line, and otherwise down.
  <path class="stem" d="M{x} {y}{if y > 0 { "m5.6-1.5v-33" } else { "m-5.6 1.5v33" }}"/>

  // A dot always sits in a space.
  if note.beats == 3 {
    <circle cx={x + 12} cy={if y % 10 == 0 { y - 5 } else { y }} r="1.8"/>
  }
  if note.accidental is some(sign) {
    <SignSymbol sign={sign} x={x - 15} y={y} is_lit={is_sign_lit}/>
  }
}
