// The phrase that's being played, marked as far as the reader has got.
import ../rules/attempt { Attempt, Outcome }
import ../rules/diagnosis { Misreading, Trap }
import ../rules/notation { Clef, Cue, Note, Phrase }
import ../rules/pitch { letter_at }
import ./clue { clue_for }
import ./glyphs
import ./spacing {
  changes_clef, meter_x, signature_x, space_out, staff_distance, staff_width, staff_y,
}
import ./staff { ClefSign, KeySignature, NoteSymbol, StaffLines, TimeSignature, y_of }
import ./tint { tint }
import ./wording { describe, seconds }

// A grand staff also needs room for its brace, and for names above it.
fn view_box(phrase: Phrase) -> Text {
  (left, top) = if phrase.is_grand() { (-14, -87) } else { (0, -60) }
  "{left} {top} {staff_width - left} {staff_y(phrase, :bass) + 81 - top}"
}

pub view Score(attempt: Attempt, misreading: Misreading?, sounding: Int?) {
  live phrase = attempt.phrase
  live spaced = space_out(@phrase)
  live clue = clue_for(attempt, misreading, @spaced)

  <svg
    class="score"
    class.grand={@phrase.is_grand()}
    viewBox={view_box(@phrase)}
    role="img"
    aria-label={describe(@phrase)}
  >
    current = sounding else attempt.played.size
    if @spaced.notes.get(current) is some(x) {
      note = @phrase.cue(current).note
      <Cursor note={note} x={x} middle={staff_y(@phrase, note.clef)}/>
    }
    if @clue is some(clue) {
      <rect
        class="clue"
        x={clue.from}
        y={clue.y - 4}
        width={clue.to - clue.from}
        height="8"
        rx="2"
      />
    }
    <Frame
      phrase={@phrase}
      barline={@spaced.barline}
      cue={attempt.cue()}
      trap={misreading?.cause.trap}
    />
    <g class="notes">
      for index, cue in @phrase.cues() key index {
        <MarkedNote
          cue={cue}
          x={@spaced.notes[index]}
          middle={staff_y(@phrase, cue.note.clef)}
          is_named_above={@phrase.is_grand() and cue.note.clef == :treble}
          outcome={attempt.played.get(index)}
          is_sign_lit={@clue?.source == index}
        />
      }
    </g>
  </svg>
}

// It spans the note's staff, and stretches to take in its ledger lines and its accidental.
view Cursor(note: Note, x: Int, middle: Int) {
  y = y_of(note.clef, note.place)
  left = x - if note.accidental is none { 12 } else { 22 }
  (top, bottom) = (min(-38, y - 20), max(38, y + 16))

  <rect
    class="cursor"
    x={left}
    y={middle + top}
    width={x + 12 - left}
    height={bottom - top}
    rx="7"
  />
}

// All of the music but its notes. If `trap` has just caught the reader on `cue`, the clef or the
// sign that they missed is lit.
view Frame(phrase: Phrase, barline: Int, cue: Cue?, trap: Trap?) {
  lit_clef = if trap == :clef { cue?.note.clef } else { none }
  lit_letter = if trap == :signature { cue.map(it => letter_at(it.note.place)) } else { none }
  clefs: List<Clef> = if phrase.is_grand() { [:treble, :bass] } else { [phrase.first.clef()] }
  height = 40 + staff_y(phrase, :bass)

  for index, clef in clefs key index {
    <g class="staff" transform="translate(0 {staff_y(phrase, clef)})">
      <StaffLines width={staff_width}/>
      <g class="first-clef"><ClefSign clef={clef} x={6} is_lit={lit_clef == clef}/></g>
      <KeySignature
        clef={clef}
        signature={phrase.signature}
        x={signature_x}
        lit={if cue?.note.clef == clef { lit_letter } else { none }}
      />
      <TimeSignature x={meter_x(phrase.signature)}/>
    </g>
  }
  <path
    class="barlines"
    d="M{barline} -20h1v{height}h-1ZM{staff_width - 8} -20h1v{height}h-1Zm4 0h4v{height}h-4Z"
  />
  if phrase.is_grand() {
    <g class="brace">
      for way in [1, -1] {
        <path d={glyphs.half_brace} transform="translate(-2 {staff_distance / 2}) scale(1 {way})"/>
      }
      <path d="M0 -20h1v{height}h-1Z"/>
    </g>
  }
  if changes_clef(phrase) {
    second = phrase.second.clef()
    <g class="second-clef">
      <ClefSign clef={second} x={barline - 28} scale={0.85} is_lit={lit_clef == second}/>
    </g>
  }
}

// Once a note has been played, it has its name and its time under it. An upper staff's go above,
// which leaves the gap between the staves to the notes.
view MarkedNote(
  cue: Cue,
  x: Int,
  middle: Int,
  is_named_above: Bool,
  outcome: Outcome?,
  is_sign_lit: Bool,
) {
  name_y = if is_named_above { -74 } else { 67 }

  <g
    class="note {tint(outcome?.trap())}"
    class.clean={outcome?.is_missed() == false}
    class.missed={outcome?.is_missed() == true}
    transform="translate(0 {middle})"
  >
    <NoteSymbol note={cue.note} x={x} is_sign_lit={is_sign_lit}/>
    if outcome is some(done) {
      <text class="name" x={x} y={name_y}>{cue.pitch().full_name()}</text>
      <text class="time" x={x} y={name_y + 11}>
        if done.is_missed() { "missed" } else { {seconds(done.time.ms())} }
      </text>
    }
  </g>
}
