// The phrase that's being played, marked as far as the reader has got.
import ../rules/attempt { Attempt, Outcome }
import ../rules/diagnosis { Misreading, Trap }
import ../rules/notation { Cue, Note, Phrase, home_note }
import ../rules/pitch { letter_at }
import ./clue { clue_for }
import ./spacing { meter_x, signature_x, space_out, staff_width }
import ./staff { ClefSign, KeySignature, NoteMark, StaffLines, TimeSignature, y_of }

pub fn describe(phrase: Phrase) -> Text {
  (first, second) = (phrase.first.clef(), phrase.second.clef())
  change = if first == second { "" } else { " then {second.name}" }
  "{first.label}{change} clef, {home_note(phrase.signature).name()} major"
}

// The class that gives an element a trap's color.
pub table tint(trap: Trap?) -> Literal {
  some(:clef)       => "trap-clef"
  some(:line)       => "trap-line"
  some(:signature)  => "trap-signature"
  some(:accidental) => "trap-accidental"
  none              => "trap-none"
}

pub fn seconds(ms: Int) -> Text { "{(F64(ms) / 1000.0).to_fixed(1)} s" }

pub view Score(attempt: Attempt, mistake: Misreading?, sounding: Int?) {
  live phrase = attempt.phrase
  live spaced = space_out(@phrase)
  live clue = clue_for(attempt, mistake, @spaced)

  <svg class="score" viewBox="0 -60 {staff_width} 141" role="img" aria-label={describe(@phrase)}>
    current = sounding else attempt.played.size
    if @spaced.notes.get(current) is some(x) { <Cursor note={@phrase.cue(current).note} x={x}/> }
    if @clue is some(clue) {
      <rect
        class="clue"
        x={clue.from}
        y={clue.y - 4}
        width={clue.to - clue.from}
        height="8"
        rx="2"
      />
    }
    <Frame
      phrase={@phrase}
      barline={@spaced.barline}
      cue={attempt.cue()}
      trap={mistake?.cause.trap}
    />
    <g class="notes">
      for index, cue in @phrase.cues() key index {
        <MarkedNote
          cue={cue}
          x={@spaced.notes[index]}
          outcome={attempt.played.get(index)}
          is_sign_lit={@clue?.source == index}
        />
      }
    </g>
  </svg>
}

// It spans the note's staff, and stretches to take in its ledger lines and its accidental.
view Cursor(note: Note, x: Int) {
  y = y_of(note.clef, note.place)
  left = x - if note.accidental is none { 12 } else { 22 }
  (top, bottom) = (min(-38, y - 20), max(38, y + 16))

  <rect class="cursor" x={left} y={top} width={x + 12 - left} height={bottom - top} rx="7"/>
}

// All of the staff but its notes. If `trap` has just caught the reader on `cue`, the clef or the
// sign that they missed is lit.
view Frame(phrase: Phrase, barline: Int, cue: Cue?, trap: Trap?) {
  (first, second) = (phrase.first.clef(), phrase.second.clef())
  lit_clef = if trap == :clef { cue?.note.clef } else { none }
  lit_letter = if trap == :signature { cue.map(it => letter_at(it.note.place)) } else { none }

  <StaffLines width={staff_width}/>
  <path class="barlines" d="M{barline} -20h1v40h-1ZM{staff_width - 8} -20h1v40h-1Zm4 0h4v40h-4Z"/>
  <g class="first-clef"><ClefSign clef={first} x={6} is_lit={lit_clef == first}/></g>
  <KeySignature clef={first} signature={phrase.signature} x={signature_x} lit={lit_letter}/>
  <TimeSignature x={meter_x(phrase.signature)}/>
  if second != first {
    <g class="second-clef">
      <ClefSign clef={second} x={barline - 28} scale={0.85} is_lit={lit_clef == second}/>
    </g>
  }
}

// Once a note has been played, it has its name and its time under it.
view MarkedNote(cue: Cue, x: Int, outcome: Outcome?, is_sign_lit: Bool) {
  <g
    class="note {tint(outcome?.trap())}"
    class.clean={outcome?.is_missed() == false}
    class.missed={outcome?.is_missed() == true}
  >
    <NoteMark note={cue.note} x={x} is_sign_lit={is_sign_lit}/>
    if outcome is some(done) {
      <text class="name" x={x} y="67">{cue.pitch().full_name()}</text>
      <text class="time" x={x} y="78">
        if done.is_missed() { "missed" } else { {seconds(done.time.ms())} }
      </text>
    }
  </g>
}
