// The phrase that's being played, marked as far as the reader has got.
import ../rules/attempt { Attempt, Outcome }
import ../rules/diagnosis { Trap }
import ../rules/notation { Cue, Phrase, home_note }
import ./spacing { signature_x, space_out, staff_width }
import ./staff { ClefSign, KeySignature, NoteMark, StaffLines }

pub fn describe(phrase: Phrase) -> Text {
  (first, second) = (phrase.first.clef, phrase.second.clef)
  change = if first == second { "" } else { " then {second.name}" }
  "{first.label}{change} clef, {home_note(phrase.signature).name()} major"
}

// The class that gives an element a trap's color.
pub table tint(trap: Trap?) -> Literal {
  some(:clef)       => "trap-clef"
  some(:line)       => "trap-line"
  some(:signature)  => "trap-signature"
  some(:accidental) => "trap-accidental"
  none              => "trap-none"
}

pub fn seconds(ms: Int) -> Text { "{(F64(ms) / 1000.0).to_fixed(1)} s" }

pub view Score(attempt: Attempt) {
  live phrase = attempt.phrase
  live spaced = space_out(@phrase)

  <svg class="score" viewBox="0 -52 {staff_width} 128" role="img" aria-label={describe(@phrase)}>
    if @spaced.notes.get(attempt.played.size) is some(x) {
      <rect class="cursor" x={x - 12} y="-49" width="24" height="98" rx="7"/>
    }
    <Frame phrase={@phrase} barline={@spaced.barline}/>
    <g class="notes">
      for index, cue in @phrase.cues() key index {
        <MarkedNote cue={cue} x={@spaced.notes[index]} outcome={attempt.played.get(index)}/>
      }
    </g>
  </svg>
}

// All of the staff but its notes.
view Frame(phrase: Phrase, barline: Int) {
  <StaffLines width={staff_width}/>
  <path class="barlines" d="M{barline} -20h1v40h-1ZM{staff_width - 8} -20h1v40h-1Zm4 0h4v40h-4Z"/>
  <g class="first-clef"><ClefSign clef={phrase.first.clef} x={6}/></g>
  <KeySignature clef={phrase.first.clef} signature={phrase.signature} x={signature_x}/>
  if phrase.second.clef != phrase.first.clef {
    <g class="second-clef"><ClefSign clef={phrase.second.clef} x={barline - 28} scale={0.85}/></g>
  }
}

// Once a note has been played, it has its name and its time under it.
view MarkedNote(cue: Cue, x: Int, outcome: Outcome?) {
  <g
    class="note {tint(outcome?.trap())}"
    class.clean={outcome?.is_missed() == false}
    class.missed={outcome?.is_missed() == true}
  >
    <NoteMark note={cue.note} clef={cue.clef} x={x}/>
    if outcome is some(done) {
      <text class="name" x={x} y="61">{cue.pitch().full_name()}</text>
      <text class="time" x={x} y="72">
        if done.is_missed() { "missed" } else { {seconds(done.time.ms())} }
      </text>
    }
  </g>
}
