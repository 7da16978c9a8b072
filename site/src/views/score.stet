// The phrase that's being played.
import ../rules/attempt { Attempt }
import ../rules/notation { Phrase, home_note }
import ./spacing { signature_x, space_out, staff_width }
import ./staff { ClefSign, KeySignature, NoteMark, StaffLines }

pub fn describe(phrase: Phrase) -> Text {
  (first, second) = (phrase.first.clef, phrase.second.clef)
  clefs = if first == second {
    "{first.label} clef"
  } else {
    "{first.label} then {second.name} clef"
  }

  "{clefs}, {home_note(phrase.signature).name()} major"
}

pub view Score(attempt: Attempt) {
  live phrase = attempt.phrase
  live spaced = space_out(@phrase)

  <svg class="score" viewBox="0 -52 {staff_width} 128" role="img" aria-label={describe(@phrase)}>
    <StaffLines width={staff_width}/>
    <path
      class="barlines"
      d="M{@spaced.barline} -20h1v40h-1ZM{staff_width - 8} -20h1v40h-1Zm4 0h4v40h-4Z"
    />
    <g class="first-clef"><ClefSign clef={@phrase.first.clef} x={6}/></g>
    <KeySignature clef={@phrase.first.clef} signature={@phrase.signature} x={signature_x}/>
    if @phrase.second.clef != @phrase.first.clef {
      <g class="second-clef">
        <ClefSign clef={@phrase.second.clef} x={@spaced.barline - 28} scale={0.85}/>
      </g>
    }
    <g class="notes">
      for index, cue in @phrase.cues() key index {
        <g class="note"><NoteMark note={cue.note} clef={cue.clef} x={@spaced.notes[index]}/></g>
      }
    </g>
  </svg>
}
