// A scrap of staff with a few named notes on it, to illustrate a point.
import ../rules/notation { Clef, Note, Signature }
import ../rules/pitch { Place, Sign }
import ./staff { ClefSign, KeySignature, NoteSymbol, StaffLines, signature_spacing }

pub data Sample { place: Place, accidental: Sign? = none, label: Text, starts_bar: Bool = false }

const clef_width = 40
const note_width = 56

pub view Figure(clef: Clef, samples: [Sample], signature: Signature = 0) {
  start = clef_width + signature_spacing * signature.abs()
  width = start + note_width * samples.size
  labels = samples.map(sample => sample.label).join(", ")

  <svg
    class="figure"
    viewBox="0 -54 {width} 124"
    role="img"
    aria-label="{clef.label} clef: {labels}"
  >
    <StaffLines width={width}/>
    <ClefSign clef={clef} x={4}/>
    <KeySignature clef={clef} signature={signature} x={clef_width + 3}/>
    for index, sample in samples key index {
      x = start + note_width * index + note_width / 2
      if sample.starts_bar {
        <path class="barline" d="M{x - note_width / 2} -20h1v40h-1Z"/>
      }
      <NoteSymbol note={Note { clef, place: sample.place, accidental: sample.accidental }} x={x}/>
      <text x={if samples.size == 1 { width / 2 } else { x }} y="66">
        {sample.label}
      </text>
    }
  </svg>
}
