// The coach's tips, one for each kind of phrase.
import ../rules/focus { Focus }
import ../rules/notation { Clef, Signature, in_key }
import ../rules/pitch { Pitch, Place }
import ../rules/range { landmarks }
import ./figure { Figure, Sample }
import ./staff { signature_places }
import ./wording

// What the coach says while all is going well.
pub view Tip(focus: Focus, is_grand: Bool) {
  match focus.trap {
    none if is_grand => {
      <h3>"Play the highlighted note"</h3>
      <p>"Each staff has three landmarks. Middle C is on both, and is the gold C4."</p>
      for clef in Clef.all { <Landmarks clef={clef}/> }
    }
    none => {
      <h3>"Play the highlighted note"</h3>
      <p>"Middle C is the gold C4 on the piano. Find each note from these three landmarks."</p>
      <Landmarks clef={focus.clef}/>
    }
    some(:line) => {
      <h3>"Count from a landmark"</h3>
      <p>"Line to space is the next white key. Line to line, or space to space, skips one."</p>
      <Landmarks clef={focus.clef}/>
    }
    some(:clef) => {
      <h3>"Look at the clef first"</h3>
      <p>"The treble clef curls around the G line. The bass clef's dots hug the F line."</p>
      <div class="figures">
        <Figure clef={:treble} samples={[landmark(4)]}/>
        <Figure clef={:bass} samples={[landmark(-4)]}/>
      </div>
    }
    some(:signature) => <SignatureTip clef={focus.clef} signature={focus.signature}/>
    some(:accidental) if focus.is_from_other_staff() => <StaffTip focus={focus}/>
    some(:accidental) if focus.carry is not none => <CarryTip focus={focus}/>
    some(:accidental) => <AccidentalTip clef={focus.clef}/>
  }
}

fn landmark(place: Place) -> Sample { Sample { place, label: wording.landmark_name(place) } }

view Landmarks(clef: Clef) {
  <div class="figures"><Figure clef={clef} samples={landmarks(clef).map(landmark)}/></div>
}

view SignatureTip(clef: Clef, signature: Signature) {
  places = signature_places(clef, signature)
  names = places.map(place => in_key(place, signature).name())
  first = places.first() else return
  octaves = [first, if clef.height_of(first) > 0 { first - 7 } else { first + 7 }]
  samples = octaves.map(place => Sample { place, label: in_key(place, signature).full_name() })

  <h3>"This key has {names.join(", ")}"</h3>
  <p>"The signs beside the clef apply in every bar, and in every octave."</p>
  <div class="figures"><Figure clef={clef} signature={signature} samples={samples}/></div>
}

view AccidentalTip(clef: Clef) {
  place: Place = if clef == :treble { 3 } else { -4 }
  samples = [
    Sample { place, accidental: :sharp, label: "F♯" },
    Sample { place: place + 1, label: "G" },
    Sample { place, label: "still F♯" },
  ]

  <h3>"A sign lasts for its bar"</h3>
  <p>"A sharp, flat or natural holds for its line or space until the next barline."</p>
  <div class="figures"><Figure clef={clef} samples={samples}/></div>
}

// The note that has the sign, and then the note that the sign doesn't reach.
fn carry_samples(focus: Focus) -> (Sample, Sample) {
  source = Pitch { place: focus.source_place(), sign: focus.sign }
  (
    Sample { place: focus.source_place(), accidental: focus.sign, label: source.full_name() },
    Sample {
      place: focus.place,
      label: in_key(focus.place, focus.signature).full_name(),
      starts_bar: focus.carry == :past_barline,
    },
  )
}

view CarryTip(focus: Focus) {
  (source, later) = carry_samples(focus)
  sign = focus.sign

  if later.starts_bar {
    <h3>"The barline ends a sign"</h3>
    <p>
      "A {sign.name} beside a note stops at the barline. The next bar goes back to the key signature."
    </p>
  } else {
    <h3>"A sign stays in its octave"</h3>
    <p>
      "A {sign.name} beside a note is only for that line or space. Other octaves follow the key signature."
    </p>
  }
  <div class="figures">
    <Figure clef={focus.clef} signature={focus.signature} samples={[source, later]}/>
  </div>
}

view StaffTip(focus: Focus) {
  (source, later) = carry_samples(focus)
  (from, to) = (wording.staff_name(focus.source_clef()), wording.staff_name(focus.clef))

  <h3>"A sign stays on its staff"</h3>
  <p>
    "A {focus.sign.name} on the {from} staff never reaches the {to} one, even at the same pitch."
  </p>
  <div class="figures">
    <NoteOnStaff clef={focus.source_clef()} signature={focus.signature} sample={source}/>
    <NoteOnStaff clef={focus.clef} signature={focus.signature} sample={later}/>
  </div>
}

view NoteOnStaff(clef: Clef, signature: Signature, sample: Sample) {
  label = "{wording.staff_name(clef)} {sample.label}"

  <Figure clef={clef} signature={signature} samples={[Sample { ..sample, label }]}/>
}
