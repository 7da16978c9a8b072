// The panel beside the music, which explains each mistake.
import browser
import icons { Icon }
import ../rules/diagnosis { Misreading }
import ../rules/notation { Clef, Cue }
import ../rules/pitch { Pitch, Place, Sign }
import ../session
import ./figure { Figure, Sample }
import ./lesson { Tip }
import ./summary { Summary }
import ./wording

pub view Coach() {
  <aside class="coach" aria-label="Coach">
    <div class="advice" role="status">
      if session.attempt.cue() is some(cue) {
        if session.mistake is some(mistake) {
          <Correction cue={cue} mistake={mistake}/>
        } else if session.attempt.is_answer_showing() {
          <Answer cue={cue}/>
        } else {
          <Tip focus={session.attempt.focus} is_grand={session.attempt.phrase.is_grand()}/>
        }
      } else {
        <Summary/>
      }
    </div>
    <div class="buttons">
      if session.attempt.is_finished() {
        <button on.click={session.play_back()}><Icon name={icons.play}/>"Hear it"</button>
        // `autofocus` could scroll the piano away from under the finger that played the last note.
        <button
          class="primary"
          on.mount={element.focus(prevent_scroll: true)}
          on.click={session.next_phrase()}
        >
          "Next phrase" <Icon name={icons.arrow_right}/>
        </button>
      } else {
        <button on.click={session.show_answer()}><Icon name={icons.lightbulb}/>"Show me"</button>
      }
    </div>
  </aside>
}

view Correction(cue: Cue, mistake: Misreading) {
  is_other_clef = mistake.cause == :other_clef
  place = if is_other_clef { cue.note.clef.twin_of(cue.note.place) } else { mistake.pitch.place }
  reading = Pitch { ..mistake.pitch, place }
  is_far_off = cue.note.clef.height_of(reading.place).abs() > 8
  differs_by_sign = reading.place == cue.note.place

  <h3 class="verdict">{wording.headline(mistake.cause)}</h3>
  <p>{wording.explain(cue, mistake, session.was_mistake_typed)}</p>
  <div class="figures">
    <div class="written">
      <OneNote
        caption="It says"
        clef={cue.note.clef}
        pitch={cue.pitch()}
        shows_natural={differs_by_sign}
      />
    </div>
    <div class="misread">
      <OneNote
        caption={if is_other_clef { "You read" } else { "You played" }}
        clef={if is_other_clef or is_far_off { cue.note.clef.other() } else { cue.note.clef }}
        pitch={reading}
        shows_natural={differs_by_sign}
      />
    </div>
  </div>
}

view Answer(cue: Cue) {
  <h3>"Play the green key"</h3>
  <p>{wording.directions(cue)}</p>
  <div class="figures"><OneNote caption="It says" clef={cue.note.clef} pitch={cue.pitch()}/></div>
}

// A key that's beyond what the drill ever writes gets no figure.
view OneNote(caption: Str, clef: Clef, pitch: Pitch, shows_natural: Bool = false) {
  place = Place.of(pitch.place) else return
  accidental: Sign? = if pitch.sign != :natural or shows_natural { pitch.sign } else { none }
  sample = Sample { place, accidental, label: "{caption} {pitch.full_name()}" }

  <Figure clef={clef} samples={[sample]}/>
}
