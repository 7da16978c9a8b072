// The panel beside the music, which explains each wrong key.
import browser
import icons { Icon }
import ../rules/diagnosis { Misreading }
import ../rules/notation { Clef, Cue }
import ../rules/pitch { Pitch, Place, Sign }
import ../session
import ./figure { Figure, Sample }
import ./summary { Summary }
import ./tips { Tip }
import ./wording

pub view Coach() {
  <aside class="coach" aria-label="Coach">
    <div class="advice" role="status">
      if session.attempt.cue() is some(cue) {
        if session.wrong_key is some(wrong) {
          <Correction cue={cue} misreading={wrong.misreading} was_typed={wrong.was_typed}/>
        } else if session.attempt.is_answer_showing() {
          <Answer cue={cue}/>
        } else {
          <Tip focus={session.attempt.focus} is_grand={session.attempt.phrase.is_grand()}/>
        }
      } else {
        <Summary/>
      }
    </div>
    <div class="buttons">
      if session.attempt.is_finished() {
        <button on.click={session.play_back()}><Icon name={icons.play}/>"Hear it"</button>
        // `autofocus` could scroll the piano away from under the finger that played the last note.
        <button
          class="primary"
          on.mount={element.focus(prevent_scroll: true)}
          on.click={session.next_phrase()}
        >
          "Next phrase" <Icon name={icons.arrow_right}/>
        </button>
      } else {
        <button on.click={session.show_answer()}><Icon name={icons.lightbulb}/>"Show me"</button>
      }
    </div>
  </aside>
}

view Correction(cue: Cue, misreading: Misreading, was_typed: Bool) {
  is_other_clef = misreading.cause == :other_clef
  place = if is_other_clef { cue.note.clef.twin_of(cue.note.place) } else { misreading.pitch.place }
  taken_for = Pitch { ..misreading.pitch, place }
  is_far_off = cue.note.clef.height_of(taken_for.place).abs() > 8
  differs_by_sign = taken_for.place == cue.note.place

  <h3 class="verdict">{wording.headline(misreading.cause)}</h3>
  <p>{wording.explain(cue, misreading, was_typed)}</p>
  <div class="figures">
    <div class="written">
      <OneNote
        caption="It says"
        clef={cue.note.clef}
        pitch={cue.pitch()}
        shows_natural={differs_by_sign}
      />
    </div>
    <div class="misread">
      <OneNote
        caption={if is_other_clef { "You read" } else { "You played" }}
        clef={if is_other_clef or is_far_off { cue.note.clef.other() } else { cue.note.clef }}
        pitch={taken_for}
        shows_natural={differs_by_sign}
      />
    </div>
  </div>
}

view Answer(cue: Cue) {
  <h3>"Play the green key"</h3>
  <p>{wording.directions(cue)}</p>
  <div class="figures"><OneNote caption="It says" clef={cue.note.clef} pitch={cue.pitch()}/></div>
}

// A key that's beyond what the drill ever writes gets no figure.
view OneNote(caption: Str, clef: Clef, pitch: Pitch, shows_natural: Bool = false) {
  place = Place.of(pitch.place) else return
  accidental: Sign? = if pitch.sign != :natural or shows_natural { pitch.sign } else { none }
  sample = Sample { place, accidental, label: "{caption} {pitch.full_name()}" }

  <Figure clef={clef} samples={[sample]}/>
}
