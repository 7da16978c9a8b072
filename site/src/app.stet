import ./session
import ./views/coach { Coach }
import ./views/lesson { LessonHeading }
import ./views/piano { Piano }
import ./views/score { Score, tint }

view Page() {
  attempt = session.attempt

  <main>
    <header class="masthead"><h1>"Reading Notes " <em>"on the Staff"</em></h1></header>
    <div class="instrument {tint(session.mistake?.cause.trap)}">
      <section class="sheet" aria-label="Music">
        <LessonHeading/>
        <Score attempt={attempt} mistake={session.mistake}/>
      </section>
      <Coach/>
      <Piano
        answer={if attempt.is_answer_showing() { attempt.cue()?.key() } else { none }}
        wrong={session.mistake?.pitch.key()}
        on.press={session.press(value)}
      />
    </div>
  </main>
}
