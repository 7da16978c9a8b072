import ./session
import ./views/piano { Piano }
import ./views/score { Score, tint }

view Page() {
  attempt = session.attempt

  <main>
    <header class="masthead"><h1>"Reading Notes " <em>"on the Staff"</em></h1></header>
    <div class={tint(session.mistake?.cause.trap)}>
      <section class="stand" aria-label="Music">
        <div class="sheet"><Score attempt={attempt}/></div>
        if attempt.is_finished() {
          <button class="primary" autofocus on.click={session.next_phrase()}>"Next phrase"</button>
        } else {
          <button on.click={session.show_answer()}>"Show me"</button>
        }
      </section>
      <Piano
        answer={if attempt.is_answer_showing() { attempt.cue()?.key() } else { none }}
        wrong={session.mistake?.pitch.key()}
        on.press={session.press(value)}
      />
    </div>
  </main>
}
