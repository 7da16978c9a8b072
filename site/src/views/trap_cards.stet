// A card for each trap, with how often it has caught the reader.
import ../preferences
import ../rules/diagnosis { Trap }
import ../rules/planner { Clefs, choice_awaited }
import ../rules/progress { Progress }
import ../rules/waiting { WaitingSlip }
import ../session
import ./tint { tint }

table card_for(trap: Trap) -> (Str, Str) {
  :clef       => ("Clef mix-ups", "The right line, read in the other clef.")
  :line       => ("Miscounted lines", "A step or a line too high or low.")
  :signature  => ("Key signatures", "A sharp or flat by the clef, forgotten.")
  :accidental => ("Accidentals", "A sign dropped early, or held too long.")
}

pub view TrapCards() {
  <section class="traps" aria-label="Your slips">
    for trap in Trap.all { <TrapCard trap={trap} progress={session.progress}/> }
  </section>
}

// The music may have been scrolled out of sight, and the focus brings it back.
fn practice(trap: Trap) {
  session.practice(trap)
  Window.focus("sheet")
}

// What a card says beside its button, while its trap has a slip waiting.
fn waiting_status(waiting: WaitingSlip, clefs: Clefs) -> Text {
  match choice_awaited(waiting.focus, clefs) {
    none => "{waiting.phrases_left.with_noun("clean phrase", "clean phrases")} to go"
    some(:grand) => "Waiting for the grand staff"
    some(awaited) => "Waiting for the {awaited.name} clef"
  }
}

view TrapCard(trap: Trap, progress: Progress) {
  (title, meaning) = card_for(trap)
  count = progress.slip_count(trap)
  total = Trap.all.sum(other => progress.slip_count(other))

  <article class="panel {tint(trap)}">
    <header><h2>{title}</h2><strong>{count.with_noun("slip", "slips")}</strong></header>
    <div class="share"><div style.width="{100 * count / max(total, 1)}%"></div></div>
    <p class="muted">{meaning}</p>
    <footer>
      <button class="small" aria-label="Practice {title.lower_ascii()}" on.click={practice(trap)}>
        "Practice"
      </button>
      if progress.waiting_slip(trap) is some(waiting) {
        <span>{waiting_status(waiting, preferences.chosen.clefs)}</span>
      }
    </footer>
  </article>
}
