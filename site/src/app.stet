import site
import widgets/dialog
import widgets/toasts
import widgets/tooltips
import ./midi_port { BrowserMidi, Midi }
import ./rules/attempt { Attempt }
import ./session
import ./typing
import ./views/coach { Coach }
import ./views/lesson { LessonHeading }
import ./views/pace_chart { PaceChart }
import ./views/piano { Piano }
import ./views/range_map { RangeMap }
import ./views/score { Score }
import ./views/tint { tint }
import ./views/toolbar { Toolbar }
import ./views/trap_cards { TrapCards }

const config = site.Config { base: "./", permissions: [:feature(:midi)] }

with Midi = BrowserMidi {}

// However a key reaches the page, it's marked in the one place that asks if the music can be seen.
claim never uses Attempt.mark except [session.mark_key]

view Page() {
  <main on.keydown={typing.hear(event)}>
    <header class="masthead">
      <h1>"Reading Notes " <em>"on the Staff"</em></h1>
      <Toolbar/>
    </header>
    <div
      class="instrument {tint(session.wrong_key?.misreading.cause.trap)}"
      class.grand={session.attempt.phrase.is_grand()}
    >
      <section id="sheet" class="sheet" tabindex="-1" aria-label="Music">
        <LessonHeading/>
        <Score
          attempt={session.attempt}
          misreading={session.wrong_key?.misreading}
          sounding={session.sounding}
        />
      </section>
      <Coach/>
      <Piano/>
    </div>
    <TrapCards/>
    <RangeMap/>
    <PaceChart/>
    <dialog.ConfirmDialog/>
    <toasts.ToastList/>
    <tooltips.Tooltips/>
  </main>
}
