// How the drill works, and the way to start it over.
import widgets/dialog
import widgets/shortcuts
import ../session
import ../typing

pub view Help(on.close) {
  action start_over() {
    skip if running

    detail = "Your range goes back to the landmarks, and your slips and times are erased."
    if await dialog.confirm("Start over?", detail: detail, accept: "Erase", is_destructive: true) {
      session.start_over()
      await on.close()
    }
  }

  <dialog.Dialog class="help" aria-labelledby="help-title" on.close={on.close()}>
    <h2 id="help-title" tabindex="-1" autofocus>"Reading with this drill"</h2>
    <p>
      "Play the highlighted note on the piano. Only the key matters, so don't worry about rhythm. "
      "Middle C is marked C4."
    </p>
    <p>
      "A wrong key usually has a reason: the other clef, a miscounted line, or a sharp or flat "
      "that slipped your mind. The page looks for it, and writes the next phrases around that "
      "trap until you get past it twice."
    </p>
    <p>
      "After three of those follow-ups in a row, you get a fresh phrase. Once you've finished it, "
      "any traps that are waiting come back. Skipping a phrase or pressing Practice doesn't count."
    </p>
    <p>
      "For new notes without waiting, press Open more treble notes or Open more bass notes, under "
      "Your range. If you've missed one of that clef's edge notes, first read it right three times."
    </p>
    <h3>"The grand staff"</h3>
    <p>
      "Choose Grand staff to read the treble above the bass, as in piano music. The tune passes "
      "between them, and each note counts for its own staff's clef. A sharp, flat or natural beside "
      "a note holds on that staff until the barline, and never reaches the other. If you carry "
      "one across, its follow-ups only come on the grand staff."
    </p>
    <h3>"Typing"</h3>
    <p>
      "You can also name a note with the keys A to G. Any spelling counts, so G♭ will do for F♯."
    </p>
    <shortcuts.Sheet commands={typing.listed}/>
    <p class="muted">"Your progress is kept in this browser."</p>
    <footer>
      <button class="ghost" on.click={start_over()}>"Start over"</button>
      <button class="primary" on.click={on.close()}>"Back to the piano"</button>
    </footer>
  </dialog.Dialog>
}
