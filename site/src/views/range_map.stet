// Every note of both clefs, to show which are open and what the range is waiting for.
import ../rules/notation { Clef }
import ../rules/pitch { Place, letter_at }
import ../rules/range { Range, Standing, landmarks, last_stage, places_of }
import ../session
import ./staff { ClefSign, NoteHead, StaffLines, y_of }
import ./wording { listed, newest_notes }

const map_width = 480

pub view RangeMap() {
  <section class="panel" aria-labelledby="range-title">
    <h2 id="range-title">"Your range"</h2>
    <p class="muted">
      "It widens once each edge note's last three readings have no miss, and two are quick, "
      "or when you press its Open more button. It never widens while you're missing an edge note."
    </p>
    <div class="clefs">
      for clef in [Clef.bass, Clef.treble] { <ClefRange range={session.progress.range(clef)}/> }
    </div>
    <ul class="legend">
      <li class="fluent">"Quick"</li>
      <li class="open">"Learning"</li>
      <li class="missed">"Being missed"</li>
      <li class="closed">"Not open yet"</li>
      <li class="edge">"Edge note"</li>
      <li class="landmark">"Landmark"</li>
    </ul>
  </section>
}

view ClefRange(range: Range) {
  places = places_of(range.clef)

  // The tabindex catches the focus when the button goes.
  <div class="range-{range.clef.name}" tabindex="-1">
    <h3>
      "{range.clef.label} clef " <small>"{range.places().size} of {places.size} notes"</small>
    </h3>
    <svg
      viewBox="0 -48 {map_width} 130"
      role="img"
      aria-label="Open notes: {listed(range.places())}"
    >
      <StaffLines width={map_width}/>
      <ClefSign clef={range.clef} x={4}/>
      for index, place in places key place {
        <MapNote range={range} place={place} x={58 + 25 * index}/>
      }
    </svg>
    // This is above the words, so that it stays under a finger as they change.
    if range.stage < last_stage { <OpenMore range={range}/> }
    <p id="outlook-{range.clef.name}" class="outlook">{outlook(range)}</p>
    <p class="opened" role="status">
      // Another tab may have started over since.
      if session.opened.get(range.clef) is some(opened) and opened.stage <= range.stage {
        {newest_notes(opened)}
      }
    </p>
  </div>
}

// A typed miss can hold the range while this has the focus, which `disabled` would take away.
view OpenMore(range: Range) {
  <button
    aria-disabled={not range.missed_edges().is_empty()}
    aria-describedby="outlook-{range.clef.name}"
    on.click={session.open_more(range.clef)}
  >
    "Open more {range.clef.name} notes"
  </button>
}

table class_of(is_open: Bool, standing: Standing) -> Literal {
  false | _             => "closed"
  true  | :fluent       => "fluent"
  true  | :being_missed => "missed"
  true  | _             => "open"
}

view MapNote(range: Range, place: Place, x: Int) {
  is_open = range.has(place)

  <g class={class_of(is_open, range.standing(place))} class.at-edge={range.is_edge(place)}>
    if landmarks(range.clef).has(place) {
      <rect class="landmark" x={x - 11} y="-46" width="22" height="112" rx="6"/>
    }
    <NoteHead x={x} y={y_of(range.clef, place)} is_hollow={not is_open}/>
    <text x={x} y="60">{letter_at(place).label}</text>
    if range.is_edge(place) { <path d="M{x} 71l4.5 7h-9Z"/> }
  </g>
}

// What it would take for the range to widen.
fn outlook(range: Range) -> Text {
  waiting = range.unsettled_edges()
  missed = range.missed_edges()
  if range.stage == last_stage { return "Every note is open." }
  if not missed.is_empty() { return "Held here while you're missing {listed(missed)}." }
  if waiting.is_empty() {
    return "Ready to widen, after a phrase with no edge note missed."
  }

  "To widen it, read {listed(waiting)} quickly."
}
