// What the coach says at the end of a phrase.
import ../rules/diagnosis { Trap }
import ../rules/pitch { Pitch }
import ../rules/range { Range, opened_at }
import ../session
import ./figure { Figure, Sample }
import ./tint { tint }
import ./wording

pub view Summary() {
  attempt = session.attempt
  (clean, total) = (attempt.clean_count(), attempt.played.size)

  <h3>
    if clean == total { "A clean read" } else { "{clean} of {total} right first time" }
  </h3>
  <p class="pace">"About {wording.seconds(attempt.typical_time().ms())} a note."</p>
  <ul class="findings">
    for trap in Trap.all {
      count = attempt.played.count(outcome => outcome.trap() == trap)
      name = wording.slip_name(trap)
      if count > 0 {
        <li class={tint(trap)}>{count.with_noun(name, "{name}s")}</li>
      }
    }
  </ul>
  for range in session.widened key range.clef { <NewNotes range={range}/> }
  if session.next_trap is some(trap) {
    <p class="next">"The next phrase works on your {wording.slip_name(trap)}."</p>
  }
}

view NewNotes(range: Range) {
  places = opened_at(range.clef, range.stage)

  <p class="widened">{wording.newest_notes(range)}</p>

  // There's only room for a picture when this is all the news.
  if session.widened.size == 1 and session.next_trap is none {
    samples = places.map(place => Sample { place, label: Pitch { place }.full_name() })
    <div class="figures"><Figure clef={range.clef} samples={samples}/></div>
  }
}
