// How long a note took, in each of the recent phrases.
import ../preferences { Pace }
import ../session
import ./wording { seconds }

pub view PaceChart() {
  (times, pace) = (session.progress.times_ms, preferences.chosen.pace)
  played = session.progress.phrases_played.with_noun("phrase", "phrases")

  <section class="panel pace-chart" aria-labelledby="pace-title">
    <div class="words">
      <h2 id="pace-title">"Your pace"</h2>
      <p class="muted">
        if times.last() is some(latest) {
          "{played} played. The last took {seconds(latest)} a note."
        } else {
          "Each phrase that you finish adds a bar here. Shorter is quicker."
        }
      </p>
      <p id="pace-label">"A quick note is within"</p>
      <div class="segmented" role="group" aria-labelledby="pace-label">
        for choice in Pace.all {
          <button aria-pressed={choice == pace} on.click={preferences.set_pace(choice)}>
            {seconds(choice.time_limit.ms())}
          </button>
        }
      </div>
    </div>
    <Bars times={times} limit={pace.time_limit.ms()}/>
  </section>
}

// The limit is halfway up, so one very slow phrase doesn't flatten the rest.
view Bars(times: [Int], limit: Int) {
  <div class="plot">
    <span class="limit">{seconds(limit)}</span>
    <ol aria-label="Time for a note, in recent phrases">
      for index, time in times key index {
        <li
          class.quick={time <= limit}
          style.height="{min(100, 50 * time / limit)}%"
          data-tip={seconds(time)}
          tabindex="0"
        >
          <span class="sr-only">{seconds(time)}</span>
        </li>
      }
    </ol>
  </div>
}
