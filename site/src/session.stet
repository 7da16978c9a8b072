// The state of the drill: the phrase on the stand, and the reader's progress.
import random { Rng }
import storage
import ./rules/attempt { Attempt }
import ./rules/planner
import ./rules/progress { Progress }

live saved = storage.slot("progress", Progress())

pub var attempt = planned_attempt()

fn fresh_rng() -> Rng { random.new(Random.below(1_000_000_000)) }

fn planned_attempt() -> Attempt {
  var rng = fresh_rng()
  planner.next_attempt(@saved.value, :both, edit rng)
}
