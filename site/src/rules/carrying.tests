import random
import ./planner { next_attempt }
import ./shorthand { key_of, phrase_of, place_of, progress_at, slip_at_end }

test "every follow-up lets a natural be carried past the barline again" {
  var progress = progress_at(9), rng = random.new(1)
  slip_at_end(edit progress, phrase_of("Fn4 G4 | F4", signature: 1), key_of("F4"))
  f4 = place_of("F4")
  phrases = List.filled_by(200, _ => next_attempt(progress, :both, edit rng).phrase)
  expect phrases.count(phrase => {
    phrase.signature == 1
      and phrase.first.notes
          .filter(note => note.place == f4)
          .filter_map(note => note.accidental)
          .last()
        == :natural
      and phrase.second.notes.first_where(note => note.place == f4) is some(plain)
      and plain.accidental is none
  }) == 200
}
