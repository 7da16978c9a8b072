import ../rules/diagnosis { diagnose }
import ../rules/notation { Signature }
import ../rules/shorthand { key_of, phrase_of }

// Why the coach says that the phrase's last note was played as `played`.
fn said(text: Str, played: Str, clef: Clef = :treble, signature: Signature = 0) -> Text {
  phrase = phrase_of(text, clef: clef, signature: signature)
  cue = phrase.cue(phrase.size() - 1)
  reason(cue, diagnose(cue, key_of(played)))
}

expect said("C3", "A4", clef: :bass)
  == "This space is A in the treble clef, but in the bass clef it's C3."

expect said("A4", "F4") == "That's one space too low. This is A4: 1 step above treble G."

expect said("A2", "B2", clef: :bass)
  == "That's one step too high. This is A2: 2 steps below bass C."

expect said("G4", "B4")
  == "That's one line too high, or else the bass clef's letter. This is G4: the landmark treble G."

expect said("B4", "B4", signature: -1)
  == "The key signature makes every B flat, in every octave, so this is B♭4."

expect said("Eb4", "E4") == "The flat just before this note makes it E♭4."

expect said("Fn4 G4 F4", "F#4", signature: 1)
  == "The natural earlier in the bar holds for this space until the barline, so this is F4."

expect said("F#4 | F4", "F#4") == "The sharp only held for its own bar, so this is F4."
expect said("C#4 C5", "C#5") == "A sharp only holds for its own line or space, so this is C5."
expect said("C#4", "C#5") == "This is C♯4: the landmark middle C, made sharp."
