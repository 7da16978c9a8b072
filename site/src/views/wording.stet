// The words that the views share, most of which are what the coach says about a note.
import ../rules/diagnosis { Cause, Misreading, Trap, fits_other_clef, in_other_clef }
import ../rules/notation { Clef, Cue, Phrase, home_note }
import ../rules/pitch { Pitch, Place, letter_at }
import ../rules/range { Range, landmarks, opened_at }
import ../rules/typed_name { neighbor_named_as_other_clef }
import ./spacing { changes_clef }

pub table headline(cause: Cause) -> Str {
  :other_clef            => "That's the other clef"
  :miscounted            => "A miscounted line"
  :forgot_signature      => "The key signature still counts"
  :overlooked_accidental => "Look beside the note"
  :forgot_accidental     => "The earlier sign still holds"
  :carried_past_barline  => "The barline ended that sign"
  :carried_from_octave   => "That sign stays in its octave"
  :carried_from_staff    => "That sign stays on its staff"
  :wrong_octave          => "Right name, wrong octave"
  :unexplained           => "Not that one"
}

pub fn explain(cue: Cue, misreading: Misreading, was_typed: Bool) -> Text {
  advice = "You played {misreading.pitch.full_name()}. {reason(cue, misreading)}"
  if not was_typed or misreading.cause != :other_clef { return advice }
  neighbor = neighbor_named_as_other_clef(cue, misreading.pitch.sign) else return advice
  "{advice} It could also be {how_far_off(cue, neighbor)}."
}

fn reason(cue: Cue, misreading: Misreading) -> Text {
  (right, wrong) = (cue.pitch(), misreading.pitch)
  (name, sign) = (right.full_name(), right.sign.name)
  spot = line_or_space(right.place)
  match misreading.cause {
    :other_clef => {
      due = in_other_clef(cue).sign
      unsigned = if wrong.sign == due { "" } else { " if you leave out the {due.name}" }
      "This {spot} is {wrong.name()} in the {cue.note.clef.other().name} clef{unsigned}, "
        + "but in the {cue.note.clef.name} clef it's {name}."
    }
    :miscounted => miscount(cue, wrong)
    :forgot_signature => "The key signature makes every {letter_at(right.place).label} {sign}, "
      + "in every octave, so this is {name}."
    :overlooked_accidental => "The {sign} just before this note makes it {name}."
    :forgot_accidental => "The {sign} earlier in the bar holds for this {spot} "
      + "until the barline, so this is {name}."
    :carried_past_barline => "The {wrong.sign.name} only held for its own bar, so this is {name}."
    :carried_from_octave =>
      "A {wrong.sign.name} only holds for its own line or space, " + "so this is {name}."
    :carried_from_staff => "The {wrong.sign.name} on the {staff_name(cue.note.clef.other())} staff "
      + "doesn't reach the {staff_name(cue.note.clef)} one, so this is {name}."
    :wrong_octave | :unexplained => directions(cue)
  }
}

fn how_far_off(cue: Cue, wrong: Pitch) -> Text {
  steps = wrong.place - cue.note.place
  distance = if steps.abs() == 1 { "step" } else { line_or_space(wrong.place) }
  way = if steps > 0 { "high" } else { "low" }
  "one {distance} too {way}"
}

fn miscount(cue: Cue, wrong: Pitch) -> Text {
  could_be_clef = fits_other_clef(cue, wrong.key())
  doubt = if could_be_clef {
    ", or else the {cue.note.clef.other().name} clef's letter"
  } else {
    ""
  }

  "That's {how_far_off(cue, wrong)}{doubt}. {directions(cue)}"
}

// How to find the note from the nearest landmark.
pub fn directions(cue: Cue) -> Text {
  pitch = cue.pitch()
  landmark = nearest_landmark(cue.note.clef, pitch.place)
  (start, steps) = (landmark_name(landmark), pitch.place - landmark)
  way = if steps > 0 { "above" } else { "below" }
  route = if steps == 0 {
    "the landmark {start}"
  } else {
    "{steps.abs().with_noun("step", "steps")} {way} {start}"
  }

  change = if pitch.sign == :natural { "" } else { ", made {pitch.sign.name}" }
  "This is {pitch.full_name()}: {route}{change}."
}

fn nearest_landmark(clef: Clef, place: Int) -> Int {
  landmarks(clef).min_by(landmark => (landmark - place).abs()) else panic("each clef has landmarks")
}

pub fn landmark_name(place: Int) -> Text {
  region = if place == 0 { "middle" } else if place > 0 { "treble" } else { "bass" }
  "{region} {letter_at(place).label}"
}

pub table staff_name(clef: Clef) -> Str {
  :treble => "upper"
  :bass   => "lower"
}

// Middle C is on a line in both clefs.
fn line_or_space(place: Int) -> Str {
  if place % 2 == 0 { "line" } else { "space" }
}

pub table slip_name(trap: Trap) -> Str {
  :clef       => "clef mix-up"
  :line       => "miscounted line"
  :signature  => "forgotten key signature"
  :accidental => "misread accidental"
}

pub fn newest_notes(range: Range) -> Text {
  "Your {range.clef.name} range now has {listed(opened_at(range.clef, range.stage))}."
}

// A list such as "C4, G4 and C5".
pub fn listed(places: [Place]) -> Text {
  names = places.map(place => Pitch { place }.full_name())
  if names.size < 2 { return names.join("") }
  "{names[..names.size - 1].join(", ")} and {names[names.size - 1]}"
}

// A description such as "Treble then bass clef, G major".
pub fn describe(phrase: Phrase) -> Text {
  key = "{home_note(phrase.signature).name()} major"
  if phrase.is_grand() { return "Grand staff, {key}" }
  change = if changes_clef(phrase) { " then {phrase.second.clef().name}" } else { "" }
  "{phrase.first.clef().label}{change} clef, {key}"
}

pub fn seconds(ms: Int) -> Text { "{(F64(ms) / 1000.0).to_fixed(1)} s" }
