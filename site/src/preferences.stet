// The reader's choices, which are kept in the browser.
import json { Json }
import storage
import ./rules/planner { Clefs }

// How soon a note has to be played to count as quick.
pub table Pace | time_limit: Duration {
  relaxed      | 5s
  steady       | 3s
  brisk        | 1.5s
}

pub Pace is Json

pub data Preferences {
  clefs: Clefs = :both,
  pace: Pace = :steady,
  is_sound_on: Bool = true,
  shows_key_names: Bool = false,
}

pub Preferences is Json

live saved = storage.slot("preferences", Preferences {})

pub live chosen = @saved.value

pub fn set_clefs(clefs: Clefs) { @saved.change(it => it.clefs = clefs) }

pub fn set_pace(pace: Pace) { @saved.change(it => it.pace = pace) }

pub fn toggle_sound() { @saved.change(it => it.is_sound_on = not it.is_sound_on) }

pub fn toggle_key_names() {
  @saved.change(it => it.shows_key_names = not it.shows_key_names)
}
