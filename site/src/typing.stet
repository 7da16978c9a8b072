// Lets a reader answer by typing a note's name.
import widgets/shortcuts { Command, Listener }
import ./rules/pitch { Letter, Sign }
import ./rules/typed_name { key_for_name }
import ./session

pub type Shortcut = note(Letter) | alter(Sign) | show_answer | next_phrase

// The help lists these.
pub const listed: List<Command<Shortcut>> = [
  Command { id: Shortcut.alter(:sharp), label: "Make the next letter sharp", keys: "plus" },
  Command { id: Shortcut.alter(:flat), label: "Make the next letter flat", keys: "-" },
  Command { id: Shortcut.show_answer, label: "Show me", keys: "s" },
  Command { id: Shortcut.next_phrase, label: "Next phrase", keys: "n" },
]

live commands = listed
  + Letter.all.map(letter => Command {
    id: Shortcut.note(letter),
    label: letter.label,
    keys: letter.name,
  })
  + ["#", "="].map(keys => Command { id: Shortcut.alter(:sharp), label: "Sharp", keys })

var listener = Listener()

pub fn hear(event: KeyEvent) {
  if event.repeat { return }

  // Many keyboards need Shift for a plus, and a capital letter names the same note.
  shortcut = @listener.press(KeyEvent { ..event, shift: false }, @commands) else return
  match shortcut {
    :note(letter) => play_named(letter)
    :alter(sign) => session.toggle_typed_sign(sign)
    :show_answer => session.show_answer()
    :next_phrase => session.next_phrase()
  }
}

fn play_named(letter: Letter) {
  cue = session.attempt.cue() else return
  session.sound_and_mark(key_for_name(cue, letter, session.typed_sign), is_typed: true)
}
