// Listens to a digital piano, if the reader has one plugged in.
import widgets/toasts
import ./midi_port { Midi }
import ./session

type Message = key_down(Int) | pedal(is_down: Bool) | other

const note_on = 0x90
const control_change = 0xb0
const sustain_pedal = 64

pub var is_listening = false

var is_pedal_down = false

pub fn toggle() { @is_listening = not @is_listening }

// The low four bits of the first byte are the channel. Many pianos report a released key as a
// note that's struck with no force.
fn decode(bytes: [u8]) -> Message {
  // In the MIDI standard, 144 to 159 start a note, and 176 to 191 move a control.
  claim result == match bytes {
    [144..=159, key, 1..=255] => Message.key_down(key)
    [176..=191, 64, depth] => Message.pedal(is_down: depth > 63)
    else => Message.other
  }

  [status, number, amount] = bytes else return :other
  kind = status & 0xf0
  if kind == note_on and amount > 0 { return :key_down(number) }
  if kind == control_change and number == sustain_pedal { return :pedal(is_down: amount >= 64) }
  :other
}

expect decode([0x93, 60, 80]) == :key_down(60)
expect decode([0x90, 60, 0]) == :other
expect decode([0x80, 60, 80]) == :other
expect decode([0xb0, 64, 127]) == :pedal(is_down: true)
expect decode([0xf8]) == :other

// An overdue message was sent while the page was hidden, so it only tells where the pedal is.
fn receive(message: Message, is_overdue: Bool = false) {
  match message {
    :key_down(key) => if not is_overdue { session.sound_and_mark(key) }
    :pedal(is_down) => {
      if is_down and not @is_pedal_down and not is_overdue { session.press_pedal() }
      @is_pedal_down = is_down
    }
    :other => {}
  }
}

task listen {
  run while @is_listening

  match await Midi.connect() {
    :connected(true) => {}
    :connected(false) => toasts.show("Plug in a MIDI piano, and the page will hear it.")
    :unsupported => return give_up("This browser can't use a MIDI piano.")
    else => return give_up("The browser didn't allow the page to use a MIDI piano.")
  }

  loop {
    match await Midi.next_event() {
      :plugged_in => toasts.show(
        "Your piano is connected. After a phrase, its pedal brings the next.",
        kind: :success,
      )
      :sent(bytes) => receive(decode(bytes))
      :overdue(bytes) => receive(decode(bytes), is_overdue: true)
      else => return give_up("The page has stopped hearing your piano.")
    }
  }
}

fn give_up(why: Str) {
  toasts.show(why, kind: :error)
  @is_listening = false
}
