// Playing on a MIDI piano, for which a fake stands in.
import test_tabs { BrowserTab, becomes_true, css, open_tab, wait }
import ../midi_port { Midi }
import ./player { f_sharp_as_accidental, open_at, play, play_phrase, text_of }
import ./reader { Seen, read_score }

with test_tabs, Midi = FakePiano {}

shared type FakePiano {
  connection: Midi.connect = :connected(has_piano: true),
  unsent: List<List<u8>> = [],
  overdue: List<List<u8>> = [],
}

FakePiano is Midi {
  fn connect(self) -> Midi.connect { @connection }

  // A fake that times out at once is asked again later.
  fn next_event(edit self) -> Midi.next_event {
    if not @overdue.is_empty() { return :overdue(@overdue.remove(0)) }
    if @unsent.is_empty() { :timed_out } else { :sent(@unsent.remove(0)) }
  }
}

// The MIDI messages. A key that goes down with no force has been let up.
fn key_down(key: Int, force: u8 = 80, channel: u8 = 0) -> List<u8> {
  [0x90 + channel, u8(key), force]
}

fn pedal_to(depth: Int) -> List<u8> { [0xb0, 64, u8(depth)] }

fn send(bytes: [u8]) {
  Midi.unsent.push(bytes)
  wait(500ms)
}

fn press_and_release_pedal() {
  for depth in [127, 0] { send(pedal_to(depth)) }
}

test "a phrase that's played on a MIDI piano is marked right" {
  tab = open_at(9, waiting: f_sharp_as_accidental)
  tab.click("Use a MIDI piano")
  notes = read_score(tab)
  for note in notes {
    send(key_down(note.key()))
    send(key_down(note.key(), force: 0))
  }

  expect tab.texts(css(".note.clean .name")) == notes.map(note => note.name())
}

test "a wrong MIDI key is named in its own octave, even beyond the drawn piano" {
  tab = open_tab("/")
  tab.click("Use a MIDI piano")
  for (key, name) in [(38, "D2"), (0, "C-1"), (127, "G9")] {
    send(key_down(key, force: 1, channel: 15))
    expect text_of(tab, ".advice p").starts_with("You played {name}.")
  }
}

test "a MIDI key that's brushed is ignored after the right key, and is a miss before it" {
  tab = open_tab("/")
  tab.click("Use a MIDI piano")
  right = read_score(tab)[0].key()
  (keys, clean) = each(([right, right + 2], 1), ([right + 2, right], 0))
  for key in keys { Midi.unsent.push(key_down(key)) }
  wait(1s)
  expect tab.count(css(".note .name")) == 1 and tab.count(css(".note.clean")) == clean
  expect tab.count(css(".key.wrong")) == 0
}

test "the pedal brings the next phrase only as it goes down after the last note" {
  tab = open_tab("/")
  tab.click("Use a MIDI piano")
  notes = read_score(tab)
  send(pedal_to(100))
  expect read_score(tab) == notes
  play_phrase(tab)
  send(pedal_to(127))
  send(pedal_to(0))
  send(pedal_to(63))
  expect read_score(tab) == notes
  send(pedal_to(64))
  expect text_of(tab, ".setting") == "Bass clef, C major"
}

test "the piano isn't heard once it's switched off" {
  tab = open_tab("/")
  tab.click("Use a MIDI piano")
  send(key_down(38))
  tab.click("Use a MIDI piano")
  send(key_down(40))
  expect tab.name_of(css(".key.wrong")) == "D2"
}

test "a browser that won't connect says why, and the button goes off" {
  (connection, why) = each(
    (Midi.connect.unsupported, "This browser can't use a MIDI piano."),
    (Midi.connect.refused, "The browser didn't allow the page to use a MIDI piano."),
  )
  Midi.connection = connection
  tab = open_tab("/")
  tab.click("Use a MIDI piano")
  expect tab.is_visible(why)
  expect tab.attribute("Use a MIDI piano", "aria-pressed") == "false"
}

test "keys aren't marked behind the help, and the pedal doesn't bring the next phrase" {
  tab = open_tab("/")
  tab.click("Use a MIDI piano")
  notes = read_score(tab)
  tab.click("How it works")
  for key in [62, 65, 71, notes[0].key()] { send(key_down(key)) }
  tab.click("Back to the piano")
  wait(1s)
  expect tab.stored(:local, "progress") is none
  expect read_score(tab) == notes and tab.count(css(".key.wrong, .note .name")) == 0

  send(key_down(notes[0].key()))
  expect text_of(tab, ".note.clean .name") == notes[0].name()
  for note in notes[1..] { send(key_down(note.key())) }
  tab.click("How it works")
  send(pedal_to(100))
  tab.click("Back to the piano")

  // The pedal is still down, so pressing it further isn't a new press.
  send(pedal_to(127))
  expect read_score(tab) == notes and text_of(tab, ".advice h3") == "A clean read"
  send(pedal_to(0))
  send(pedal_to(127))
  expect text_of(tab, ".setting") == "Bass clef, C major"
}

// The music, all that's marked on it or said about it, and what's saved.
fn state_of(tab: BrowserTab) -> (List<Seen>, Text, Text?) {
  (read_score(tab), text_of(tab, ".instrument"), tab.stored(:local, "progress"))
}

test "nothing that's played or typed behind a dialog changes the phrase or the progress" {
  set_time_limit(120s)
  tab = open_at(9, waiting: f_sharp_as_accidental)
  tab.click("Sound")
  tab.click("Use a MIDI piano")
  notes = read_score(tab)
  notes_left = each(3, 1, 0)
  play(tab, notes[..notes.size - notes_left])
  tab.press("#")
  before = state_of(tab)
  keys = notes.flat_map(note => [note.key() + 2, note.key()])

  // These open the help, put its question on top, and take the question away again.
  for button in ["How it works", "Start over", "Cancel"] {
    tab.click(button)
    for key in keys { Midi.unsent.push(key_down(key)) }
    press_and_release_pedal()
    for key in ["a", "b", "c", "d", "e", "f", "g", "-", "s", "n"] { tab.press(key) }
    expect Midi.unsent.is_empty() and tab.stored(:local, "progress") == before.2
  }

  tab.press("escape")
  wait(1s)
  expect tab.count(css("dialog")) == 0 and state_of(tab) == before
}

test "the piano is marked again once the drill has been started over" {
  tab = open_at(9, waiting: f_sharp_as_accidental)
  for button in ["Use a MIDI piano", "How it works", "Start over", "Erase"] { tab.click(button) }
  first = read_score(tab)[0]
  send(key_down(first.key()))
  expect text_of(tab, ".note.clean .name") == first.name()
}

test "scales that are played while the page is hidden aren't marked, then or afterwards" {
  set_time_limit(120s)
  tab = open_tab("/")
  for button in ["Treble", "Use a MIDI piano"] { tab.click(button) }
  notes = read_score(tab)
  tab.hide()
  for _ in 0..6 {
    for key in [60, 62, 64, 65, 67, 69, 71, 72, 71, 69, 67, 65, 64, 62, 60] { send(key_down(key)) }

    press_and_release_pedal()
  }

  tab.show()
  wait(1s)
  expect text_of(tab, ".traps strong") == "0 slips | 0 slips | 0 slips | 0 slips"
  expect tab.stored(:local, "progress") is none
  expect read_score(tab) == notes and tab.count(css(".key.wrong, .note .name")) == 0
  send(key_down(notes[0].key()))
  expect text_of(tab, ".note.clean .name") == notes[0].name()
}

test "a pedal that was let up while the page was hidden brings the next phrase at its next press" {
  tab = open_tab("/")
  tab.click("Use a MIDI piano")
  notes = read_score(tab)
  play(tab, notes[..2])
  send(pedal_to(127))
  tab.hide()
  send(pedal_to(0))
  tab.show()
  play(tab, notes[2..])
  send(pedal_to(127))
  expect text_of(tab, ".setting") == "Bass clef, C major"
}

test "a pedal that went down while the page was hidden has to come up before it counts" {
  tab = open_tab("/")
  tab.click("Use a MIDI piano")
  play_phrase(tab)
  tab.hide()
  send(pedal_to(100))
  tab.show()
  send(pedal_to(127))
  expect text_of(tab, ".advice h3, .setting") == "Treble clef, C major | A clean read"
  send(pedal_to(0))
  send(pedal_to(127))
  expect text_of(tab, ".setting") == "Bass clef, C major"
}

test "nothing that's played while the page is hidden sounds, or changes the phrase or the progress" {
  set_time_limit(120s)
  tab = open_at(9, waiting: f_sharp_as_accidental)
  tab.click("Use a MIDI piano")
  notes = read_score(tab)
  play(tab, notes[..notes.size - each(3, 1, 0)])
  tab.press("#")
  wait(1s)
  before = state_of(tab)
  tab.hide()

  // A key that sounds is drawn as struck.
  always(
    () => tab.count(css(".key.struck")) == 0,
    () => {
      for key in notes.flat_map(note => [note.key() + 2, note.key()]) { send(key_down(key)) }
      press_and_release_pedal()
      tab.show()
      wait(1s)
    },
  )

  expect Midi.unsent.is_empty() and state_of(tab) == before
  Midi.unsent.push(key_down(60))
  expect becomes_true(1s, () => tab.count(css(".key.struck")) == 1)
}

test "what a frozen page is handed when it comes back only tells it where the pedal is" {
  tab = open_tab("/")
  tab.click("Use a MIDI piano")
  notes = read_score(tab)
  Midi.overdue = [key_down(38), key_down(notes[0].key())]
  wait(1s)
  expect Midi.overdue.is_empty() and tab.stored(:local, "progress") is none

  play(tab, notes)
  Midi.overdue = [pedal_to(100)]
  send(pedal_to(127))
  expect read_score(tab) == notes
  Midi.overdue = [pedal_to(0)]
  send(pedal_to(127))
  expect text_of(tab, ".setting") == "Bass clef, C major"
}
