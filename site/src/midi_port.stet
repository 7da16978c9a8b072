// The browser's MIDI inputs, behind a port so that a test can stand in for the piano.
import browser
import ./midi

pub port Midi {
  connect() within forever -> connected(has_piano: Bool) | unsupported | refused

  // Waits for the next thing to happen. Each piano is announced once, before its messages.
  next_event() within forever -> plugged_in | sent(List<u8>)
}

var access: MIDIAccess? = none

// What has happened and hasn't been asked for yet, with the oldest first.
var inbox = List<Midi.next_event>()

pub data BrowserMidi {}

pub BrowserMidi is Midi {
  fn connect(self) -> Midi.connect { await request_access() }

  fn next_event(self) -> Midi.next_event { await take_oldest() }
}

fn request_access() -> Midi.connect {
  if not window.supports("MIDIAccess") { return :unsupported }
  granted = await window.navigator.request_midi_access() catch _ { return :refused }
  @access = granted
  :connected(has_piano: granted.inputs.size > 0)
}

fn take_oldest() -> Midi.next_event {
  await until not @inbox.is_empty()
  @inbox.remove(0)
}

// The listeners last for as long as this task does.
task fill_inbox {
  run while midi.is_listening and @access is not none

  granted = @access else return
  var attached = Set<Text>()
  @inbox = []
  loop {
    for input in granted.inputs.values() {
      if attached.has(input.id) { continue }
      attached.add(input.id)
      @inbox.push(:plugged_in)
      input.on_midimessage(event => @inbox.push(:sent(event.data?.list() else [])))
    }

    _ = await granted.next_statechange()
  }
}
