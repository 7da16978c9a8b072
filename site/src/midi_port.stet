// The browser's MIDI inputs, behind a port so that a test can stand in for the piano.
import browser
import ./midi

pub port Midi {
  connect() within forever -> connected(has_piano: Bool) | unsupported | refused

  // Waits for the next thing to happen. Each piano is announced once, before its messages. A
  // browser may freeze a hidden page, and then the messages are `overdue` when it's shown again.
  next_event() within forever -> plugged_in | sent(List<u8>) | overdue(List<u8>)
}

var access: MIDIAccess? = none

// What has happened and hasn't been asked for yet, with the oldest first.
var inbox = List<Midi.next_event>()

// When the page was last hidden or shown, on the clock that stamps the browser's events.
var visibility_changed_at = 0.0

pub data BrowserMidi {}

pub BrowserMidi is Midi {
  fn connect(self) -> Midi.connect { await request_access() }

  fn next_event(self) -> Midi.next_event { await take_oldest() }
}

fn request_access() -> Midi.connect {
  if not window.supports("MIDIAccess") { return :unsupported }
  granted = await window.navigator.request_midi_access() catch _ { return :refused }
  @access = granted
  :connected(has_piano: granted.inputs.size > 0)
}

fn take_oldest() -> Midi.next_event {
  await until not @inbox.is_empty()
  @inbox.remove(0)
}

// The listeners last for as long as this task does.
task fill_inbox {
  run while midi.is_listening and @access is not none

  granted = @access else return
  var attached = Set<Text>()
  @inbox = []
  document.on_visibilitychange(event => @visibility_changed_at = event.time_stamp)
  loop {
    for input in granted.inputs.values() {
      if attached.has(input.id) { continue }
      attached.add(input.id)
      @inbox.push(:plugged_in)
      input.on_midimessage(event => {
        bytes = event.data?.list() else []
        is_overdue = event.time_stamp < @visibility_changed_at
        @inbox.push(if is_overdue { :overdue(bytes) } else { :sent(bytes) })
      })
    }

    _ = await granted.next_statechange()
  }
}
