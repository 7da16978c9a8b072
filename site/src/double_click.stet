// The first half of a double click can close a dialog or scroll the page, and so put a piano key
// under the second. Stet drops that click, but a key plays before it, as the pointer goes down.
import browser

const longest_gap = 500ms

// In pixels. This is enough for a finger, which never lands in quite the same place twice.
const furthest_drift = 30.0

data Press { x: F64, y: F64, time: MonotonicTime }

var last_off_piano: Press? = none

// A dialog keeps its presses from the page, so they have to be captured on their way in.
pub fn watch_around(piano: HTMLElement) {
  document.on_pointerdown(event => {
    if piano.contains(event.target?.as<Node>()) { return }
    @last_off_piano = Press { x: event.client_x, y: event.client_y, time: Clock.monotonic() }
  }, capture: true)
}

pub fn began_off_piano(event: PointerEvent) -> Bool {
  first = @last_off_piano else return false
  Clock.monotonic() - first.time < longest_gap
    and (event.client_x - first.x).abs() <= furthest_drift
    and (event.client_y - first.y).abs() <= furthest_drift
}
