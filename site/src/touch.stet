// A finger that lands on the piano may be about to scroll the page, so its key sounds at once but
// isn't marked until the finger has lifted.
import browser
import ./session

// In pixels. A finger that goes further than this is swiping, even if the page doesn't scroll.
const furthest_drift = 20.0

data Finger { id: Int, key: Int, x: F64, y: F64, landed: MonotonicTime, is_lifted: Bool = false }

// The fingers whose keys may yet be marked, in the order that they landed.
var fingers = List<Finger>()

pub fn land(key: Int, event: PointerEvent) {
  session.sound_key(key)
  (x, y) = (event.client_x, event.client_y)
  @fingers.push(Finger { id: event.id, key, x, y, landed: Clock.monotonic() })
}

// A finger can end up anywhere, even over a dialog, which keeps its events from the page.
pub fn follow_fingers() {
  document.on_pointermove(event => {
    at = finger_of(event) else return
    drift = (event.client_x - @fingers[at].x).hypot(event.client_y - @fingers[at].y)
    if drift > furthest_drift { forget(at) }
  }, capture: true)

  // The browser cancels a finger when it starts to scroll.
  document.on_pointercancel(event => if finger_of(event) is some(at) { forget(at) }, capture: true)
  document.on_pointerup(event => {
    at = finger_of(event) else return
    @fingers[at].is_lifted = true
    mark_taps()
  }, capture: true)

  // A long tap would otherwise be canceled by its menu.
  document.on_contextmenu(event => if not @fingers.is_empty() { event.prevent_default() })
}

fn finger_of(event: browser.PointerEvent) -> Size? {
  @fingers.find_where(finger => not finger.is_lifted and finger.id == event.pointer_id)
}

fn forget(at: Size) {
  _ = @fingers.remove(at)
  mark_taps()
}

// A tap waits for the fingers that landed before it, so that overlapping notes keep their order.
fn mark_taps() {
  while @fingers.first()?.is_lifted == true {
    tap = @fingers.remove(0)
    session.mark_key(tap.key, tap.landed)
  }
}
