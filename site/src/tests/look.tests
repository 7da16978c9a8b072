// Where things are drawn, as Chromium lays them out.
import test_tabs { BoundingBox, BrowserTab, css, wait }
import ../views/glyphs
import ./player { open_at, play }
import ./reader { position, read_score }

with test_tabs

fn box_of(tab: BrowserTab, selector: Str) -> BoundingBox { tab.bounding_box(css(selector)) }

fn is_inside(inner: BoundingBox, outer: BoundingBox) -> Bool {
  outer.x <= inner.x
    and inner.x + inner.width <= outer.x + outer.width
    and outer.y <= inner.y
    and inner.y + inner.height <= outer.y + outer.height
}

// The signs that reach the furthest above and below a staff, in keys with the most signs.
const outermost_signs = [
  `{"trap":"accidental","clef":"treble","place":-2,"signature":4,"sign":"sharp"}`,
  `{"trap":"accidental","clef":"treble","place":14,"signature":-4,"sign":"flat"}`,
  `{"trap":"accidental","clef":"bass","place":2,"signature":4,"sign":"flat"}`,
  `{"trap":"accidental","clef":"bass","place":-14,"signature":-4,"sign":"sharp"}`,
]

test "a phrase has a 4/4 between its key signature and its first note's accidental" {
  tab = open_at(9, trouble: outermost_signs[0])
  while not read_score(tab)[0].is_marked { tab.press("n") }
  for (nth, y) in [(1, -10), (2, 10)] {
    figure = ".score .meter path:nth-child({nth})"
    expect tab.attribute(css(figure), "d") == glyphs.four and position(tab, figure).1 == y
  }

  (signature, meter) = (box_of(tab, ".score .signature"), box_of(tab, ".score .meter"))
  expect signature.x + signature.width < meter.x
  expect meter.x + meter.width < box_of(tab, ".score .cursor").x
}

test "the highlight takes in its note and its accidental, and no other note" {
  set_time_limit(120s)
  tab = open_at(9, trouble: each(outermost_signs))
  notes = read_score(tab)
  for current, note in notes {
    wait(1s)
    cursor = box_of(tab, ".score .cursor")
    if note.is_marked {
      expect is_inside(box_of(tab, ".score .note:nth-child({current + 1}) .sign"), cursor)
    }

    for index in 0..notes.size {
      head = box_of(tab, ".score .note:nth-child({index + 1}) .head")
      expect if index == current { is_inside(head, cursor) } else { not head.overlaps(cursor) }
    }

    play(tab, [note])
  }
}

test "notes, signs, names and corrections don't collide" {
  set_time_limit(120s)
  tab = open_at(9, trouble: each(outermost_signs))
  tab.resize(390, 844)
  notes = read_score(tab)
  var boxes: List<BoundingBox> = [box_of(tab, ".score .meter")]
  for index, note in notes {
    tab.click("Show me")
    if note.is_marked {
      expect not box_of(tab, ".figure > .sign").overlaps(box_of(tab, ".figure text"))
    }

    play(tab, [note])
    drawn = ".score .note:nth-child({index + 1})"
    (head, name) = (box_of(tab, "{drawn} .head"), box_of(tab, "{drawn} .name"))
    var own: List<BoundingBox> = [head, name, box_of(tab, "{drawn} .time")]
    expect not head.overlaps(name)
    if note.is_marked {
      sign = box_of(tab, "{drawn} .sign")
      expect not own.any(box => box.overlaps(sign))
      own.push(sign)
    }

    expect own.all(
      box => is_inside(box, box_of(tab, ".sheet"))
        and not boxes.any(earlier => earlier.overlaps(box))
    )
    boxes.append(own)
  }
}
