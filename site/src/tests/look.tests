// What's drawn, and where Chromium lays it out.
import test_tabs { BoundingBox, BrowserTab, css, wait }
import ../views/glyphs
import ./player { click_key, note_in_key, open_at, play, skip_until }
import ./reader { position, read_score, read_signature, staff_selector, white_key }

with test_tabs

fn box_of(tab: BrowserTab, selector: Str) -> BoundingBox { tab.bounding_box(css(selector)) }

fn is_inside(inner: BoundingBox, outer: BoundingBox) -> Bool {
  outer.x <= inner.x
    and inner.x + inner.width <= outer.x + outer.width
    and outer.y <= inner.y
    and inner.y + inner.height <= outer.y + outer.height
}

// The signs that reach the furthest above and below a staff, in keys with the most signs.
const outermost_signs = [
  `{"trap":"accidental","clef":"treble","place":-2,"signature":4,"sign":"sharp"}`,
  `{"trap":"accidental","clef":"treble","place":14,"signature":-4,"sign":"flat"}`,
  `{"trap":"accidental","clef":"bass","place":2,"signature":4,"sign":"flat"}`,
  `{"trap":"accidental","clef":"bass","place":-14,"signature":-4,"sign":"sharp"}`,
]

test "every key signature is drawn with its own signs, in both clefs" {
  set_time_limit(120s)

  // Each has a sign for C, D, E, F, G, A and B.
  expected = [
    ".bb..bb", "..b..bb", "..b...b", "......b", ".......", "...#...", "#..#...", "#..##..",
    "##.##..",
  ]
  clef = each("treble", "bass")
  for index, signs in expected {
    tab = open_at(0, waiting: note_in_key(clef, 0, index - 4))
    expect read_signature(tab).map(shift => ["b", ".", "#"][shift + 1]).join("") == signs
    tab.close()
  }
}

test "notes beyond the staff get their ledger lines" {
  tab = open_at(9)
  ledgers =
    List.filled_by(17, at => tab.count(css(".range-treble g:nth-of-type({at + 1}) .ledger")))
  expect ledgers == [2, 1, 1, 0, 0, 0, 0, 0, 0, 0, 0, 0, 0, 0, 1, 1, 2]
  expect tab.attribute(css(".range-treble g:nth-of-type(16) .ledger"), "d") == "M423 -30h20"
}

test "a phrase has a 4/4 between its key signature and its first note's accidental" {
  tab = open_at(9, waiting: outermost_signs[0])
  skip_until(tab, notes => notes[0].has_accidental)
  for (nth, y) in [(1, -10), (2, 10)] {
    figure = ".score .meter path:nth-child({nth})"
    expect tab.attribute(css(figure), "d") == glyphs.four and position(tab, figure).1 == y
  }

  (signature, meter) = (box_of(tab, ".score .signature"), box_of(tab, ".score .meter"))
  expect signature.x + signature.width < meter.x
  expect meter.x + meter.width < box_of(tab, ".score .cursor").x
}

test "the highlight takes in its note and its accidental, and no other note or staff" {
  set_time_limit(120s)
  tab = open_at(9, waiting: each(outermost_signs))
  tab.click(each("Both", "Grand staff"))
  notes = read_score(tab)
  for current, note in notes {
    wait(1s)
    cursor = box_of(tab, ".score .cursor")
    if tab.count(css(".score .staff")) == 2 {
      (own, other) = if note.is_treble { (1, 2) } else { (2, 1) }
      expect cursor.overlaps(box_of(tab, "{staff_selector(own)} .staff-lines"))
      expect not cursor.overlaps(box_of(tab, "{staff_selector(other)} .staff-lines"))
    }

    if note.has_accidental {
      expect is_inside(box_of(tab, ".score .note:nth-child({current + 1}) .sign"), cursor)
    }

    for index in 0..notes.size {
      head = box_of(tab, ".score .note:nth-child({index + 1}) .head")
      expect if index == current { is_inside(head, cursor) } else { not head.overlaps(cursor) }
    }

    play(tab, [note])
  }
}

test "notes, signs, names and corrections don't collide" {
  set_time_limit(120s)
  tab = open_at(9, waiting: each(outermost_signs))
  tab.click(each("Both", "Grand staff"))
  tab.resize(390, 844)
  notes = read_score(tab)
  var boxes: List<BoundingBox> = [box_of(tab, ".lesson"), box_of(tab, "{staff_selector(1)} .meter")]
  for index, note in notes {
    tab.click("Show me")
    if note.has_accidental {
      expect not box_of(tab, ".figure > .sign").overlaps(box_of(tab, ".figure text"))
    }

    play(tab, [note])
    drawn = ".score .note:nth-child({index + 1})"
    (head, name) = (box_of(tab, "{drawn} .head"), box_of(tab, "{drawn} .name"))
    var own: List<BoundingBox> = [head, name, box_of(tab, "{drawn} .time")]
    expect not head.overlaps(name)
    if note.has_accidental {
      sign = box_of(tab, "{drawn} .sign")
      expect not own.any(box => box.overlaps(sign))
      own.push(sign)
    }

    expect own.all(
      box => is_inside(box, box_of(tab, ".sheet"))
        and not boxes.any(earlier => earlier.overlaps(box))
    )
    boxes.append(own)
  }
}

test "both staves and the whole piano show without scrolling, and the piano stays put" {
  set_time_limit(120s)
  (width, height) = each((1366, 768), (390, 844))
  window = BoundingBox { x: 0.0, y: 0.0, width: F64(width), height: F64(height) }
  tab = open_at(9)
  tab.resize(width, height)
  tab.click("Grand staff")
  piano = box_of(tab, ".piano")
  expect is_inside(box_of(tab, ".masthead"), window) and is_inside(piano, window)
  expect is_inside(box_of(tab, ".score"), box_of(tab, ".sheet"))
  expect is_inside(box_of(tab, ".sheet"), window) and not tab.overflows_horizontally(css("html"))

  first = read_score(tab)[0]
  click_key(tab, white_key(first.step + if first.is_treble { -2 } else { 2 }))
  expect box_of(tab, ".piano") == piano
  tab.press("n")
  expect box_of(tab, ".piano") == piano and tab.count(css(".reason")) == 1
}

test "each Open more button fits its panel, and stays put as it's pressed" {
  set_time_limit(120s)
  (width, height) = each((1366, 768), (390, 844))
  tab = open_at(0)
  tab.resize(width, height)
  for clef in ["bass", "treble"] {
    (panel, button) = (".range-{clef}", ".range-{clef} button")
    tab.hover(css(button))
    first = box_of(tab, button)
    for _ in 0..9 {
      expect box_of(tab, button) == first and is_inside(first, box_of(tab, panel))
      expect not tab.overflows_horizontally(css(button))
      tab.click(css(button))
      expect is_inside(box_of(tab, "{panel} .opened"), box_of(tab, panel))
    }
  }

  expect not tab.overflows_horizontally(css("html"))
}

test "the help explains the grand staff, fresh phrases and Open more, and fits a laptop's screen" {
  tab = open_at(0)
  tab.resize(1366, 768)
  tab.click("How it works")
  wait(1s)
  for words in ["Choose Grand staff", "never reaches the other", "you get a fresh phrase"] {
    expect tab.has_text(css("dialog"), words)
  }

  expect tab.has_text(css("dialog"), "Open more treble notes or Open more bass notes")
  expect is_inside(tab.bounding_box("Back to the piano"), box_of(tab, "dialog"))
}
