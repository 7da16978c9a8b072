import test_tabs { css, open_tab }
import ./player { f_sharp_in_signature, open_at, play_until, text_of }

with test_tabs

test "a typed note is right in either spelling" {
  tab = open_at(3, trouble: f_sharp_in_signature)
  _ = play_until(tab, note => note.name() == "F♯4")

  // `press` would take "+" for the joint in a chord.
  for key in each(["#", "f"], ["+", "f"], ["-", "g"]) {
    tab.key_down(key)
    tab.key_up(key)
  }

  expect tab.texts(css(".note.clean .name")).last() == "F♯4"
}

test "a plus makes a sharp on a keyboard where it needs Shift" {
  tab = open_at(3, trouble: f_sharp_in_signature)
  _ = play_until(tab, note => note.name() == "F♯4")
  for key in ["shift", "+"] { tab.key_down(key) }
  for key in ["+", "shift"] { tab.key_up(key) }
  tab.press("f")
  expect text_of(tab, ".verdict") == ""
  expect tab.texts(css(".note.clean .name")).last() == "F♯4"
}

test "B sharp will do for C" {
  tab = open_tab("/")
  _ = play_until(tab, note => note.name() == "C5")
  tab.press("#")
  tab.press("b")
  expect tab.texts(css(".note.clean .name")).last() == "C5"
}

test "a typed sign can be taken back, and doesn't outlive its note or its phrase" {
  tab = open_tab("/")
  tab.press("-")
  expect text_of(tab, ".waiting") == "♭ Now type the letter."
  tab.press(each("-", "n", "d"))
  expect text_of(tab, ".waiting") == ""
}

test "a held letter plays once, and Ctrl with a letter not at all" {
  tab = open_tab("/")
  tab.press("ctrl+d")
  expect tab.count(css(".key.wrong")) == 0
  tab.key_down("d")
  tab.key_repeat("d")
  expect tab.count(css(".key.wrong")) == 1 and tab.count(css(".key.answer")) == 0
}

test "letters don't play while the help is open" {
  tab = open_tab("/")
  tab.click("How it works")
  tab.press("d")
  tab.click("Back to the piano")
  expect tab.count(css(".key.wrong")) == 0
}
