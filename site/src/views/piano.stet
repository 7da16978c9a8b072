// The drawn piano. It's in two halves, which a narrow screen stacks.
import browser
import widgets/list_keys
import ../double_click
import ../preferences
import ../rules/pitch { highest_key, is_black, lowest_key, middle_c, spell }
import ../session
import ../sound
import ../touch

pub view Piano() {
  // The Tab key stops at just one of the keys, and the arrows go on from there.
  var tab_stop = middle_c

  fn move_focus(event: KeyEvent) {
    move = list_keys.move_for(event.key, :row) else return
    count = highest_key - lowest_key + 1
    index =
      list_keys.item_after(move, Size(@tab_stop - lowest_key), count, :stop, _ => true) else return
    event.prevent_default()
    @tab_stop = lowest_key + index
    Window.focus("key-{@tab_stop}")
  }

  <div
    class="piano"
    role="group"
    aria-label="Piano"
    on.mount={
      double_click.watch_around(element)
      touch.follow_fingers()
    }
    on.keydown={move_focus(event)}
  >
    <p class="fallboard" class.waiting={session.typed_sign != :natural}>
      if session.typed_sign == :natural {
        "Click a key, or type its letter. Type + or − first for a sharp or a flat."
      } else {
        "{session.typed_sign.symbol} Now type the letter."
      }
    </p>
    for half, (from, to) in [(lowest_key, middle_c - 1), (middle_c, highest_key)] key half {
      <div class="half">
        for number in from..=to {
          <Key
            number={number}
            tabindex={if number == @tab_stop { 0 } else { -1 }}
            on.focus={@tab_stop = number}
          />
        }
      </div>
    }
  </div>
}

fn label_of(key: Int) -> Text {
  name = spell(key).full_name()
  if is_black(key) { "{name} or {spell(key, as_flat: true).full_name()}" } else { name }
}

// The mouse plays a key as it goes down, like a real one. A finger or a pen may be scrolling.
fn go_down(key: Int, event: PointerEvent) {
  if event.button != 0 or double_click.began_off_piano(event) { return }
  if event.touch or event.pen { touch.land(key, event) } else { session.sound_and_mark(key) }
}

// A key doesn't take the focus. A click that has no count came from the keyboard or a screen
// reader, so it had no pointerdown.
view Key(number: Int, ...button) {
  live is_answer = session.lit_key == number
  live is_wrong = session.wrong_key?.misreading.pitch.key() == number

  <button
    id="key-{number}"
    class={if is_black(number) { "plain key black" } else { "plain key white" }}
    class.answer={@is_answer}
    class.wrong={@is_wrong}
    class.struck={session.struck == number}
    aria-label={label_of(number)}
    on.pointerdown={go_down(number, event)}
    on.pointerup={sound.wake()}
    on.mousedown={event.prevent_default()}
    on.click={if event.click_count == 0 { session.sound_and_mark(number) }}
    ...
  >
    if number % 12 == 0 {
      <span class="name" class.middle-c={number == middle_c}>{spell(number).full_name()}</span>
    } else if preferences.chosen.shows_key_names or @is_answer or @is_wrong {
      <span>{spell(number).name()}</span>
      if is_black(number) { <span>{spell(number, as_flat: true).name()}</span> }
    }
  </button>
}
