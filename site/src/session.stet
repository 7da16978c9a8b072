// The state of the drill: the phrase on the stand, and the reader's progress.
import random { Rng }
import storage
import ./preferences
import ./rules/attempt { Attempt, Keystroke }
import ./rules/diagnosis { Misreading, Trap }
import ./rules/notation { Clef }
import ./rules/pitch { Sign }
import ./rules/planner { Clefs }
import ./rules/progress { Progress }
import ./rules/range { Range }
import ./sound

const beat = 480ms

// A key that was typed as a name had no octave, so it can have a second explanation.
pub data WrongKey { misreading: Misreading, was_typed: Bool }

// Whether the reader can see the music.
type Visibility = in_view | behind_help | page_hidden

live saved = storage.slot("progress", Progress())

pub live progress = @saved.value
pub live next_trap = planner.slip_to_follow_up(@progress, preferences.chosen.clefs)?.focus.trap

pub var attempt = planned_attempt()

// Whether this phrase was written for a waiting slip, as a follow-up is and a "Practice" phrase may
// be.
pub var is_for_waiting_slip = @next_trap is not none

// The latest wrong key on the current note.
pub var wrong_key: WrongKey? = none

// The ranges that widened at the end of this phrase, as they were then.
pub var widened: List<Range> = []

// The ranges that the reader has opened further during this phrase, as the latest press left them.
pub var opened = Map<Clef, Range>()

// The note that's sounding, while the phrase is being played back.
pub var sounding: Int? = none

// The key that has just been played, however that was done.
pub var struck: Int? = none

// A sharp or a flat that's been typed, and is waiting for its letter.
pub var typed_sign = Sign.natural

// The help hides the music, and stays open under its "Start over?" question.
pub var is_help_open = false

var phrase_began = Clock.monotonic()

// The piano key to point out, if any.
pub live lit_key = if @sounding is some(index) {
  some(@attempt.phrase.cue(index).key())
} else if @attempt.is_answer_showing() {
  @attempt.cue()?.key()
} else {
  none
}

fn fresh_rng() -> Rng { random.new(Random.below(1_000_000_000)) }

fn planned_attempt() -> Attempt {
  var rng = fresh_rng()
  planner.next_attempt(@progress, preferences.chosen.clefs, edit rng)
}

fn begin(take next: Attempt) {
  play_back.stop()
  @sounding = none
  @is_for_waiting_slip =
    next.origin != :fresh and @progress.waiting_slips.any(it => it.focus == next.focus)
  @attempt = next
  @wrong_key = none
  @widened = []
  @opened.clear()
  @typed_sign = :natural
  @phrase_began = Clock.monotonic()
}

pub fn next_phrase() { begin(planned_attempt()) }

task make_way_for_fresh_phrase {
  run while @progress.has_overtaken(@attempt)

  next_phrase()
}

pub fn practice(trap: Trap) {
  var rng = fresh_rng()
  begin(planner.requested_attempt(trap, @progress, preferences.chosen.clefs, edit rng))
}

pub fn choose_clefs(clefs: Clefs) {
  if clefs == preferences.chosen.clefs { return }
  preferences.set_clefs(clefs)
  next_phrase()
}

pub fn open_more(clef: Clef) {
  if @saved.change(it => it.open_more(clef)) { @opened[clef] = @progress.range(clef) }
}

pub fn start_over() {
  @saved.set(Progress())
  next_phrase()
}

pub fn open_help() { @is_help_open = true }

pub fn close_help() { @is_help_open = false }

pub fn toggle_typed_sign(sign: Sign) {
  if @attempt.is_finished() { return }
  @typed_sign = if @typed_sign == sign { :natural } else { sign }
}

// A MIDI piano reaches a page that's hidden or behind a dialog, which clicks and typing don't.
fn visibility() -> Visibility {
  if not Window.is_visible() { return :page_hidden }
  if @is_help_open { :behind_help } else { :in_view }
}

// Every key comes this way but a finger's, which sounds as it lands and is marked once it lifts.
pub fn sound_and_mark(key: Int, is_typed: Bool = false) {
  sound_key(key)
  mark_key(key, Clock.monotonic(), is_typed: is_typed)
}

pub fn sound_key(key: Int) {
  if visibility() == :page_hidden { return }
  sound.strike(key)
  show_struck(key)
}

action show_struck(key: Int) {
  restart if running

  @struck = key
  await sleep(180ms)
  @struck = none
}

pub fn mark_key(key: Int, played_at: MonotonicTime, is_typed: Bool = false) {
  if visibility() != :in_view { return }
  stroke = Keystroke {
    key,
    played_at: played_at - @phrase_began,
    marked_at: Clock.monotonic() - @phrase_began,
  }

  // A tap is marked some time after it was played, and by then its note may have gone.
  if stroke.played_at < @attempt.note_began() { return }
  @typed_sign = :natural
  cue = @attempt.cue() else return
  verdict = @attempt.mark(stroke)
  time_limit = preferences.chosen.pace.time_limit
  @saved.change(it => it.hear(cue, verdict, time_limit))
  match verdict {
    :right(_) => move_on()
    :wrong(misreading, _) => @wrong_key = WrongKey { misreading, was_typed: is_typed }
    :ignored => {}
  }
}

fn move_on() {
  @wrong_key = none
  if not @attempt.is_finished() { return }
  finished = @attempt
  @widened = @saved.change(it => it.finish(finished).map(clef => it.range(clef)))
}

pub fn press_pedal() {
  if @attempt.is_finished() and visibility() == :in_view { next_phrase() }
}

pub fn show_answer() {
  cue = @attempt.cue() else return
  @attempt.show_answer()
  @saved.change(it => it.miss(cue))
}

pub action play_back() {
  restart if running

  for index, cue in @attempt.phrase.cues() {
    @sounding = index
    sound.strike(cue.key())
    await sleep(beat * cue.note.beats)
  }

  @sounding = none
}
