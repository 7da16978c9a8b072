// The choices at the top of the page.
import icons { Icon }
import ../midi
import ../preferences
import ../rules/planner { Clefs }
import ../session
import ./help { Help }

pub view Toolbar() {
  chosen = preferences.chosen

  <div class="toolbar">
    <div class="segmented" role="group" aria-label="Clefs to practice">
      for clefs in Clefs.all {
        <button aria-pressed={chosen.clefs == clefs} on.click={session.choose_clefs(clefs)}>
          {clefs.label}
        </button>
      }
    </div>
    <div class="tools">
      <Tool
        label="Key names"
        aria-pressed={chosen.shows_key_names}
        on.click={preferences.toggle_key_names()}
      >
        <Icon name={icons.case_upper}/>
      </Tool>
      <Tool label="Sound" aria-pressed={chosen.is_sound_on} on.click={preferences.toggle_sound()}>
        <Icon name={if chosen.is_sound_on { icons.volume_2 } else { icons.volume_x }}/>
      </Tool>
      <Tool label="Use a MIDI piano" aria-pressed={midi.is_listening} on.click={midi.toggle()}>
        <Icon name={icons.keyboard_music}/>
      </Tool>
      <Tool label="How it works" on.click={session.open_help()}>
        <Icon name={icons.circle_question_mark}/>
      </Tool>
    </div>
  </div>
  if session.is_help_open { <Help on.close={session.close_help()}/> }
}

view Tool(label: Str, children: view(), ...button) {
  <button class="ghost icon" aria-label={label} data-tip={label} ...>children()</button>
}
