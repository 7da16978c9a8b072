# Reviews

## 2027-01-08, at 189b016

Three small bugs. None loses progress, marks a right key wrong or widens a range that's held.

### What I tried

All of it was on the built page in Chromium, with a score reader and a model of the rules that I
wrote for the review. I didn't try MIDI, the sound or another browser.

- About 2,200 phrases with wrong keys, "Show me", skips, all four choices and 380 presses of "Open
  more", during and after phrases. The ranges, buttons, marks and promised follow-ups matched the
  model, and no press changed anything else that's saved or on the stand.
- 480 slips over signatures and accidentals, of all six kinds, with narrow, full and unequal ranges.
  Each got the right explanation, and follow-ups in which it could be made again.
- The buttons by mouse and finger, quickly and slowly, at widths from 320 to 1366, and by Enter, a
  held Enter and Space. Typing with Ctrl, Alt or Meta down, and capitals.
- Two tabs, reloading, "Start over", and saved progress that was cut short.

### Bugs, worst first

1. **A double click plays two notes when a phrase repeats a key.**
   - Input: with no progress, choose "Treble" and skip to a phrase that has the same key twice
     running. That was 11 in 3,000 planned phrases. Mine was C4 G4 C5 C5 G4 C4, from "Practice
     miscounted lines". Taking six seconds a note, double-click the first C5, 0.1 s apart.
   - Right: the second C5 is still waiting. README.md says "Playing the previous note's key again
     within a quarter of a second is ignored."
   - Seen: the second C5 was marked right in "0.1 s", and saved as a quick reading of an edge note.
2. **A press can change the summary, after another tab has started over.**
   - Input: in one tab, choose "Treble", press "Open more treble notes" and skip to a phrase with an
     F4. Start over in a second tab. In the first, finish the phrase, playing G4 for an F4. Press
     "Open more treble notes".
   - Right: the summary stays as it is, as the ticket and README.md say.
   - Seen: it gained "The next phrase works on your miscounted line."
3. **A panel's message comes back after another tab has started over.**
   - Input: with no progress, press "Open more treble notes" in one tab. In a second, start over and
     press the same button.
   - Right: the first tab has no message. README.md says that it shows only in the tab that pressed,
     and only until another tab starts over.
   - Seen: "Your treble range now has F4 and A4." went from the first tab, and then came back.

### For the owner to decide

These look deliberate, but could hurt a reader.

1. **Should one miss hold "Open more"?** The ticket says that a press opens notes at once, and
   SPEC.md says that a range never widens while its edges are being missed. The page follows SPEC.md.
   Every landmark is an edge, so one "Show me" on the very first note dimmed the treble button for 1
   to 5 clean phrases under "Both", and usually 3. "Start over" is the only shortcut.
2. **Should a swipe on the piano count as a key?** At 390×844 the piano crosses the middle of the
   screen, and the buttons are far below it. A swipe that began on it didn't scroll, and saved a miss.
   So a newcomer who is scrolling down to "Open more treble notes" can find it already held.
3. **Should a slip be let go by phrases in the other clef?** I forgot the signature's B♭2 in the bass,
   and chose "Treble". Ten clean phrases later the slip was gone, eased by two fresh ones in G major.
   It was never followed up, and no bass note had been shown. Only carried signs are safe from this.
4. **Should another tab's choice replace the phrase?** With "Treble" chosen, choose "Bass" in a second
   tab. The first shows "Bass" as pressed over its treble phrase, and pressing "Bass" does nothing.
5. **Should unreadable progress be mentioned?** With the saved text cut short, the page went back to
   the landmarks without a word. The old text is kept, but the page has no way to get it back.

Typing `+`, `+`, F for G4 is a miscount that holds the button. The owner has already ruled that
double sharps can't be typed.

## 2027-01-08, a second review, at 7ec8fe6

Two bugs, both with a MIDI piano. The first saves slips that the reader never made. The code is as
it was for the review above, whose bugs and questions I don't repeat.

### What I tried

I looked where that review didn't, on the built page in Chromium. The piano was a pretend one, put in
place of the browser's MIDI access, so site/src/midi_port.stet ran. I didn't try a real piano or
another browser, and I measured the sound without hearing it.

- MIDI: plugging in late, switching off and on, floods of clock messages, the pedal and hidden tabs.
  About 7,000 random keys, bytes and button presses gave no panic.
- "Hear it": its pitches and timing, and stopping it with "Next phrase".
- About 7,500 wrong keys. Each explanation's names, direction, landmark, figure and lit key agreed
  with my own reading of the score, and fitted the coach's panel at 1366×768.
- 15,000 accidental phrases on the grand staff, with narrow, full and unequal ranges. All had four
  beats to a bar and two notes on each staff. Three in eight set the other-staff slip, and no others.
- Storage that's blocked, or full and then freed, and progress in the first version's format.
- The piano by arrows and a held Enter, double clicks and taps on "Next phrase", Escape through both
  dialogs, twelve window sizes, dark mode and forced colors.

### Bugs, worst first

1. **A MIDI piano is marked while the page is hidden.**
   - Input: with no progress, choose "Treble" and press "Use a MIDI piano". Switch to another tab, as
     you would for a score or a video. Play C4 up to C5 and back six times, with the pedal after each.
   - Right: nothing is marked. The ticket in 0bbf616 calls it a fault to save misses and hold the
     range "for music that I couldn't see". That was behind the help, and this is the same harm.
   - Seen: 12 miscounted lines, 2 clef mix-ups, two waiting traps and two finished phrases were saved.
     The treble said "Held here while you're missing C4, G4 and C5." Only "Start over" clears the counts.
   - It also spoils right playing. Turn the piano on in two tabs, and play the front one's phrase
     correctly. In three tries out of three it said "A clean read", and the treble range was held by
     misses from the hidden tab. I sent each key to both tabs.
2. **The pedal's first press is lost if it was down when the piano was switched off.**
   - Input: press "Use a MIDI piano", hold the pedal down, and press the button again. Let the pedal
     up, and press the button a third time. Finish the phrase, and press the pedal.
   - Right: the next phrase. The page has just said "After a phrase, its pedal brings the next."
   - Seen: nothing happened until a second press.

### For the owner to decide

1. **Should a brushed key count against the next note?** With G4 and then C5 to play, I sent G4 and,
   15 ms later, a very soft A4, as a finger that lands on two keys would. C5 got a miss and a miscounted
   line, "one space too low", which held the range. Nobody could have read it in that time.
2. **Should a letter that's typed twice be ignored, as a key that's clicked twice is?** Typing G twice,
   0.08 s apart, is let off in G4 C5. In G4 C4 the second means G3, so C4 is missed and the range is held.
3. **Should the grand staff fit a phone on its side?** At 844×390, the top staff to the foot of the
   piano takes 481 pixels. With the whole piano in view, the treble staff is off the screen.
4. **Should the page work in forced colors,** as under Windows' high contrast? In the light scheme, the
   black keys are white, the key for "Show me" isn't green, and the "Sound" button is blank while it's on.
