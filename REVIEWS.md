# Reviews

## 2027-01-08, at 189b016

Three small bugs. None loses progress, marks a right key wrong or widens a range that's held.

### What I tried

All of it was on the built page in Chromium, with a score reader and a model of the rules that I
wrote for the review. I didn't try MIDI, the sound or another browser.

- About 2,200 phrases with wrong keys, "Show me", skips, all four choices and 380 presses of "Open
  more", during and after phrases. The ranges, buttons, marks and promised follow-ups matched the
  model, and no press changed anything else that's saved or on the stand.
- 480 slips over signatures and accidentals, of all six kinds, with narrow, full and unequal ranges.
  Each got the right explanation, and follow-ups in which it could be made again.
- The buttons by mouse and finger, quickly and slowly, at widths from 320 to 1366, and by Enter, a
  held Enter and Space. Typing with Ctrl, Alt or Meta down, and capitals.
- Two tabs, reloading, "Start over", and saved progress that was cut short.

### Bugs, worst first

1. **A double click plays two notes when a phrase repeats a key.**
   - Input: with no progress, choose "Treble" and skip to a phrase that has the same key twice
     running. That was 11 in 3,000 planned phrases. Mine was C4 G4 C5 C5 G4 C4, from "Practice
     miscounted lines". Taking six seconds a note, double-click the first C5, 0.1 s apart.
   - Right: the second C5 is still waiting. README.md says "Playing the previous note's key again
     within a quarter of a second is ignored."
   - Seen: the second C5 was marked right in "0.1 s", and saved as a quick reading of an edge note.
2. **A press can change the summary, after another tab has started over.**
   - Input: in one tab, choose "Treble", press "Open more treble notes" and skip to a phrase with an
     F4. Start over in a second tab. In the first, finish the phrase, playing G4 for an F4. Press
     "Open more treble notes".
   - Right: the summary stays as it is, as the ticket and README.md say.
   - Seen: it gained "The next phrase works on your miscounted line."
3. **A panel's message comes back after another tab has started over.**
   - Input: with no progress, press "Open more treble notes" in one tab. In a second, start over and
     press the same button.
   - Right: the first tab has no message. README.md says that it shows only in the tab that pressed,
     and only until another tab starts over.
   - Seen: "Your treble range now has F4 and A4." went from the first tab, and then came back.

### For the owner to decide

These look deliberate, but could hurt a reader.

1. **Should one miss hold "Open more"?** The ticket says that a press opens notes at once, and
   SPEC.md says that a range never widens while its edges are being missed. The page follows SPEC.md.
   Every landmark is an edge, so one "Show me" on the very first note dimmed the treble button for 1
   to 5 clean phrases under "Both", and usually 3. "Start over" is the only shortcut.
2. **Should a swipe on the piano count as a key?** At 390×844 the piano crosses the middle of the
   screen, and the buttons are far below it. A swipe that began on it didn't scroll, and saved a miss.
   So a newcomer who is scrolling down to "Open more treble notes" can find it already held.
3. **Should a slip be let go by phrases in the other clef?** I forgot the signature's B♭2 in the bass,
   and chose "Treble". Ten clean phrases later the slip was gone, eased by two fresh ones in G major.
   It was never followed up, and no bass note had been shown. Only carried signs are safe from this.
4. **Should another tab's choice replace the phrase?** With "Treble" chosen, choose "Bass" in a second
   tab. The first shows "Bass" as pressed over its treble phrase, and pressing "Bass" does nothing.
5. **Should unreadable progress be mentioned?** With the saved text cut short, the page went back to
   the landmarks without a word. The old text is kept, but the page has no way to get it back.

Typing `+`, `+`, F for G4 is a miscount that holds the button. The owner has already ruled that
double sharps can't be typed.
