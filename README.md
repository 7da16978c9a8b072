# Reading Notes on the Staff

This page is a note reading drill for adults who are beginning the piano. It shows a phrase of two
bars, and you play it on a drawn piano. When a key is wrong, the page works out why, shows you on the
staff, and writes the next phrase to help with that. You start with a few notes, and more open as you
get quicker. There's no server, and your progress is kept in the browser.

## Running it

The page is written in Stet. Run these commands from the top of the project.

    stet run --watch    # serves the page at http://127.0.0.1:8080
    stet release        # writes it to site/dist
    stet prove          # proves the rules
    stet test           # runs the tests, which takes a few minutes and needs Chromium

## Terms

- A note's name includes its octave. C4 is middle C, and C5 is the next C above it.
- A *sign* is a sharp, a flat or a natural. An *accidental* is a sign that's written beside a note,
  and not in the key signature. You *carry* one if you give it to a note that it doesn't reach.
- A clef's *range* is its *open* notes, which are the ones that the page may ask for. It begins as
  three *landmarks*: C4, G4 and C5 in the treble, and C3, F3 and C4 in the bass.
- Your *choice* is the button that's pressed at the top. "Treble" and "Bass" keep to one clef, "Both"
  takes them in turn on one staff, and "Grand staff" has the two staves together.
- The page *marks* a key when it judges it right or wrong. A *miss* is a key that's marked wrong, or
  a press of "Show me", which lights the right key.
- A *trap* is one of four ways to misread a note: a clef mix-up, a miscounted line, a forgotten key
  signature or a misread accidental. Each has a *card* under the piano, with a "Practice" button.
- A *slip* is a note's first wrong key that fits a trap. It's *waiting* until you've practiced it.
- A phrase *sets* a slip if it gives you the chance to make that slip again.
- Unless you ask for a phrase with "Practice", the page *plans* it. A *follow-up* is planned for a
  waiting slip, and a *fresh* phrase as if no slip were waiting.

## An example

Phrases are written at random, so your tune will vary, but the page's words will be these.

1. Run `stet run --watch`, and open the page in a private window, so that you have no progress. The
   first phrase is headed "Out from the landmarks", and has only C4, G4 and C5.
2. Click the key for each highlighted note until you reach a G4, on the second line from the bottom.
3. Click B2 instead, which is the white key just left of C3. The page says "That's the other clef",
   and explains: "You played B2. This line is B in the bass clef, but in the treble clef it's G4."
   The card for clef mix-ups now says "1 slip" and "2 clean phrases to go".
4. Click G4, and play the rest of the phrase. Its summary says "The next phrase works on your clef
   mix-up."
5. Press "Next phrase". This is the follow-up, headed "Mind the clef" and "Written for your clef
   mix-up". It has G4 again, and changes to the bass clef for its second bar.
6. Play it with no miss, and the card says "1 clean phrase to go".

`stet test --only README` takes those steps, and checks the words.

## The rules

The rules in bold must always hold, and outrank the others.

### The music

- **An accidental decides later notes on its own line or space of its own staff until the bar ends,
  and no others.**
- Every phrase is in 4/4, and says so between its key signature and its first note.
- The highlight takes in the note's accidental, and covers only the note's own staff.
- **Every grand staff phrase uses both staves, with only notes that are open in each one's clef.**
  The tune passes between them a note at a time. It has at least two notes on each, and changes staff
  inside a bar.
- A note belongs to its staff's clef for all that the page remembers about it, whatever your choice.

### Playing

- You can click or tap the keys. You can also type a letter from A to G, after `+` for a sharp or `-`
  for a flat, or plug in a MIDI piano and press its button at the top. After a phrase, its pedal
  brings the next.
- Keys sound in equal temperament, with A4 at 440 Hz.
- The mouse plays a key as it goes down. The second half of a double click that began off the piano
  is ignored.
- A tap sounds as the finger lands and is timed from then, but it's marked as the finger lifts,
  however long it's held. Fingers that overlap are marked in the order that they landed, so a tap
  waits for any earlier finger that's still on the piano.
- A finger or a pen is *swiping* once the page scrolls, or it has gone 20 pixels in any direction. A
  swipe from the piano sounds its key, and scrolls the page if it goes up or down.
- **Nothing is marked or saved for a swipe, or for anything that's played while the page is hidden.**
  Behind another tab, say, a MIDI piano gets no mark, sound or next phrase, then or afterwards.
- The question mark at the top opens the help. Nothing that's played behind it or its "Start over?"
  question is ever marked. A MIDI key still sounds there, but the pedal doesn't bring the next phrase.
- The highlighted note's clock keeps running while the page is hidden or the help is open.

### Marking

- **Any spelling of the right key is correct.** Rhythm isn't marked.
- **While you can see the music, the right key is marked right, and any other key is a miss unless it
  comes within a quarter of a second of the previous note.** Such a key was only *brushed*, so it's
  ignored, however it was played, and it doesn't lengthen that time.
- The quarter of a second runs from when the phrase's previous note was marked right. For a finger
  that lands while the previous note's is still down, it runs from when that one landed.
- A typed name has no octave, so it means the nearest key of that name. But if it's what the other
  clef would call the note, with its sign or without, it's a clef mix-up. The page then mentions a
  miscount too, if the name also fits the next line or space along.

### Explaining a wrong key

- Every miss is explained, though a note has one slip at most.
- If a key fits two traps, the misreading that's closest to the written note wins.
- The other clef's letter is a clef mix-up in any octave, with the sign that it would have there or on
  its plain white key. But if that key is also the next line or space along, it's a miscount, and the
  page mentions both.
- An accidental is only blamed for a key that forgetting it or carrying it would give. So F♯ for G♯
  isn't taken for a G♭.
- You've carried a sign to the other staff if a note is under no accidental, and you give it one
  that's in force on its letter, in any octave, on the other staff. A sign isn't in force if it has
  been replaced, or is in the last bar. This wins over a forgotten signature or a miscount, and loses
  to a sign that's carried on the note's own staff.

### Practicing a slip

- A trap's later slip replaces its earlier one. Forgotten and carried accidentals are one trap, with
  one card and one count.
- Your choice *allows* a slip if it includes that slip's clef, whichever choice the slip was made
  under. Only "Grand staff" allows a sign that was carried to the other staff. While a slip isn't
  allowed, its card says which clef or staff it's waiting for, in place of the phrases to go.
- Of the slips that are allowed, the latest is followed up first, and then they take turns.
- "Practice" sets its trap's waiting slip, if that's allowed and its notes are open.
- A slip is let go after two phrases have *counted towards* it. Each has to be written for its trap,
  and you have to get past that trap in it. A fresh or a "Practice" phrase can count too.
- **A phrase never counts towards a slip unless it sets that slip.** It has to have the missed note
  in its own clef.
- After a forgotten sign, that note has the same sign again. The sign comes from a key signature or
  an earlier accidental, as it did before, though the key may be another.
- After a carried sign, the phrase keeps the key signature and the sign, and has a heading and a tip
  of its own. The missed note is under no accidental.
  - If the sign came from another octave or the other staff, the note that had it has it again, on
    its own staff, and the missed note comes later in that bar.
  - If it came past the barline, it's in force on the missed note's line or space as the first bar
    ends, and the second bar has that note.
- On the grand staff, a clef mix-up's follow-up also has the other staff's note on the same line or
  space, or else the nearest open one.
- About three in eight of the grand staff's accidental phrases have a sign that could be carried to
  the other staff, unless they're written for a waiting slip. The others steer clear of that.

### Fresh phrases

- **You never finish four follow-ups without finishing a fresh phrase between them.** After three in
  a row, a fresh phrase is *due*. Planned phrases are then fresh until you finish one, and no follow-up
  is promised.
- Under "Both", the fresh phrase that's due starts in the clef that the last follow-up didn't.
- Fresh phrases take their kinds in turn, however many other phrases come between. The order is no
  trap, an accidental, the clefs, no trap and a key signature. A clef that has only its landmarks gets
  no trap.
- "Practice" phrases, skipping, reloading and changing your choice neither add to the run of
  follow-ups nor end it.
- Tabs share the run. When one finishes the third follow-up, a follow-up that's still unfinished in
  another is replaced with a fresh phrase.

### The range

- An *edge note* is an open note with a closed one beside it, which includes those beside the gaps
  between landmarks.
- A *reading* is how a try at a note went: missed, slow or quick. Quick is within 3 seconds unless you
  choose otherwise, and a phrase's first note gets 2 more. A note is *being missed* if one of its last
  three readings was a miss.
- **A range never widens while one of its edge notes is being missed, even if you press "Open more".**
  Each clef has its own range, so a miss in one doesn't hold the other's.
- A range widens by itself, by a *step* of one or two notes, at the end of a phrase that used it and
  missed none of its edge notes. Each edge note's last three readings have to have no miss, and two
  have to be quick. One grand staff phrase can widen both ranges.
- Each clef has an "Open more" button under "Your range", until all its notes are open. A press opens
  the next step at once, whether or not that clef is chosen. The range is saved, and goes on widening
  from there.
- **"Open more" opens nothing but its own clef's next notes, and never closes one.**
- **"Open more" changes no reading, slip or time, nor when a fresh phrase is due.** The phrase that
  you're playing keeps its marks and its summary, and the highlighted note's clock keeps running.
- While an edge note is being missed, its clef's button is dimmed, and the advice under it names the
  note. The button works again once that note has been read right three times, however slowly. A miss
  on any other note doesn't hold it.
- The clef's panel says what the latest press opened. It says so only in the tab where it was pressed,
  until the next phrase begins there or another tab starts over.

## Limits

- Stet's pages are experimental, and this one has only been tried in Chromium.
- Typed answers widen the range, though they don't show that you know the octave.
- Double sharps and flats can't be typed. The page never writes them.
- The right key is right however soon it comes, so a double click can play two notes on the same key.
- A brush that lands before the right key is still a miss.
- A page that's showing marks a MIDI piano even without the focus, so switch its piano off if you play
  something else in a window beside it.
- If MIDI is switched off with the pedal down, its next press can be lost.
- In forced colors, the black keys are white and the "Sound" button is blank.
- At 844×390, the grand staff and the piano don't fit on the screen together.
- Another tab's choice of clef shows as pressed, but doesn't replace this tab's phrase.
- After another tab starts over, "Open more" can add a line to a summary, and a panel's message can
  come back.
- Progress that can't be read is dropped without a word, and the drill starts afresh.

## What's proved

A *claim* in the code is a statement that Stet proves for every input. The claims cover site/src/rules
and the decoding of MIDI notes and the pedal, and stop at the page. That it hands the rules the right
key, time and clef, and shows and saves their answers, is only tested.

- Each written note has its proper key, which is on the drawn piano. The clefs, the key signatures and
  the reach of an accidental are right.
- Keys are marked and typed names are read as "Marking" says, and a brushed key changes nothing.
- Every wrong key gets an explanation that fits the key, and blames only a trap that could lead to it.
  These are proved too, and other ties between traps are only tested.
  - The other clef's letter is always put down to a trap. It's a clef mix-up if it's typed, or if its
    key fits neither the written note's line or space nor one within two letters. No other key is one.
  - A note one or two letters away is a miscount, unless a sign on the page could explain its key.
  - Leaving out an accidental is blamed on that accidental. Leaving out the signature's sign is blamed
    on the signature, unless an earlier natural could have suggested it, and nothing else is.
  - No accidental is blamed unless the phrase has one on that letter, and you played the plain note,
    the signature's or an earlier accidental's. The rule for the other staff holds exactly.
- A miss or a right first try adds the proper reading, to its own note alone. The key that corrects a
  miss adds none, and nor does finishing a phrase.
- A range widens exactly when "The range" says so, and each new note is beside an open one. Its lowest
  and highest notes are always edge notes. "Open more" changes nothing else in your progress. Which
  notes each step opens, and that a press leaves the phrase alone, are only tested.
- Slips replace each other, take turns and are let go as "Practicing a slip" says. The latest is still
  first in line once its phrase has ended.
- Every phrase has only open notes in the chosen clefs. On the grand staff, it uses both staves as
  "The music" says, and has the other staff's note for a clef mix-up.
- A planned phrase is a follow-up exactly when an allowed slip with open notes is waiting and no fresh
  phrase is due. A follow-up is promised only when it's coming.
- A follow-up sets its slip, and "Practice" does when its rule says so. Forgetting the sign there would
  be blamed on the signature or an accidental as before, and carrying it would be the very same slip.
  That leaves out an accidental that only repeats the key signature, which the page doesn't write.
  That a forgotten sign's follow-up keeps the whole key signature is only tested.
- The limit of three follow-ups holds in any number of tabs that have heard of each other's progress.
  Only finishing a fresh phrase ends the run or moves on to the next kind, and the one that's due
  changes clef under "Both". The order of the kinds, and that a fresh phrase ignores the waiting slips,
  are only tested.

Most of these are proved for one key, press or phrase at a time. rules/whole_phrase.stet also proves
that a missed edge note holds its range and that the latest slip is first, over any phrase with no
"Open more" in the middle. rules/whole_sitting.stet proves the limit of three over any run of phrases.

Two things are checked as the page runs. It checks its best random draft of each phrase, and if that
doesn't suit, falls back on a plain one that's proved to. It also checks saved progress as it reads it.

## What's only tested

- That the page always manages to write a phrase is tested for every trap, choice and pair of ranges,
  and for random slips. So are its changes of clef, its neighboring notes, its four beats to a bar, and
  how often a sign can be carried to the other staff.
- Imaginary pupils with one bad habit each check that the drill finds that habit and no other, except
  that ignoring the key signature after a natural counts as carrying the natural.
- Every word and drawing is only tested, as are timing, saving and playing in two tabs. The page's
  tests read the music from the drawing, with a reader that shares no code with the rules. They play by
  mouse, keyboard, fingers and a fake MIDI piano, but not by pen.
- Tests in Chromium check that notes, signs, names and the highlight don't collide, and that the grand
  staff, the piano and the "Open more" buttons fit 1366×768 and 390×844.
- Each MIDI key's tones are tested, but not that the browser plays them. Nor does a test run
  midi_port.stet, which gets MIDI messages from the browser and tells which were held back while the
  page was hidden. Both were checked by hand in Chromium, with a pretend piano.

## Where the code is

All of it is in site/src. The rules are plain functions in rules/, with their claims and tests.
session.stet holds the drill's state and calls them, and touch.stet, typing.stet and midi.stet bring it
the keys. views/ draws the page, and tests/ has the page's tests, by subject.

The page uses Stet's look, icons, dialog, toasts, tooltips, shortcuts and list_keys. It leaves out
tabs, since the progress panels are meant to be seen while you play. It leaves out extra/data_table,
since the four traps are cards with nothing to sort or filter. The staff is drawn by hand in SVG, with
no music font.
