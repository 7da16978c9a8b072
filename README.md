# Reading Notes on the Staff

A note reading drill for adult piano beginners. You play a two-bar phrase on a drawn piano. When a
key is wrong, the page works out why: the other clef, a miscounted line, a forgotten key signature
or a misread accidental. It shows you on the staff, and writes the next phrase around that trap.
You start with three landmark notes in each clef, and more open as you get quicker, or when you press
"Open more treble notes" or "Open more bass notes". Choose "Treble", "Bass", "Both" to take them in
turn on one staff, or "Grand staff" to read the two together.

    stet run --watch    # serves the page
    stet release        # writes it to site/dist

Click or tap the keys. Or type a letter from A to G, after `+` for a sharp or `-` for a flat. Or
plug in a MIDI piano and press its button at the top. Progress is kept in the browser, and there's
no server. The page is written in Stet, whose pages are experimental, and has only been tried in
Chromium.

## The rules that it keeps

These always hold:

1. A sharp, flat or natural decides later notes on its own line or space of its own staff until the
   bar ends, and no others.
2. Any spelling of the right key is correct.
3. The range never widens while its edge notes are being missed, even if you press "Open more".
4. Every grand staff phrase uses both staves, with only notes that are open in each one's clef.
5. You never finish four planned follow-ups without finishing a fresh phrase between them.
6. "Open more" opens nothing but its own clef's next notes, and never closes one.
7. "Open more" changes no reading, slip, waiting trap or time, nor when a fresh phrase is due.
8. Nothing is marked or saved for a swipe, or for anything that's played while the page is hidden.
9. A phrase never counts towards a slip unless it gave you the chance to make that slip again.
10. While you can see the music, the right key is marked right, and any other key is a miss unless
    it comes within a quarter of a second of the previous note.

In more detail:

- **Each clef has its own range,** so a missed edge note in one doesn't hold the other's. An edge
  note is an open note with a closed one beside it, which includes those beside the gaps between
  landmarks.
- **A note is being missed** if one of its last three readings was a wrong key or "Show me".
- **A range widens by itself,** a note or two at the end of a phrase that used it and missed none of
  its edges, if each edge note's last three readings have no miss and two are quick. Quick is within
  3 seconds unless you choose otherwise, and a phrase's first note gets 2 more. Rhythm isn't marked.
- **If a key fits two traps,** the misreading closest to the written note is counted. The other
  clef's letter counts in any octave, with the sign that it would have there or on its plain white
  key, except when it's also the next line or space along. That's counted as a miscount, and the page
  mentions both. An accidental is only blamed for a key that forgetting it, or carrying it too far,
  would give. So F♯ for G♯ isn't taken for a G♭.
- **A typed name has no octave.** It means the nearest key of that name, unless it's what the other
  clef would call the note, with its sign or without, which counts as a clef mix-up. If that name also
  fits the next line or space along, the page mentions the miscount too.
- **Typing has two limits.** Typed answers widen the range, though they don't show that you know the
  octave. And double sharps and flats, which the page never writes, can't be typed.
- **A note counts for one slip at most,** though every miss is explained. The second half of a double
  click that began off the piano is ignored.
- **A brushed key is ignored,** however it's played. That's any wrong key less than a quarter of a
  second after the phrase's previous note was marked right, and it doesn't lengthen that time. For a
  finger that lands while the previous note's is still down, the time runs from when that one landed.
- **Brushing has two limits.** The right key is right however soon it comes, even if it repeats the
  previous note's, so a double click can play two notes. And a brush that lands before the right key
  is still a miss.
- **The latest slip is practiced first,** if its clef is among those chosen and no fresh phrase is
  due. Traps then take turns, and each is let go after two phrases in which you get past it.
- **Only a phrase that sets the slip counts** towards its two. It's written for that trap and has the
  missed note in its own clef. After a forgotten sign, the note has the same sign again, from a key
  signature or an earlier accidental as it was before, though the key may be another.
- **"Practice" sets the waiting slip,** if its clef is among those chosen and its notes are open.
- **While your choice keeps a slip waiting,** its card says which clef it's waiting for, or that it
  needs the grand staff, in place of the phrases to go.
- **A trap's later slip replaces its earlier one.** Accidentals are one trap, with one card and one
  count.
- **A sign that you carried too far is set again,** with its clef and key signature, and a heading
  and a tip of its own. For another octave, the note that had the sign has it again, and the missed
  note comes later in that bar. For the barline, the sign is in force on the missed note's line or
  space as the first bar ends, and the second has that note. Either way it's under no accidental.
- **Nothing is marked while the help is open,** or its "Start over?" question, nor is it marked
  afterwards. A MIDI key still sounds, and the pedal doesn't bring the next phrase. The waiting
  note's clock keeps running.
- **A hidden page takes no notice of a MIDI piano,** so it gives no mark, sound or next phrase, then
  or afterwards. The waiting note's clock keeps running. A page that's showing is still marked without
  the focus, so switch its piano off if you play something else in a window beside it.
- **A swipe that begins on the piano marks nothing,** though its key sounds, and one that goes up or
  down scrolls the page. A finger or a pen is swiping once the page scrolls, or it has gone 20 pixels
  in any direction. The mouse plays a key as it goes down.
- **A tap is marked as the finger lifts,** however long it's held, and is timed from when it landed.
  Fingers that overlap are marked in the order that they landed, so a tap waits for any earlier finger
  that's still on the piano.
- **Keys sound in equal temperament,** with A4 at 440 Hz.
- **Every phrase is in 4/4,** and says so between its key signature and its first note. The highlight
  takes in the note's accidental, and covers only the note's own staff.

The "Open more" buttons, under "Your range":

- **A press opens one step at once,** the notes that would have opened next in that clef, whether or
  not it's chosen. The range is saved, and goes on widening from there. Once every note of a clef is
  open, its button goes.
- **A missed edge note holds the button too.** The ticket that asked for the buttons doesn't mention
  rule 3, so it stands. While one of a clef's edge notes is being missed, its button is dimmed and
  opens nothing, and its line of advice names the note. It works again as soon as that note has been
  read right three times, however slowly. A miss on any other note doesn't hold it.
- **The phrase on the stand stays as it is,** with its marks and its summary, and the waiting note's
  clock keeps running.
- **The clef's panel says what the latest press opened,** in the tab where it was pressed, until the
  next phrase begins there or another tab starts over.

Fresh phrases, under every choice:

- **A fresh phrase is planned as if no trap were waiting.** Once you've finished three follow-ups in
  a row, planned phrases are fresh until you finish one, and no follow-up is promised. Under "Both",
  that phrase starts in the clef that the last follow-up's first note wasn't in.
- **They take their kinds in turn,** however many other phrases come between: plain reading, an
  accidental, the clefs, plain reading and a key signature. A clef that has only its landmarks gets
  plain reading. One that happens to set a waiting slip counts towards it, as "Practice" does.
- **"Practice" phrases, skipping, reloading and changing your choice** neither add to the run of
  follow-ups nor end it.
- **Tabs share the run.** When one finishes the third follow-up, a follow-up that's still unfinished
  in another is replaced with a fresh phrase.

The grand staff:

- **The tune passes between the staves,** a note at a time. Every phrase has at least two notes on
  each, and changes staff inside a bar.
- **A note belongs to its staff's clef,** for its range, readings and slips, so one phrase can widen
  both ranges. A slip is followed up in its own clef, whichever choice it was made under.
- **A clef mix-up's follow-up** also has the other staff's note on the same line or space, or else
  the nearest open one.
- **A sign is carried to the other staff** if a note is under no accidental, and you give it one
  that's in force on its letter, in any octave, on the other staff. A sign that has been replaced or
  is in the last bar isn't in force. This wins over a forgotten signature or a miscount, and loses to
  a sign carried on the note's own staff.
- **That slip follows the rules for carried signs.** Its follow-ups keep the key signature, the sign,
  and both notes on their staves, in one bar. Under the other three choices it waits.
- **About three in eight of the grand staff's accidental phrases set that slip,** by chance, unless
  they're written for a waiting slip. The others steer clear of it.

## What's proved

These are proved of the rules in site/src/rules, and of one function in site/src/midi.stet. The
proofs stop at the page: that it hands those rules the right key, time and clef, and shows and saves
their answers, is only tested.

- **Notes and keys.** Each written note is the key that you'd reach by walking from middle C, and is
  within the piano's compass. Each clef has its G or F on the right line, and each key signature has
  the signs that the circle of fifths gives it. The printed names are only tested.
- **Accidentals.** One decides each later note on its line or space of its staff in its bar, until
  another replaces it. Every other note follows the key signature.
- **Marking.** A key is marked right exactly when it's the note's key, however soon it comes. Any
  other is a miss, unless it's brushed as the rule above says, and then it changes nothing. A typed
  name finds the note's key exactly when it's a spelling of it, and otherwise the other clef's key,
  signed or plain, or the nearest of that name.
- **Explaining.** Every wrong key gets an explanation, which names the key that you did play. A trap
  is only blamed for a line or space that it could lead to. A note up to two steps away is a miscount,
  unless a sign on the page could explain the same key. Other ties between traps are only tested.
- **The other clef's letter,** signed or plain and in any octave, is always put down to a trap. It's
  a clef mix-up if it's typed, or unless its key fits the note's own line or space or one up to two
  steps away. No other key is a clef mix-up. The words and the figure are only tested.
- **Signature or accidental.** Leaving out an accidental is blamed on that accidental. Leaving out
  the signature's sharp or flat is blamed on the signature, unless an earlier natural could have
  suggested it, and nothing else is. No accidental is blamed unless the phrase has one on that letter,
  and you played the plain note, the signature's or an earlier accidental's.
- **The other staff.** You're told that you carried a sign to the other staff exactly when the rule
  above says so.
- **Readings.** A wrong key or "Show me" adds a miss to its note, and a right first try adds a quick
  or a slow reading. The key that corrects a miss adds none. No other note's readings change, and
  finishing a phrase changes none, so a miss is remembered until three more readings of its note.
- **Widening.** A range widens a step at a time, and each new note is beside an open one. Which notes
  each step opens is only tested. The lowest and highest notes are always edges.
  - **By itself,** it widens only at the end of a phrase, and exactly when the rule above says so.
    One wrong key or "Show me" on an edge note stops that, however well you play the rest.
  - **"Open more"** opens its clef's next step exactly when there is one and none of that clef's edge
    notes is being missed. It opens no other note, closes none and changes nothing else in your
    progress. That it leaves the phrase, its summary and its clock alone is only tested.
- **Waiting traps.** Each trap remembers only its latest slip, and the latest of all is first in line,
  even once its phrase has ended. A phrase counts towards a trap only if it was written for that trap,
  it sets the waiting slip, and you got past it. The trap then goes to the back of the line, and is
  let go the second time. What the card says is only tested.
- **The next phrase** has only open notes in the chosen clefs. After "Practice", it's for the trap
  that you asked for, and sets its waiting slip if your choice and range allow. Otherwise it follows
  up the first waiting slip that they allow, and sets it, or is fresh if there's none or a fresh phrase
  is due. A follow-up is promised only when it's coming.
- **A phrase that sets a slip** has the missed note in its own clef.
  - **After a forgotten sign,** the note has the same sign, and forgetting it would again be blamed on
    the signature or on an accidental, as it was before. That leaves out an accidental that only
    repeats the key signature, which the page doesn't write. That a follow-up keeps the whole key
    signature is only tested.
  - **After a carried sign,** it has the slip's key signature and sign, placed as the rule above says,
    so the same wrong key would be the very same slip.
- **A grand staff phrase** has at least two notes on each staff, and changes staff inside a bar,
  which no other choice's phrase does. One for a clef mix-up has the other staff's note on the same
  line or space, or the nearest open one.
- **Fresh phrases.** You finish at most three follow-ups without a fresh phrase between them, in any
  number of tabs that have heard of each other's progress. Only finishing a follow-up adds to that
  count, and only finishing a fresh phrase clears it or moves on to the next kind. Under "Both", the
  fresh phrase that's due starts in the clef that the last follow-up didn't. The order of the kinds,
  and that a fresh phrase ignores the waiting traps, are only tested.
- **MIDI** notes and the pedal are decoded as the standard says.

Most of these are proved for one key, press or phrase at a time. Three are also proved for a whole
run of them. rules/whole_phrase.stet covers the missed edge note and the latest slip's place in line,
over any phrase with no "Open more" in the middle. rules/whole_sitting.stet covers the limit of three
follow-ups, over any run of phrases and presses.

That the page always manages to write a phrase isn't proved. It's tested for every trap, choice and
pair of ranges, and for slips that are drawn at random.

## What's checked as it runs

The composer's drafts are random. It checks the best on every call, and if that doesn't suit, falls
back on a plain phrase that's proved to. Saved progress is checked against its types as it's read,
and the drill starts afresh if it doesn't pass.

## What's only tested

The rest of composing is tested: changes of clef, neighboring notes, four beats to a bar, and how
often a sign can be carried to the other staff. Imaginary pupils with one bad habit each check that
the drill finds that habit and no other, except that ignoring the key signature after a natural
counts as carrying the natural.

So is everything on the screen, along with timing, saving and playing in two tabs. The page tests
have a reader of their own, which plays from the shapes and positions in the drawing and shares no
code with the rules. They also play a fake MIDI piano, type with and without Shift, double-click
the buttons that uncover the piano, tab to every tooltip, and play behind the help and its question
and on a hidden page. In Chromium, they swipe, tap and overlap fingers on a phone's screen, though
none uses a pen. They also measure the highlight, the space between notes, signs and names for the
outermost notes, and that the grand staff, the piano and the "Open more" buttons fit 1366×768 and
390×844.

The tones that each of the 128 MIDI keys is given are tested. No test checks that the browser then
plays them, or runs site/src/midi_port.stet, which gets the MIDI messages from the browser and tells
which were held back while the page was hidden. Each has been checked by hand in Chromium, with a
pretend piano and not a real one.

## Stet's parts

It uses the look, icons, dialog, toasts, tooltips, shortcuts and list_keys. It leaves out tabs,
since the progress panels are meant to be seen while you play, and extra/data_table, since the four
traps are cards with nothing to sort or filter. The staff is drawn by hand in SVG, with no music font.
