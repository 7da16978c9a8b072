# Reading Notes on the Staff

A note reading drill for adult piano beginners. You play a two-bar phrase on a drawn piano. When a
key is wrong, the page works out why: the other clef, a miscounted line, a forgotten key signature
or a misread accidental. It shows you on the staff, and writes the next phrase around that trap.
You start with three landmark notes in each clef, and more open as you get quicker.

    stet run --watch    # serves the page
    stet release        # writes it to site/dist

Click or tap the keys. Or type a letter from A to G, after `+` for a sharp or `-` for a flat. Or
plug in a MIDI piano and press its button at the top. Progress is kept in the browser, and there's
no server. The page is written in Stet, whose pages are experimental, and has only been tried in
Chromium.

## The rules that it keeps

From the brief:

1. A sharp, flat or natural holds for its line or space until the bar ends.
2. Any spelling of the right key is correct.
3. The range never widens while its edge notes are being missed.

Where the brief is silent:

- **Each clef has its own range,** so trouble in the bass doesn't hold the treble back. An edge note
  is an open note with a closed one beside it, which includes those beside the gaps between landmarks.
- **A note is being missed** if one of its last three readings was a wrong key or "Show me".
- **A range widens** by a note or two at the end of a phrase that used it and missed none of its
  edges, if each edge note's last three readings have no miss and two are quick. Quick is within 3
  seconds unless you choose otherwise, and a phrase's first note gets 2 more. Rhythm isn't marked.
- **If a key fits two traps,** the misreading closest to the written note is counted. The other
  clef's letter counts in any octave, except when it's also the next line or space along. That's
  counted as a miscount, and the page mentions both. The white key next door is a miscount too, and
  not an E♯, B♯, F♭ or C♭, unless the phrase has had that accidental.
- **A typed name has no octave.** It means the nearest key of that name, unless it's what the other
  clef would call the note, which counts as a clef mix-up.
- **A note counts for one slip at most,** though every wrong key is explained. Playing the previous
  note's key again within a quarter of a second is ignored.
- **The latest slip is practiced first,** if its clef is among those chosen. Traps then take turns,
  and each is let go after two phrases in which you get past it.

## What's proved

The claims are in site/src/rules, which has no state or views.

- An accidental decides each later note on its line or space in its bar, until another replaces it.
  Every other note follows the key signature. Which signs a key signature has, and which key a
  spelled note is, are only tested.
- A key is marked right exactly when it's the note's key, and a typed name finds that key exactly
  when it's a spelling of it. Every note that can be written is within the piano's compass.
- Playing a key never widens a range. Finishing a phrase doesn't either, if an edge note is being
  missed, and a wrong key is remembered until three more readings of that note. The lowest and
  highest notes are always edges. That quick reading does widen it is only tested.
- Each note opens beside one that opened earlier, and a phrase has only notes from the ranges that
  it was composed for.
- The note that you're said to have played is the key that you did play, and a trap is only blamed
  for a note on a line or space that it could lead to. The other clef's note, a note up to two steps
  away and the note without its sharp or flat are always put down to a trap. Telling a key
  signature slip from an accidental one is only tested.
- A counted slip goes to the front of the queue. The phrase that's written for it has that note,
  and for a key signature or an accidental, has it where forgetting the sign gives a wrong key.

## What's only tested

The rest of composing is tested: changes of clef, neighboring notes, four beats to a bar, and how
the queue takes turns. Imaginary pupils with one bad habit each check that the drill finds that
habit and no other.

So is everything on the screen, along with timing and saving. The page tests have a reader of their
own, which plays from the shapes and positions in the drawing and shares no code with the rules.

No test listens to the sound, and of MIDI only the decoding of messages is tested. Both were checked
once by a script in Chromium, with a pretend piano and not a real one.

## Stet's parts

It uses the look, icons, dialog, toasts, tooltips, shortcuts and list_keys. It leaves out tabs,
since the progress panels are meant to be seen while you play, and extra/data_table, since the four
traps are cards with nothing to sort or filter. The staff is drawn by hand in SVG, with no music font.
