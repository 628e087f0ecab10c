# Notes

## Rules that must always hold

1. My part has exactly the phrases that my instrument is given, each starting on the same beat as in
   every other part, and silence elsewhere. They read back to exactly the pitches and durations that the
   copyist entered, apart from octave shifts that are marked.
2. A phrase moves by whole octaves, all of it together. An octave that the arranger chose is never
   overruled, and otherwise a phrase moves only when I couldn't play it where it is, or play its passage
   as one line. A phrase of only rests never moves.
3. I'm told of every note in my part that my instrument can't play.
4. A note outside the scale is flagged, and nothing but a copyist's or the arranger's own
   correction ever changes a note.
5. When I change the home note, I'm shown every phrase that no longer fits an instrument that has it,
   and that report never disagrees with the parts.
6. A retake has just what my whole part has in the cycles that I asked for, under the same numbers for
   every player, and tells me of every note that it cuts.
7. A Western part's heading and its music call the written home note by the same name.
8. A reading flags exactly the notes that are outside its part's own range and scale.
9. Nobody outside my session sees its music, and nobody in it changes more than their role allows.
10. What I was told is saved stays saved. A copyist can correct or delete a melody only by naming its
    latest revision, and a correction changes only the melody that it was fetched from.
11. No later version of the program changes the pitches or durations that a stored melody or a printed
    part means.

## Other rules

### Entering and correcting

- Phrases follow each other from the first beat of the cycle, so a late start is entered as a rest. A
  phrase can't start with a hold, and the last cycle isn't padded.
- An entry with a bar line where the cycle has none is refused. `|` may end a cycle too.
- Flags in a copyist's entry are ignored, and worked out afresh.
- Two melodies in a session can't have the same title, ignoring case and outer spaces.
- A correction is refused if the scale or style that it names differs from what it was fetched in.
  Editing its `home` moves a Western entry's notes.
- A correction is checked for `stale` and then for `scored` before its music is read. Another melody's
  `version` is `stale` even if the entry's scale or style isn't defined here.
- Deleting a melody gets 400 unless its revision is a whole number, whatever the caller's role.
  Deleting a session or an account needs no revision.

### Scales, styles and spelling

- A scale is one set of notes, going up and coming down. Ornaments aren't written.
- A melody keeps its pitches when its scale is redefined. Only its flags and spelling change.
- A scale, a style or an instrument can't be deleted while a melody, a player or a scoring uses it.
- A plain syllable is the scale's first form of that degree. For a degree that the scale leaves out,
  it's the major scale's. Any other pitch takes a sharp or a flat.
- Syllables are the same on a transposing instrument. The part says which written note is home.
- Western names are entered at concert pitch, and are spelled by the scale's degrees, unless that would
  take a double sharp or flat. A written home note on a white key keeps its letter, and one on a black
  key takes whichever gives the scale fewer sharps and flats. A sharp or a flat applies only to its own
  word.
- The `home` of an entry that's fetched in Western names is spelled as its music spells it. That and
  a part's heading use C to B, # and b in every style. Elsewhere a black key is C#, Eb, F#, Ab or Bb:
  in reports, readings, headings in syllables, and a transposing instrument's sounding home note.
- When a word is tried again, only the word is split, and never the style's signs. So a word that has a
  sign with a built-in accent is refused if another of its letters has been joined to a mark, as in
  `réḃ`.
- A style is refused for a flaw that it has as it's typed before one that it has once split. A saved
  style that has the second kind can't be sent again as it is.

### Scorings, parts and reports

- A scoring's revision is checked before its instruments and phrase numbers are, and saving it doesn't
  make a new revision. Its `unplayed` may be sent back, and is ignored.
- Passages that touch aren't joined.
- Every player can fetch a part for every melody.
- A retake's cycle numbers are padded as the whole part's are. Nothing says that its first phrase began
  earlier, unless a note is cut.
- `cycles` is checked last, so only someone who may fetch the part is told how many cycles it has. Its
  numbers may have leading zeros, and it can't be given twice.
- `GET /fit` checks its query before the caller's place in the crew. Other routes ignore a parameter
  that they don't know.

### Readings

- A part is refused for its legend or a repeated top line first, then for its music, and last for its
  `Length`.
- A part with a `Retake` line reads back from whichever cycle and phrase its music starts with. Any
  other part has to start at 1.
- A `Range` line is understood if it's two pitches with `to` between them, the lower first, and then
  `, sounding` or nothing. Any other is ignored.
- A tacet phrase that was rewritten by hand as several rests reads back as those rests.

### Accounts and repeats

- A session's arranger can't leave. Deleting their account deletes their sessions.
- If a repeated write's first reply showed anything of the session, a caller who has since lost the
  role for it is refused. Three repeats have rules of their own:
  - Signing up gets 409 `taken`, and the account that the first request made can log in.
  - Logging in logs in again, and gets a new token.
  - Opening a session gets its first reply even if that session has since been deleted, and opens none.
