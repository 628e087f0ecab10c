# Notes

## Rules that must always hold

1. The phrases that I'm given read back to exactly the pitches and durations that the copyist entered,
   apart from octave shifts that are marked on my part. With no scoring, I'm given them all.
2. A phrase moves by whole octaves, all of it together, and only when the arranger chose that, or I
   couldn't otherwise play it, or play its passage as one line. A phrase of only rests never moves.
3. I'm told of every note in my part that my instrument can't play.
4. A note outside the scale is flagged, and nothing but a copyist's or the arranger's own
   correction ever changes a note.
5. When I change the home note, I'm shown every phrase that no longer fits an instrument that has it.
6. Nobody outside my session sees its music, and nobody in it changes more than their role allows.
7. What I was told is saved stays saved, and another copyist doesn't overwrite it unseen.
8. No copyist deletes a melody without naming its latest revision.
9. A Western part's heading and its music call the written home note by the same name.
10. Every stored melody, and every part that read back before, still means the same pitches and
    durations.
11. A part has exactly the phrases that its instrument is given, each starting on the same beat as in
    every other part, and silence elsewhere. A retake has as much of them as falls in its cycles.
12. An octave that the arranger chose is never overruled.
13. A report never disagrees with the parts.
14. A retake has the cycles that I asked for, under the same numbers for every player.
15. A part that's fetched without `cycles` is whole, and retakes change nothing in it.
16. A correction changes only the melody that it was fetched from.
17. A reading flags exactly the notes that are outside its part's own range and scale.
18. A retake tells me of every note that it cuts.

## Other rules

- A phrase may move by several octaves, and moves by the fewest that make all of it playable. If none
  does, it stays where it is, and each note that's out of range is reported.
- A passage with `octaves` moves by exactly that many. One without moves as a whole, by the fewest that
  make all of it playable, and if none does, each phrase is fitted alone. Passages that touch aren't
  joined.
- A scoring names only a revision, and no melody, so the arranger can copy it to another melody.
- A scoring's revision is checked before its instruments and phrase numbers are. Its `unplayed` may be
  sent back, and is ignored.
- A part doesn't say which scoring it came from. A scoring leaves the melody's revision alone, so parts
  from before and after a new scoring have the same top lines.
- A scored melody keeps its number of phrases. A correction with any other number gets 409 `scored`
  before its music is read, unless it's `stale`.
- A tacet phrase that was rewritten by hand as several rests still reads back, as those rests.
- A retake's phrases are in the octaves that they have in the whole part, even if the notes that made
  one move aren't printed. Its cycle numbers are padded as the whole part's are.
- A retake that starts inside a phrase opens with that phrase's mark. A note that's held into it is
  written by name, with its flags, and its notices are for the retake's first beat. A note that's held
  past its end is cut short. Nothing says that a phrase began earlier, unless a note is cut.
- `cycles` is checked last, so only someone who may fetch the part is told how many cycles it has. Its
  numbers may have leading zeros, and it can't be given twice.
- A report that's asked for again is of the melodies, scorings and instruments as they are now.
- `GET /fit` checks its query before the caller's place in the crew. Other routes ignore a parameter
  that they don't know.
- The music moves with the home note, so Western parts change and syllables stay the same.
- A scale is one set of notes, going up and coming down. Ornaments aren't written.
- Every player can fetch a part for every melody.
- A melody keeps its pitches when its scale is redefined. Only its flags and spelling change.
- A plain syllable is the scale's first form of that degree. For a degree that the scale leaves out,
  it's the major scale's. Any other pitch takes a sharp or a flat.
- Syllables are the same on a transposing instrument. The part says which written note is home.
- Western names are entered at concert pitch, and are spelled by the scale's degrees. A written home
  note on a white key keeps its letter, and one on a black key takes whichever gives the scale fewer
  sharps and flats. A sharp or a flat applies only to its own word.
- The `home` of an entry that's fetched in Western names is spelled as its music spells it. That and
  a part's heading use C to B, # and b in every style. Elsewhere a black key is C#, Eb, F#, Ab or Bb:
  in reports, readings, headings in syllables, and a transposing instrument's sounding home note.
- Phrases follow each other from the first beat of the cycle, so a late start is entered as a rest. A
  phrase can't start with a hold, and the last cycle isn't padded.
- An entry with a bar line where the cycle has none is refused. `|` may end a cycle too.
- Flags in a copyist's entry are ignored, and worked out afresh.
- When a word is tried again, only the word is split, and never the style's signs. So a sign with a
  built-in accent, such as `ré`, has to be typed as it was defined, and a word that has one is refused
  if another of its letters has been joined to a mark, as in `réḃ`.
- A saved style whose signs would clash once split still works, and so do its parts, but it can't be
  sent again as it is. A sign's 16 bytes are counted as it's sent.
- A duration is a whole number of 10,080ths of a beat. Any other is refused, and never rounded.
- Two melodies in a session can't have the same title, ignoring case and outer spaces.
- A correction is refused if the melody has changed since it was fetched, or if the scale or style that
  it names differs from what it was fetched in. Editing its `home` moves a Western entry's notes.
- Another melody's `version` is `stale`, even if the entry's scale or style isn't defined here.
- Deleting a melody gets 400 unless its revision is a whole number, whatever the caller's role.
  Deleting a session or an account needs no revision.
- A scale, a style or an instrument can't be deleted while a melody, a player or a scoring uses it.
- A part reads back by its own top lines, whatever has changed in the session since. It's refused
  if its music isn't the `Length` that they give. One with no such line is read without that check.
- A part with a `Retake` line reads back from whichever cycle and phrase its music starts with, as the
  notes that are printed. What that line says isn't checked. Any other part has to start at 1.
- Reading a part back uses no checksum, so one that was corrected by hand is still read.
- A `Range` line is understood if it's two pitches with `to` between them, the lower first, and then
  `, sounding` or nothing. Any other is ignored, and never gets a part refused.
- Anyone may sign up, and an arranger may add any account to a crew without asking.
- An account that already has an email address as its name can log in, but can't be added to a crew.
- A write that's repeated with its `idempotency-key` gets its first reply, up to the size that
  README.md gives. If that showed anything of the session, a caller who has since lost the role for it
  is refused instead. Three repeats are different:
  - Signing up gets 409 `taken`, and the account that the first request made can log in.
  - Logging in logs in again, and gets a new token.
  - Opening a session gets its first reply even if that session has since been deleted, and opens none.
- A session's arranger can't leave or be replaced. Deleting their account deletes their sessions.
- An arranger has at most 50 sessions. A session has at most 200 people, and 100 each of scales,
  styles, instruments and melodies.
- A melody has at most 100 phrases, 2,000 notes and rests, and 10,000 beats. Its notes are within 127
  semitones of the home note, and its cycle has at most 16 sections of up to 32 beats.
- A scoring has at most 1,000 passages, and a chosen shift is at most four octaves.
- A style has at most 24 duration marks, and a sign has at most 16 bytes. A transposition is at most
  four octaves, and a home note or the end of a range is from C-1 to G9.
