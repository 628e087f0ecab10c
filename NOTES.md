# Notes

## Open questions about the spec

- **May a phrase move by more than one octave?** Here it may, since a double bass would otherwise
  get little that it can play. It moves by the fewest octaves that make all of it playable.
- **What if no octave fits the whole phrase?** It stays where it is, and each note that's out of
  range is reported. Moving it would change the music and still leave the arranger a problem.
- **Does the music move with the home note?** Here it does, so Western parts change and syllables
  stay the same.
- **Does a scale have different notes going up and coming down?** Here it's one set of notes, so a
  note is never flagged for the direction that it's approached from. Ornaments aren't written.
- **Does everyone play every melody?** Here every player can fetch a part for each one.

## Rules that must always hold

1. My part reads back to exactly the pitches and durations that the copyist entered, apart from
   octave shifts that are marked on it.
2. A phrase moves by whole octaves, all of it together, and only when I couldn't play it otherwise.
3. I'm told of every note that my instrument can't play.
4. A note outside the scale is flagged, and nothing but a copyist's or the arranger's own
   correction ever changes a note.
5. When I change the home note, I'm shown every phrase that no longer fits.
6. Nobody outside my session sees its music, and nobody in it changes more than their role allows.
7. What I was told is saved stays saved, and another copyist doesn't overwrite it unseen.
