// Music as one player plays it: in sounding pitches, at one home note, on one instrument.
import ./beats { Length }
import ./instrument { Instrument, is_playable }
import ./phrase { Note, Phrase }
import ./phrase_mark { Mark }
import ./pitch { Pitch }
import ./scale { Scale }
import ./share { Share }

// A note with no pitch is a rest.
pub data PlayedNote {
  sounding: Int?,
  length: Length,
  is_outside_scale: Bool = false,
  is_unplayable: Bool = false,
}

// The notes' pitches already include the mark's octave shift.
pub data PlayedPhrase { mark: Mark, notes: List<PlayedNote> }

pub fn PlayedPhrase.breaks_tacet(self) -> Bool {
  @mark is :tacet and @notes.any(note => note.sounding is not none)
}

pub spec fn ticks_in(phrases: [PlayedPhrase]) -> Int {
  phrases.sum(phrase => phrase.notes.sum(note => note.length))
}

// Whether `played` is `note` and nothing else, moved by exactly so many octaves.
pub spec fn is_same_music(played: PlayedNote, note: Note, home: Int, octaves: Int) -> Bool {
  played.length == note.length and match (played.sounding, note.offset) {
    (some(sounding), some(offset)) => sounding == home + offset + 12 * octaves
    (none, none) => true
    _ => false
  }
}

// Whether the phrase has a "!" in its part.
pub spec fn is_flagged(phrase: Phrase, mark: Mark, home: Int, instrument: Instrument) -> Bool {
  mark is :plays(octaves) and not is_playable(phrase, home, octaves, instrument)
}

pub fn arrange_all(
  phrases: [Phrase],
  share: Share,
  home: Pitch,
  scale: Scale,
  instrument: Instrument,
) -> List<PlayedPhrase> {
  // Each phrase is arranged as the instrument's share marks it.
  claim result.map(done => done.mark) == share.marks(phrases, home, instrument)
  claim result.size == phrases.size and every at in 0..phrases.size {
    result[at] == arrange(phrases[at], result[at].mark, home, scale, instrument)
  }

  // Each starts where it does in the melody, whoever plays it.
  claim every at in 0..=phrases.size { ticks_in(result[..at]) == phrase.ticks_in(phrases[..at]) }

  claim if phrases.all(entered => not entered.notes.is_empty()) {
    result.sum(done => done.notes.size) <= phrases.sum(entered => entered.notes.size)
  }

  marks = share.marks(phrases, home, instrument)
  var arranged = List<PlayedPhrase>()
  for at, next in phrases {
    invariant arranged.size == at and every done in 0..at {
      arranged[done].mark == marks[done]
        and arranged[done] == arrange(phrases[done], marks[done], home, scale, instrument)
    }

    invariant every done in 0..=at {
      ticks_in(arranged[..done]) == phrase.ticks_in(phrases[..done])
    }

    invariant if phrases.all(entered => not entered.notes.is_empty()) {
      arranged.sum(done => done.notes.size) <= phrases[..at].sum(entered => entered.notes.size)
    }

    arranged.push(arrange(next, marks[at], home, scale, instrument))
  }

  arranged
}

pub fn arrange(
  phrase: Phrase,
  mark: Mark,
  home: Pitch,
  scale: Scale,
  instrument: Instrument,
) -> PlayedPhrase {
  claim result.mark == mark

  // No note is added, dropped or corrected, and they all move by the octaves that are marked.
  claim if mark is :plays(octaves) {
    result.notes.size == phrase.notes.size and every at in 0..phrase.notes.size {
      is_same_music(result.notes[at], phrase.notes[at], home, octaves)
    }
  }

  claim if mark is :tacet { result.notes.size == 1 and result.notes[0].sounding is none }

  // Exactly the notes that are out of range, or outside the scale, are flagged.
  claim every note in result.notes {
    note.is_unplayable
      == (note.sounding is some(sounding)
        and (sounding < instrument.lowest or sounding > instrument.highest))
  }

  claim every note in result.notes {
    note.is_outside_scale == (note.sounding is some(sounding) and not scale.has(sounding - home))
  }

  // This ties a home note's report to the parts.
  claim result.notes.any(note => note.is_unplayable) == is_flagged(phrase, mark, home, instrument)

  // So the next phrase starts on the same beat in every part.
  claim result.notes.sum(note => note.length) == phrase.notes.sum(note => note.length)

  notes: List<PlayedNote> = match mark {
    :plays(octaves) => phrase.notes.map(note => play(note, home, octaves, scale, instrument))
    :tacet => [PlayedNote { sounding: none, length: phrase.notes.sum(note => note.length) }]
  }

  PlayedPhrase { mark, notes }
}

fn play(note: Note, home: Pitch, octaves: Int, scale: Scale, instrument: Instrument) -> PlayedNote {
  offset = note.offset else return PlayedNote { sounding: none, length: note.length }
  sounding = home + offset + 12 * octaves
  PlayedNote {
    sounding,
    length: note.length,
    is_outside_scale: not scale.has(sounding - home),
    is_unplayable: not instrument.can_play(sounding),
  }
}

// The phrase as the copyist entered it, for no instrument in particular.
pub fn at_home(phrase: Phrase, home: Pitch, scale: Scale) -> List<PlayedNote> {
  phrase.notes.map(note => PlayedNote {
    sounding: note.offset.map(offset => home + offset),
    length: note.length,
    is_outside_scale: note.is_outside(scale),
  })
}
