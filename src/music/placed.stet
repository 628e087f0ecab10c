// Where each note of a melody begins. Whatever names a note by its place gets that from here.
import ./played { PlayedNote, PlayedPhrase, ticks_in }

// `phrase` counts from 0, and `at` is in ticks, both from the start of the melody.
pub data Place { phrase: Size, at: Size }

pub data PlacedNote { place: Place, note: PlayedNote }

// Whether it's one of `notes`, if the first of them begins at `start`.
spec fn PlacedNote.is_among(self, notes: [PlayedNote], start: Int) -> Bool {
  any index in 0..notes.size {
    @note == notes[index] and @place.at == start + notes[..index].sum(note => note.length)
  }
}

pub spec fn PlacedNote.is_in(self, phrases: [PlayedPhrase]) -> Bool {
  @place.phrase < phrases.size
    and @is_among(phrases[@place.phrase].notes, ticks_in(phrases[..@place.phrase]))
}

// The notes and rests, in order.
pub fn notes_in(phrases: [PlayedPhrase]) -> List<PlacedNote> {
  claim every it: PlacedNote { result.has(it) == it.is_in(phrases) }

  var found = List<PlacedNote>(), start = 0
  for index, phrase in phrases {
    invariant start == ticks_in(phrases[..index])

    found.append(in_phrase(phrase.notes, index, start))
    start += phrase.notes.sum(note => note.length)
  }

  found
}

fn in_phrase(notes: [PlayedNote], phrase: Size, start: Size) -> List<PlacedNote> {
  claim every it: PlacedNote {
    result.has(it) == (it.place.phrase == phrase and it.is_among(notes, start))
  }

  var found = List<PlacedNote>(), at = start
  for index, note in notes {
    invariant at == start + notes[..index].sum(earlier => earlier.length)

    found.push(PlacedNote { place: Place { phrase, at }, note })
    at += note.length
  }

  found
}
