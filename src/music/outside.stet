// Finds the notes that are outside a melody's scale, for its copyist.
import ./phrase { Note, Phrase, ticks_in }
import ./scale { Scale }

// `phrase` counts from 0, and `at` is in ticks from the start of the melody.
pub data Place { phrase: Size, at: Size }

// Whether one of `notes`, which begin at `start`, begins at `at` and is outside the scale.
spec fn is_outside_at(notes: [Note], start: Int, at: Int, scale: Scale) -> Bool {
  any index in 0..notes.size {
    at == start + notes[..index].sum(note => note.length)
      and notes[index].offset is some(offset)
      and not scale.has(offset)
  }
}

spec fn Place.is_outside(self, phrases: [Phrase], scale: Scale) -> Bool {
  @phrase < phrases.size
    and is_outside_at(phrases[@phrase].notes, ticks_in(phrases[..@phrase]), @at, scale)
}

pub fn places(phrases: [Phrase], scale: Scale) -> List<Place> {
  // Exactly the places where a note outside the scale begins are listed.
  claim every place: Place { result.has(place) == place.is_outside(phrases, scale) }

  var found = List<Place>(), start = 0
  for index, phrase in phrases {
    invariant start == ticks_in(phrases[..index])

    found.append(in_phrase(phrase.notes, index, start, scale))
    start += phrase.notes.sum(note => note.length)
  }

  found
}

fn in_phrase(notes: [Note], phrase: Size, start: Size, scale: Scale) -> List<Place> {
  claim every place: Place {
    result.has(place) == (place.phrase == phrase and is_outside_at(notes, start, place.at, scale))
  }

  var found = List<Place>(), at = start
  for note in notes {
    if note.is_outside(scale) { found.push(Place { phrase, at }) }
    at += note.length
  }

  found
}
