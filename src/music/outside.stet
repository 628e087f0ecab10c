// Finds the notes that are outside a melody's scale, for its copyist.
import ./phrase { Note, Phrase, ticks_in }
import ./placed { Place, Placed }
import ./scale { Scale }

// Whether one of `notes`, which begin at `start`, begins at `at` and is outside the scale.
spec fn is_outside_at(notes: [Note], start: Int, at: Int, scale: Scale) -> Bool {
  any index in 0..notes.size {
    at == start + notes[..index].sum(note => note.length)
      and notes[index].offset is some(offset)
      and not scale.has(offset)
  }
}

spec fn is_outside(place: Place, phrases: [Phrase], scale: Scale) -> Bool {
  Place { phrase, at } = place
  phrase < phrases.size
    and is_outside_at(phrases[phrase].notes, ticks_in(phrases[..phrase]), at, scale)
}

pub fn places(phrases: [Phrase], scale: Scale) -> List<Place> {
  // Exactly the places where a note outside the scale begins are listed.
  claim every place: Place { result.has(place) == is_outside(place, phrases, scale) }

  lists = phrases.map(phrase => phrase.notes[..])
  prove every place: Place {
    if is_outside(place, phrases, scale) {
      any note in phrases[place.phrase].notes {
        note.is_outside(scale) and placed.is_in(Placed { place, note }, lists)
      }
    }
  }

  placed.notes_where(lists, it => it.note.is_outside(scale)).map(it => it.place)
}
