// Finds the notes that are outside a melody's scale, for its copyist.
import ./phrase { Note, Phrase, ticks_in }
import ./pitch { middle_c }
import ./placed { Place, PlacedNote }
import ./played { PlayedPhrase }
import ./scale { Scale }

// Whether one of `notes`, which begin at `start`, begins at `at` and is outside the scale.
spec fn is_outside_at(notes: [Note], start: Int, at: Int, scale: Scale) -> Bool {
  any index in 0..notes.size {
    at == start + notes[..index].sum(note => note.length)
      and notes[index].offset is some(offset)
      and not scale.has(offset)
  }
}

spec fn is_outside(place: Place, phrases: [Phrase], scale: Scale) -> Bool {
  Place { phrase, at } = place
  phrase < phrases.size
    and is_outside_at(phrases[phrase].notes, ticks_in(phrases[..phrase]), at, scale)
}

pub fn places(phrases: [Phrase], scale: Scale) -> List<Place> {
  // Exactly the places where a note outside the scale begins are listed.
  claim every place: Place { result.has(place) == is_outside(place, phrases, scale) }

  // The same notes are outside the scale at every home note.
  entered = phrases.map(phrase => PlayedPhrase {
    mark: :plays(0),
    notes: played.at_home(phrase, middle_c, scale),
  })

  proof flags_mark_the_places(entered, phrases, scale)
  placed.notes_in(entered).filter(it => it.note.is_outside_scale).map(it => it.place)
}

proof fn flags_mark_the_places(entered: [PlayedPhrase], phrases: [Phrase], scale: Scale) {
  require entered.size == phrases.size
  require every at in 0..phrases.size {
    entered[at].notes == played.at_home(phrases[at], middle_c, scale)
  }

  claim every it: PlacedNote {
    if it.is_in(entered) and it.note.is_outside_scale { is_outside(it.place, phrases, scale) }
  }

  claim every place: Place {
    if is_outside(place, phrases, scale) {
      any note in entered[place.phrase].notes {
        note.is_outside_scale and PlacedNote { place, note }.is_in(entered)
      }
    }
  }

  prove every at in 0..=phrases.size { played.ticks_in(entered[..at]) == ticks_in(phrases[..at]) }
  prove every at in 0..phrases.size {
    every index in 0..phrases[at].notes.size {
      entered[at].notes[..index].sum(note => note.length)
          == phrases[at].notes[..index].sum(note => note.length)
        and entered[at].notes[index].is_outside_scale
          == (phrases[at].notes[index].offset is some(offset) and not scale.has(offset))
    }
  }
}
