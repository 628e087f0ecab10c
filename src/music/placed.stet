// Where each note of a melody begins. Whatever names a note by its place gets that from here.
import ./beats { Length }
import ./phrase { Note }
import ./played { PlayedNote }

// `phrase` counts from 0, and `at` is in ticks, both from the start of the melody.
pub data Place { phrase: Size, at: Size }

// A note as it's stored, or as it's played.
pub trait Timed { ticks(self) -> Length }

pub Note is Timed {
  fn ticks(self) -> Length { @length }
}

pub PlayedNote is Timed {
  fn ticks(self) -> Length { @length }
}

pub data Placed<N> { place: Place, note: N }

// Whether it's one of `notes`, if the first of them begins at `start`.
spec fn is_among<N: Timed + Equal>(it: Placed<N>, notes: [N], start: Int) -> Bool {
  any index in 0..notes.size {
    it.note == notes[index] and it.place.at == start + notes[..index].sum(note => note.ticks())
  }
}

spec fn ticks_in<N: Timed>(phrases: [[N]]) -> Int {
  phrases.sum(notes => notes.sum(note => note.ticks()))
}

pub spec fn is_in<N: Timed + Equal>(it: Placed<N>, phrases: [[N]]) -> Bool {
  it.place.phrase < phrases.size
    and is_among(it, phrases[it.place.phrase], ticks_in(phrases[..it.place.phrase]))
}

// The notes and rests that are wanted, in order.
pub fn notes_where<N: Timed + Equal + Plain>(
  phrases: [[N]],
  is_wanted: fn(Placed<N>) -> Bool,
) -> List<Placed<N>> {
  claim every it: Placed<N> { result.has(it) == (is_in(it, phrases) and is_wanted(it)) }

  var found = List<Placed<N>>(), at = 0
  for phrase, notes in phrases {
    invariant at == ticks_in(phrases[..phrase])

    // What's found so far is the wanted notes of the earlier phrases.
    invariant every it: Placed<N> {
      found.has(it) == (it.place.phrase < phrase and is_in(it, phrases) and is_wanted(it))
    }

    spec (start, earlier) = (at, found)
    for index, note in notes {
      invariant at == start + notes[..index].sum(done => done.ticks())
      invariant every it: Placed<N> {
        found.has(it)
          == (earlier.has(it)
            or (it.place.phrase == phrase
              and is_among(it, notes[..index], start)
              and is_wanted(it)))
      }

      next = Placed { place: Place { phrase, at }, note }
      if is_wanted(next) { found.push(next) }
      at += note.ticks()
    }
  }

  found
}
