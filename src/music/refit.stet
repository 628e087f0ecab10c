// What a new home note does to one melody on one instrument.
import json { Json }
import ./instrument { Fit, Instrument, is_playable }
import ./phrase { Phrase }
import ./pitch { Pitch }

// Phrases by number, counting from 1. One that's played in the same octave as before isn't listed.
pub data Refit is Json {
  newly_unplayable: List<Int> = [],
  still_unplayable: List<Int> = [],
  newly_moved: List<Int> = [],  // It now needs an octave shift that it didn't have.
  fits_again: List<Int> = [],
}

type Change = newly_unplayable | still_unplayable | newly_moved | fits_again | unchanged

fn change(was: Fit, now: Fit) -> Change {
  match now {
    :unplayable => if was is :unplayable { :still_unplayable } else { :newly_unplayable }
    :moved(_) => if was == now { :unchanged } else { :newly_moved }
    :as_entered => if was == now { :unchanged } else { :fits_again }
  }
}

spec fn Refit.numbers(self) -> [Int] {
  @newly_unplayable + @still_unplayable + @newly_moved + @fits_again
}

pub fn compare(phrases: [Phrase], instrument: Instrument, from: Pitch, to: Pitch) -> Refit {
  // A phrase that fitted as it was entered is listed exactly if it no longer does.
  claim every at in 0..phrases.size {
    if is_playable(phrases[at], from, 0, instrument) {
      (result.newly_unplayable.has(at + 1) or result.newly_moved.has(at + 1))
        == not is_playable(phrases[at], to, 0, instrument)
    }
  }

  // A phrase is listed as unplayable exactly if no octave fits it now.
  claim every at in 0..phrases.size {
    (result.newly_unplayable.has(at + 1) or result.still_unplayable.has(at + 1))
      == (instrument.fit(phrases[at], to) is :unplayable)
  }

  // Which list takes a phrase, however it fitted before.
  claim every at in 0..phrases.size {
    (was, now) = (instrument.fit(phrases[at], from), instrument.fit(phrases[at], to))
    result.newly_unplayable.has(at + 1) == (now is :unplayable and was is not :unplayable)
      and result.still_unplayable.has(at + 1) == (now is :unplayable and was is :unplayable)
      and result.newly_moved.has(at + 1) == (now.octaves() != 0 and now.octaves() != was.octaves())
  }

  // A phrase fits again exactly if it can now be played as it was entered, and couldn't before.
  claim every at in 0..phrases.size {
    result.fits_again.has(at + 1)
      == (is_playable(phrases[at], to, 0, instrument)
        and not is_playable(phrases[at], from, 0, instrument))
  }

  // A player who keeps an unlisted phrase in the octave that they had never goes out of range.
  claim every at in 0..phrases.size {
    result.numbers().has(at + 1)
      or is_playable(phrases[at], to, instrument.fit(phrases[at], from).octaves(), instrument)
  }

  // Nothing is listed but the melody's own phrases.
  claim every number in result.numbers() { 1 <= number <= phrases.size }

  changes = phrases.map(phrase => change(instrument.fit(phrase, from), instrument.fit(phrase, to)))
  Refit {
    newly_unplayable: numbers_of(changes, :newly_unplayable),
    still_unplayable: numbers_of(changes, :still_unplayable),
    newly_moved: numbers_of(changes, :newly_moved),
    fits_again: numbers_of(changes, :fits_again),
  }
}

pub fn compare_all(
  phrases: [Phrase],
  instruments: Map<Text, Instrument>,
  from: Pitch,
  to: Pitch,
) -> Map<Text, Refit> {
  // Exactly the instruments that have something to report are listed, each with its own answer.
  claim every name, _ in result { instruments.has(name) }
  claim every name, instrument in instruments {
    found = compare(phrases, instrument, from, to)
    if found == (Refit {}) { not result.has(name) } else { result.get(name) == found }
  }

  var listed = Map<Text, Refit>()
  for name, instrument in instruments {
    found = compare(phrases, instrument, from, to)
    if found != (Refit {}) { listed[name] = found }
  }

  listed
}

fn numbers_of(changes: [Change], wanted: Change) -> List<Int> {
  claim every at in 0..changes.size { result.has(at + 1) == (changes[at] == wanted) }
  claim every number in result { 1 <= number <= changes.size }

  var numbers = List<Int>()
  for at, found in changes {
    if found == wanted { numbers.push(at + 1) }
  }

  numbers
}
