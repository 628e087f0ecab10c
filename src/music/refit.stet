// What a new home note does to one melody on one instrument.
import json { Json }
import ./instrument { Instrument, is_playable }
import ./phrase { Phrase }
import ./phrase_mark { Mark }
import ./pitch { Pitch }
import ./played { is_flagged }
import ./scoring { Scoring, share_of }
import ./share { Share }

// Phrases by number, counting from 1. One that's played in the same octave as before isn't listed.
pub data Refit is Json {
  newly_unplayable: List<Int> = [],
  still_unplayable: List<Int> = [],
  newly_moved: List<Int> = [],  // It now needs an octave shift that it didn't have.
  fits_again: List<Int> = [],
}

type Change = newly_unplayable | still_unplayable | newly_moved | fits_again | unchanged

fn change(was: Outcome, now: Outcome) -> Change {
  if now.is_unplayable {
    return if was.is_unplayable { :still_unplayable } else { :newly_unplayable }
  }

  if now.octaves != was.octaves and now.octaves != 0 { return :newly_moved }
  if now == was { :unchanged } else { :fits_again }
}

// How a phrase stands in its part. A tacet one is the same at every home note.
data Outcome { octaves: Int, is_unplayable: Bool }

fn outcome(phrase: Phrase, mark: Mark, home: Pitch, instrument: Instrument) -> Outcome {
  claim result.octaves == mark.octaves()
  claim result.is_unplayable == is_flagged(phrase, mark, home, instrument)

  is_unplayable = mark is :plays(octaves) and not instrument.reaches(phrase, home, octaves)
  Outcome { octaves: mark.octaves(), is_unplayable }
}

spec fn Refit.numbers(self) -> [Int] {
  @newly_unplayable + @still_unplayable + @newly_moved + @fits_again
}

pub fn compare(
  phrases: [Phrase],
  share: Share,
  instrument: Instrument,
  from: Pitch,
  to: Pitch,
) -> Refit {
  // Which list takes a phrase, going by its mark and its flags in the parts at the two home notes.
  claim every at in 0..phrases.size {
    was = share.marks(phrases, from, instrument)[at]
    now = share.marks(phrases, to, instrument)[at]
    had_flag = is_flagged(phrases[at], was, from, instrument)
    has_flag = is_flagged(phrases[at], now, to, instrument)
    has_shifted = now.octaves() != was.octaves()
    result.newly_unplayable.has(at + 1) == (has_flag and not had_flag)
      and result.still_unplayable.has(at + 1) == (has_flag and had_flag)
      and result.newly_moved.has(at + 1) == (not has_flag and has_shifted and now.octaves() != 0)
      and result.fits_again.has(at + 1)
        == (not has_flag and if has_shifted { now.octaves() == 0 } else { had_flag })
  }

  // With no scoring, that comes down to which octave fits the phrase at each home note, if any
  // does.
  claim if share is :everything {
    every at in 0..phrases.size {
      (was, now) = (instrument.shift_for(phrases[at], from), instrument.shift_for(phrases[at], to))
      result.newly_unplayable.has(at + 1) == (now is none and was is not none)
        and result.still_unplayable.has(at + 1) == (now is none and was is none)
        and result.newly_moved.has(at + 1) == (now is not none and now != some(0) and now != was)
        and result.fits_again.has(at + 1) == (now == some(0) and was != some(0))
    }
  }

  // A player who keeps an unlisted phrase in the octave that they had never goes out of range.
  claim every at in 0..phrases.size {
    if share.has(at) and not result.numbers().has(at + 1) {
      is_playable(phrases[at], to, share.marks(phrases, from, instrument)[at].octaves(), instrument)
    }
  }

  // Nothing is listed but the instrument's own phrases.
  claim every number in result.numbers() { 1 <= number <= phrases.size and share.has(number - 1) }

  (before, after) = (share.marks(phrases, from, instrument), share.marks(phrases, to, instrument))
  changes = List.filled_by(
    phrases.size,
    at => change(
      outcome(phrases[at], before[at], from, instrument),
      outcome(phrases[at], after[at], to, instrument),
    ),
  )

  Refit {
    newly_unplayable: numbers_of(changes, :newly_unplayable),
    still_unplayable: numbers_of(changes, :still_unplayable),
    newly_moved: numbers_of(changes, :newly_moved),
    fits_again: numbers_of(changes, :fits_again),
  }
}

pub fn compare_all(
  phrases: [Phrase],
  scoring: Scoring?,
  instruments: Map<Text, Instrument>,
  from: Pitch,
  to: Pitch,
) -> Map<Text, Refit> {
  // Exactly the instruments that have something to report are listed, each with its own answer.
  claim every name, _ in result { instruments.has(name) }
  claim every name, instrument in instruments {
    found = compare(phrases, share_of(scoring, name), instrument, from, to)
    if found == (Refit {}) { not result.has(name) } else { result.get(name) == found }
  }

  var listed = Map<Text, Refit>()
  for name, instrument in instruments {
    found = compare(phrases, share_of(scoring, name), instrument, from, to)
    if found != (Refit {}) { listed[name] = found }
  }

  listed
}

fn numbers_of(changes: [Change], wanted: Change) -> List<Int> {
  claim every at in 0..changes.size { result.has(at + 1) == (changes[at] == wanted) }
  claim every number in result { 1 <= number <= changes.size }

  var numbers = List<Int>()
  for at, found in changes {
    if found == wanted { numbers.push(at + 1) }
  }

  numbers
}
