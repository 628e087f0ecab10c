// A run of a melody's cycles that's to be played again, and the music that falls in it.
import ./beats { Length }
import ./cycle { Cycle }
import ./played { PlayedNote, PlayedPhrase, ticks_in }

// Cycles count from 1, and both ends are included. `total` is how many the melody has.
pub data Retake { first: Int, last: Int, total: Int } where 1 <= first <= last <= total

spec fn is_number(digits: [u8], number: Int) -> Bool {
  not digits.is_empty()
    and (every digit in digits { digit_of(digit) < 10 })
    and value_of_digits(digits, 10) == number
}

pub spec fn Retake.is_asked_by(self, text: [u8]) -> Bool {
  match text.cut('-') {
    (first, some(last)) => is_number(first, @first) and is_number(last, @last)
    (only, none) => is_number(only, @first) and @last == @first
  }
}

// Reads "2-3" or "4", for a melody that has `total` cycles.
pub fn parse(text: Str, total: Int) -> Retake? {
  claim if result is some(found) { found.is_asked_by(text) and found.total == total }
  claim every wanted: Retake {
    if wanted.is_asked_by(text) and wanted.total == total { result == some(wanted) }
  }

  (from, to) = text.cut('-')
  (first, last) = (try from.to_u64(), try (to else from).to_u64())
  if not 1 <= first <= last <= total { return none }
  Retake { first: Int(first), last: Int(last), total }
}

pub spec fn Retake.starts_within(self, length: Int, cycle: Cycle) -> Bool {
  (@first - 1) * cycle.ticks() < length
}

pub fn Retake.text(self) -> Text {
  if @first == @last {
    "cycle {@first} of {@total}"
  } else {
    "cycles {@first} to {@last} of {@total}"
  }
}

// Returns how many phrases are over before the retake, and what it has of the next ones.
pub fn Retake.cut(self, phrases: [PlayedPhrase], cycle: Cycle) -> (Size, List<PlayedPhrase>) {
  phrases_between(phrases, (@first - 1) * cycle.ticks(), @last * cycle.ticks())
}

// Below, `from` and `to` are in ticks from the start of the music that's passed.

fn phrases_between(phrases: [PlayedPhrase], from: Int, to: Int) -> (Size, List<PlayedPhrase>) {
  var skipped: Size = 0, kept = List<PlayedPhrase>(), start = 0
  for phrase in phrases {
    end = start + phrase.notes.sum(note => note.length)
    if end <= from {
      skipped += 1
    } else if start < to {
      notes = notes_between(phrase.notes, from - start, to - start)
      kept.push(PlayedPhrase { mark: phrase.mark, notes })
    }

    start = end
  }

  (skipped, kept)
}

// A note that's held across either end is shortened, and keeps its pitch and its flags.
fn notes_between(notes: [PlayedNote], from: Int, to: Int) -> List<PlayedNote> {
  var kept = List<PlayedNote>(), start = 0
  for note in notes {
    end = start + note.length
    length = min(end, to) - max(start, from)
    if length > 0 { kept.push(PlayedNote { ..note, length }) }
    start = end
  }

  kept
}
