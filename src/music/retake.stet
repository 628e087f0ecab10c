// A run of a melody's cycles that's to be played again, and the music that falls in it.
import ./cycle { Cycle }
import ./layout
import ./played { PlayedNote, PlayedPhrase, ticks_in }
import ./text_lemmas

// Cycles count from 1, and both ends are included. `total` is how many the melody has.
pub data Retake { first: Int, last: Int, total: Int } where 1 <= first <= last <= total

spec fn is_number(digits: [u8], number: Int) -> Bool {
  not digits.is_empty()
    and (every digit in digits { digit_of(digit) < 10 })
    and value_of_digits(digits, 10) == number
}

pub spec fn Retake.is_asked_by(self, text: [u8]) -> Bool {
  match text.cut('-') {
    (first, some(last)) => is_number(first, @first) and is_number(last, @last)
    (only, none) => is_number(only, @first) and @last == @first
  }
}

// Reads "2-3" or "4", for a melody that has `total` cycles.
pub fn parse(text: Str, total: Int) -> Retake? {
  claim if result is some(found) { found.is_asked_by(text) and found.total == total }
  claim every wanted: Retake {
    if wanted.is_asked_by(text) and wanted.total == total { result == some(wanted) }
  }

  (from, to) = text.cut('-')
  (first, last) = (try from.to_u64(), try (to else from).to_u64())
  if not 1 <= first <= last <= total { return none }
  Retake { first: Int(first), last: Int(last), total }
}

// Whether music of that length ends in cycle `total`.
pub spec fn Retake.is_of(self, length: Int, cycle: Cycle) -> Bool {
  (@total - 1) * cycle.ticks() < length <= @total * cycle.ticks()
}

pub spec fn Retake.starts_within(self, length: Int, cycle: Cycle) -> Bool {
  (@first - 1) * cycle.ticks() < length
}

pub fn Retake.text(self) -> Text {
  claim text_lemmas.is_line(result)

  if @first == @last {
    "cycle {@first} of {@total}"
  } else {
    "cycles {@first} to {@last} of {@total}"
  }
}

// The ticks `from..to`, counted from the start of the melody.
pub data Stretch { from: Int, to: Int }

pub const whole_melody = Stretch { from: 0, to: Int.max_value() }

pub fn Retake.stretch(self, cycle: Cycle) -> Stretch {
  Stretch { from: (@first - 1) * cycle.ticks(), to: @last * cycle.ticks() }
}

pub spec fn Retake.is_excerpt(
  self,
  whole: [PlayedPhrase],
  cycle: Cycle,
  skipped: Int,
  kept: [PlayedPhrase],
) -> Bool {
  are_phrases_between(whole, (@first - 1) * cycle.ticks(), @last * cycle.ticks(), skipped, kept)
}

// Returns how many phrases are over before the retake, and what it has of the next ones.
pub fn Retake.excerpt(self, phrases: [PlayedPhrase], cycle: Cycle) -> (Size, List<PlayedPhrase>) {
  claim if @starts_within(ticks_in(phrases), cycle) {
    @is_excerpt(phrases, cycle, result.0, result.1)
  }

  claim if @starts_within(ticks_in(phrases), cycle) and layout.can_be_written(phrases) {
    layout.can_be_written(result.1)
  }

  Stretch { from, to } = @stretch(cycle)
  phrases_between(phrases, from, to)
}

// Below, `from` and `to` are in ticks from the start of the music that's passed.

// What a player is doing at that tick: the pitch, its flags, and how much longer it's held before
// `to`.
spec fn held_at(notes: [PlayedNote], tick: Int, to: Int) -> (Int?, Bool, Bool, Int)? {
  decreases notes.size

  last = try notes.last()
  end = notes.sum(note => note.length)
  if tick >= end { return none }
  if tick < end - last.length { return held_at(notes[..notes.size - 1], tick, to) }
  (last.sounding, last.is_outside_scale, last.is_unplayable, min(end, to) - tick)
}

spec fn are_notes_between(whole: [PlayedNote], from: Int, to: Int, kept: [PlayedNote]) -> Bool {
  lost = max(from, 0)
  kept.sum(note => note.length) == max(min(whole.sum(note => note.length), to) - lost, 0)
    and every tick in lost..to {
      held_at(kept, tick - lost, to - lost) == held_at(whole, tick, to)
    }
}

// `kept` starts with the phrase that's under way at `from`, and lasts until `to` or the end. Each
// of its phrases has the mark, the place and the notes that it has in `whole`.
spec fn are_phrases_between(
  whole: [PlayedPhrase],
  from: Int,
  to: Int,
  skipped: Int,
  kept: [PlayedPhrase],
) -> Bool {
  0 <= skipped
    and skipped + kept.size <= whole.size
    and not kept.is_empty()
    and ticks_in(whole[..skipped]) <= from < ticks_in(whole[..skipped + 1])
    and ticks_in(kept) == min(ticks_in(whole), to) - from
    and every at in 0..kept.size {
      is_kept(whole, from, to, skipped + at, kept[at], ticks_in(kept[..at]))
    }
}

spec fn is_kept(
  whole: [PlayedPhrase],
  from: Int,
  to: Int,
  index: Int,
  phrase: PlayedPhrase,
  place: Int,
) -> Bool {
  original = whole.get(index) else return false
  start = ticks_in(whole[..index])
  start < to
    and place == max(start - from, 0)
    and phrase.mark == original.mark
    and are_notes_between(original.notes, from - start, to - start, phrase.notes)
}

fn phrases_between(phrases: [PlayedPhrase], from: Int, to: Int) -> (Size, List<PlayedPhrase>) {
  claim if 0 <= from < min(to, ticks_in(phrases)) {
    are_phrases_between(phrases, from, to, result.0, result.1)
  }

  claim if 0 <= from < min(to, ticks_in(phrases)) and layout.can_be_written(phrases) {
    layout.can_be_written(result.1)
  }

  var skipped: Size = 0, kept = List<PlayedPhrase>(), start = 0
  for at, phrase in phrases {
    invariant start == ticks_in(phrases[..at]) and skipped + kept.size <= at
    invariant if 0 <= from < to {
      ticks_in(kept) == max(min(start, to) - from, 0)
        and (if start < to { skipped + kept.size == at })
        and if start <= from {
          kept.is_empty()
        } else {
          not kept.is_empty()
            and ticks_in(phrases[..skipped]) <= from < ticks_in(phrases[..skipped + 1])
        }
    }

    invariant if 0 <= from < to {
      every done in 0..kept.size {
        is_kept(phrases, from, to, skipped + done, kept[done], ticks_in(kept[..done]))
      }
    }

    invariant kept.sum(done => done.notes.size) <= phrases[..at].sum(done => done.notes.size)
    invariant if 0 <= from < to and layout.can_be_written(phrases) {
      every done in kept { layout.can_be_laid_out(done) }
    }

    end = start + phrase.notes.sum(note => note.length)
    if end <= from {
      skipped += 1
    } else if start < to {
      notes = notes_between(phrase.notes, from - start, to - start)
      kept.push(PlayedPhrase { mark: phrase.mark, notes })
    }

    start = end
  }

  (skipped, kept)
}

// A note that's held across either end is shortened, and keeps its pitch and its flags.
fn notes_between(notes: [PlayedNote], from: Int, to: Int) -> List<PlayedNote> {
  claim are_notes_between(notes, from, to, result)
  claim result.size <= notes.size
  claim every note in result {
    any original in notes { note == PlayedNote { ..original, length: note.length } }
  }

  var kept = List<PlayedNote>(), start = 0
  for at, note in notes {
    invariant start == notes[..at].sum(done => done.length) and kept.size <= at
    invariant are_notes_between(notes[..at], from, to, kept)

    end = start + note.length
    length = min(end, to) - max(start, from)
    if length > 0 { kept.push(PlayedNote { ..note, length }) }
    start = end
  }

  kept
}
