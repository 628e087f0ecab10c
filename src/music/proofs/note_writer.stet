// Why a note's words and bar lines mean that note.
part of note_writer

spec fn means_note(token: [u8], note: PlayedNote, legend: Legend) -> Bool {
  every start: Heard { start.after_word(token, legend) == start.with_note(note) }
}

// What has been heard once the note's first `ticks` are written.
spec fn with_start_of(start: Heard, note: PlayedNote, ticks: Int) -> Heard? {
  if 1 <= ticks <= note.length {
    start.with_note(PlayedNote { ..note, length: ticks })
  } else {
    start
  }
}

proof fn piece_reads_back(
  tokens: [[u8]],
  text: [u8],
  note: PlayedNote,
  at: Int,
  done: Int,
  length: Length,
  legend: Legend,
) {
  require 0 <= done, done + length <= note.length, not text.has('|')
  require if done == 0 and can_be_written(note) {
    means_note(text, PlayedNote { ..note, length }, legend)
  }

  require if done > 0 {
    style.is_bare(text)
      and word.meaning(text, legend.style, legend.key) == some(Word { sound: :hold, length })
  }

  claim every start: Heard {
    if start.at == at
        and can_be_written(note)
        and start.with_note(note) is not none
        and start.after(tokens, legend) == with_start_of(start, note, done) {
      start.after(tokens + [text], legend) == with_start_of(start, note, done + length)
    }
  } by {
    if with_start_of(start, note, done) is some(before) {
      prove before.after_token(text, legend) == before.after_word(text, legend)

      // The start of a note and then a hold is the same as a longer start of that note.
      prove if done > 0 {
        before.with_hold(length) == with_start_of(start, note, done + length)
      }
    }
  }
}

proof fn bar_changes_nothing(tokens: [[u8]], bar: Bar, at: Size, legend: Legend) {
  require legend.cycle.bar_at(at) == some(bar)
  claim every start: Heard {
    if start.after(tokens, legend) is some(end) and end.at == at {
      start.after(tokens + [bar.sign.bytes], legend) == some(end)
    }
  }
}

proof fn one_more_note(start: Heard, notes: [PlayedNote], at: Int) {
  require 0 <= at < notes.size, start.with_whole_phrase(notes) is not none
  claim start.with_whole_phrase(notes[..at]) is some(before)
    and before.with_note(notes[at]) is some(end)
    and start.with_whole_phrase(notes[..at + 1]) == some(end)
}

proof fn piece_is_barred(tokens: [[u8]], text: [u8], at: Size, length: Length, legend: Legend) {
  require legend.cycle.stays_in_cycle(at, length), not text.has('|')

  more = tokens + [text]
  claim every start: Heard {
    if start.is_barred(tokens, legend) and start.after(tokens, legend)?.at == some(at) {
      every bar: Bar? {
        all = if bar is some(added) { more + [added.sign.bytes] } else { more }
        if start.after(all, legend) is some(end)
            and end.at == at + length
            and (bar is some(:cycle_end)) == (end.at % legend.cycle.ticks() == 0) {
          start.is_barred(all, legend)
        }
      }
    }
  }
}

proof fn bars_carry_on(start: Heard, first: [[u8]], second: [[u8]], legend: Legend) {
  decreases second.size
  claim if start.is_barred(first, legend) and start.after(first, legend) is some(between) {
    start.cycles_ended(first + second, legend) == between.cycles_ended(second, legend)
  }

  if not second.is_empty() {
    bars_carry_on(start, first, second[..second.size - 1], legend)
  }
}
