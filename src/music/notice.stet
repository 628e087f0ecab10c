// The notices under a part. They explain each flag in words, so that one can't be missed.
import ./beats { ticks_per_beat }
import ./instrument { Instrument }
import ./legend { Legend }
import ./pitch
import ./played { PlayedNote, PlayedPhrase }
import ./sheet
import ./start { Start }
import ./text_lemmas
import ./word { Word }

pub type Fault = too_high | too_low | outside_scale

// `phrase` counts from 0, and `at` is in ticks, both from the start of the music that's printed.
pub data Notice { phrase: Size, at: Size, sounding: Int, fault: Fault }

spec fn has_fault(note: PlayedNote, fault: Fault, instrument: Instrument) -> Bool {
  note.sounding is some(sounding) and match fault {
    :too_high => sounding > instrument.highest
    :too_low => sounding < instrument.lowest
    :outside_scale => note.is_outside_scale
  }
}

// Whether one of `notes`, which begin at `start`, has the notice's time, pitch and fault.
spec fn Notice.is_true_of(self, notes: [PlayedNote], start: Int, instrument: Instrument) -> Bool {
  any index in 0..notes.size {
    @at == start + notes[..index].sum(note => note.length)
      and notes[index].sounding == some(@sounding)
      and has_fault(notes[index], @fault, instrument)
  }
}

spec fn Notice.is_true(self, phrases: [PlayedPhrase], instrument: Instrument) -> Bool {
  @phrase < phrases.size
    and @is_true_of(phrases[@phrase].notes, played.ticks_in(phrases[..@phrase]), instrument)
}

pub fn all_in(phrases: [PlayedPhrase], instrument: Instrument) -> List<Notice> {
  // Every notice that would be true is given, and no other.
  claim every notice: Notice { result.has(notice) == notice.is_true(phrases, instrument) }

  var found = List<Notice>(), start = 0
  for index, phrase in phrases {
    invariant start == played.ticks_in(phrases[..index])

    found.append(in_phrase(phrase.notes, index, start, instrument))
    start += phrase.notes.sum(note => note.length)
  }

  found
}

fn in_phrase(
  notes: [PlayedNote],
  phrase: Size,
  start: Size,
  instrument: Instrument,
) -> List<Notice> {
  claim every notice: Notice {
    result.has(notice) == (notice.phrase == phrase and notice.is_true_of(notes, start, instrument))
  }

  var found = List<Notice>(), at = start
  for index, note in notes {
    invariant at == start + notes[..index].sum(earlier => earlier.length)

    if note.sounding is some(sounding) {
      if sounding > instrument.highest {
        found.push(Notice { phrase, at, sounding, fault: :too_high })
      }

      if sounding < instrument.lowest {
        found.push(Notice { phrase, at, sounding, fault: :too_low })
      }

      if note.is_outside_scale {
        found.push(Notice { phrase, at, sounding, fault: :outside_scale })
      }
    }

    at += note.length
  }

  found
}

pub fn Notice.text(self, start: Start, legend: Legend) -> Text {
  claim sheet.can_go_below(result)

  at = (start.cycle - 1) * legend.cycle.ticks() + @at
  subject = subject_of(start.phrase + @phrase, at, @sounding, legend)
  match @fault {
    :too_high => "! {subject} is too high to play (it sounds {pitch.name(@sounding)})."
    :too_low => "! {subject} is too low to play (it sounds {pitch.name(@sounding)})."
    :outside_scale => "? {subject} is outside the scale."
  }
}

// Names a note and its place. `at` is in ticks from the start of the melody.
pub fn subject_of(phrase_number: Int, at: Size, sounding: Int, legend: Legend) -> Text {
  claim text_lemmas.is_line(result)

  name =
    word.write(Word { sound: :pitch(sounding), length: ticks_per_beat }, legend.style, legend.key)
  "Phrase {phrase_number}, {legend.cycle.place(at)}: {name}"
}
