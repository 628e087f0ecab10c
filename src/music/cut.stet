// The notices for notes that are held across a retake's ends. The music only shows what's left of
// them.
import ./legend { Legend }
import ./notice
import ./played { PlayedNote, PlayedPhrase }
import ./sheet

// What a retake leaves out of a note, in ticks.
pub type Loss = before(Size) | after(Size)

// `phrase` counts from 0, and `at` is where the note starts in the retake. Both are from the start
// of the melody, as `from` and `to` are below.
pub data Cut { phrase: Size, at: Size, sounding: Int, loss: Loss }

// Whether it's true of a note that begins at `start`, in a retake of the ticks `from..to`.
spec fn Cut.is_of(self, note: PlayedNote, start: Int, from: Int, to: Int) -> Bool {
  end = start + note.length
  note.sounding == some(@sounding) and @at == max(start, from) and match @loss {
    :before(ticks) => start < from < end and start + ticks == from
    :after(ticks) => start < to < end and to + ticks == end
  }
}

spec fn Cut.is_among(self, notes: [PlayedNote], start: Int, from: Int, to: Int) -> Bool {
  any index in 0..notes.size {
    @is_of(notes[index], start + notes[..index].sum(note => note.length), from, to)
  }
}

pub spec fn Cut.is_true(self, whole: [PlayedPhrase], from: Int, to: Int) -> Bool {
  @phrase < whole.size
    and @is_among(whole[@phrase].notes, played.ticks_in(whole[..@phrase]), from, to)
}

pub fn all_in(whole: [PlayedPhrase], from: Size, to: Size) -> List<Cut> {
  // Each end that cuts a note is listed, with what the note loses there, and nothing else is.
  claim every cut: Cut { result.has(cut) == cut.is_true(whole, from, to) }

  var found = List<Cut>(), start = 0
  for index, phrase in whole {
    invariant start == played.ticks_in(whole[..index])

    found.append(in_phrase(phrase.notes, index, start, from, to))
    start += phrase.notes.sum(note => note.length)
  }

  found
}

fn in_phrase(notes: [PlayedNote], phrase: Size, start: Size, from: Size, to: Size) -> List<Cut> {
  claim every cut: Cut {
    result.has(cut) == (cut.phrase == phrase and cut.is_among(notes, start, from, to))
  }

  var found = List<Cut>(), began = start
  for index, note in notes {
    invariant began == start + notes[..index].sum(earlier => earlier.length)

    (at, end) = (max(began, from), began + note.length)
    if note.sounding is some(sounding) {
      if began < from < end {
        found.push(Cut { phrase, at, sounding, loss: :before(from - began) })
      }

      if began < to < end {
        found.push(Cut { phrase, at, sounding, loss: :after(end - to) })
      }
    }

    began = end
  }

  found
}

pub fn Cut.text(self, legend: Legend) -> Text {
  claim sheet.can_go_below(result)

  subject = notice.subject_of(@phrase + 1, @at, @sounding, legend)
  match @loss {
    :before(ticks) => "* {subject} began {sheet.length_text(ticks)} before the retake."
    :after(ticks) => "* {subject} is held {sheet.length_text(ticks)} after the retake."
  }
}
