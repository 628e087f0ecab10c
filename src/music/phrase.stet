// Music as it's stored: relative to the home note, and in no notation at all.
import server/store
import ./beats { Length }
import ./pitch { Offset }
import ./scale { Scale }

// A note with no offset is a rest.
pub data Note { offset: Offset?, length: Length }

pub fn Note.is_outside(self, scale: Scale) -> Bool {
  @offset is some(offset) and not scale.has(offset)
}

pub data Span { lowest: Offset, highest: Offset }

// The span is kept so that trying a whole session against a new home note needn't visit each note.
pub type Phrase { pub readonly notes: List<Note>, pub readonly span: Span? }
  claim match @span {
    none => @notes.all(note => note.offset is none)
    some(span) => @notes.all(note => span.covers(note))
      and @notes.any(note => note.offset == some(span.lowest))
      and @notes.any(note => note.offset == some(span.highest))
  }

pub Phrase is store.Row, Equal

pub spec fn ticks_in(phrases: [Phrase]) -> Int {
  phrases.sum(phrase => phrase.notes.sum(note => note.length))
}

fn Span.covers(self, note: Note) -> Bool {
  offset = note.offset else return true
  @lowest <= offset <= @highest
}

pub fn Phrase.new(take notes: List<Note>) -> Phrase {
  claim result.notes == old notes

  offsets = notes.filter_map(note => note.offset)
  lowest = offsets.min() else return Phrase { notes, span: none }
  highest = offsets.max() else panic("a list with a minimum has a maximum")
  Phrase { notes, span: Span { lowest, highest } }
}

pub fn span_of(run: [Phrase]) -> Span? {
  spans = run.filter_map(phrase => phrase.span)
  Span {
    lowest: (try spans.min_by(span => span.lowest)).lowest,
    highest: (try spans.max_by(span => span.highest)).highest,
  }
}

expect Phrase([Note { offset: none, length: 1 }]).span is none

test "a span leaves out rests" {
  offsets: List<Offset?> = [4, none, -3, 7]
  phrase = Phrase(offsets.map(offset => Note { offset, length: 1 }))
  expect phrase.span == Span { lowest: -3, highest: 7 }
}
