import ./pitch { Offset }
import ./share { Share }

fn arranged(offsets: [Offset?], lowest: Pitch, highest: Pitch) -> PlayedPhrase {
  phrase = Phrase(offsets.map(offset => Note { offset, length: 1 }))
  instrument = Instrument { lowest, highest }
  mark = Share.everything.marks([phrase], 60, instrument)[0]
  arrange(phrase, mark, 60, scale.of("S R2 G3 P D2"), instrument)
}

test "one low note takes its whole phrase up, and a note outside the scale stays outside" {
  played = arranged([-3, none, 5, 7], 60, 96)
  expect played.mark == :plays(1)
  expect played.notes.map(note => note.sounding) == [69, none, 77, 79]
  expect played.notes.map(note => note.is_outside_scale) == [false, false, true, false]
  expect not played.notes.any(note => note.is_unplayable)
}

test "a phrase that fits no octave stays put, with each unplayable note flagged" {
  played = arranged([-3, 0, 12, 14], 60, 72)
  expect played.mark == :plays(0)
  expect played.notes.map(note => note.is_unplayable) == [true, false, false, true]
}
