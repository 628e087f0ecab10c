import ./pitch { Offset }

const flute = Instrument { lowest: 60, highest: 96 }
const one_octave = Instrument { lowest: 60, highest: 72 }

fn phrase_of(offsets: [Offset]) -> Phrase {
  Phrase(offsets.map(offset => Note { offset, length: 1 }))
}

test "both ends of a range can be played" {
  expect flute.shift_for(phrase_of([0, 36]), 60) == 0
  expect flute.shift_for(phrase_of([-1, 12]), 60) == 1
  expect flute.shift_for(phrase_of([12, 37]), 60) == -1
}

test "a phrase moves by as few octaves as it can" {
  expect flute.shift_for(phrase_of([0, 4]), 36) == 2
  expect flute.shift_for(phrase_of([0, 4]), 120) == -3
}

test "a phrase that's narrow enough may still fall between two octaves" {
  expect one_octave.shift_for(phrase_of([-2, 2]), 60) is none
}

test "a phrase of rests fits anything" {
  expect one_octave.shift_for(Phrase([Note { offset: none, length: 1 }]), each(0, 127)) == 0
}
