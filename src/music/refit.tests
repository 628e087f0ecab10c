import ./phrase { Note }
import ./pitch { Offset }

fn between(low: Offset, high: Offset) -> Phrase {
  Phrase([Note { offset: low, length: 1 }, Note { offset: high, length: 1 }])
}

const voice = Instrument { lowest: 55, highest: 76 }

fn melody() -> List<Phrase> {
  [between(0, 7), between(12, 16), between(-5, 16), between(-7, 0), between(0, 24), between(24, 24)]
}

expect compare(melody(), voice, 60, 62)
  == Refit { newly_moved: [2], newly_unplayable: [3], fits_again: [4], still_unplayable: [5] }

expect compare(melody(), voice, 60, 60) == Refit { still_unplayable: [5] }

// A phrase that was already moved is listed if it has to move further.
expect compare([between(24, 24)], voice, 60, 65) == Refit { newly_moved: [1] }

test "a phrase that didn't fit as it was entered is listed by what becomes of it" {
  wide = [between(7, 28)]
  expect voice.fit(wide[0], 60) == :moved(-1) and voice.fit(wide[0], 62) == :unplayable
  expect compare(wide, voice, 60, 62) == Refit { newly_unplayable: [1] }
  expect compare(wide, voice, 62, 60) == Refit { newly_moved: [1] }
  expect compare(wide, voice, 60, 36) == Refit { newly_moved: [1] }
  expect compare(wide, voice, each(60, 62), 48) == Refit { fits_again: [1] }
}

expect compare([], voice, 0, 127) == Refit {}
expect compare([Phrase([Note { offset: none, length: 1 }])], voice, 0, 127) == Refit {}
