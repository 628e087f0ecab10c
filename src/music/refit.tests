import ./phrase { Note }
import ./pitch { Offset }

fn between(low: Offset, high: Offset) -> Phrase {
  Phrase([Note { offset: low, length: 1 }, Note { offset: high, length: 1 }])
}

const voice = Instrument { lowest: 55, highest: 76 }

fn melody() -> List<Phrase> {
  [between(0, 7), between(12, 16), between(-5, 16), between(-7, 0), between(0, 24), between(24, 24)]
}

expect compare(melody(), voice, 60, 62)
  == Refit { newly_moved: [2], newly_unplayable: [3], fits_again: [4], still_unplayable: [5] }

expect compare(melody(), voice, 60, 60) == Refit { still_unplayable: [5] }

// A phrase that was already moved is listed if it has to move further.
expect compare([between(24, 24)], voice, 60, 65) == Refit { newly_moved: [1] }
