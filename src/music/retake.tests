import ./beats { ticks_per_beat }
import ./phrase_mark { Mark }

expect parse("2-3", 5) == Retake { first: 2, last: 3, total: 5 }
expect parse(each("5", "5-5", "05"), 5) == Retake { first: 5, last: 5, total: 5 }
expect parse(each("0", "0-2", "3-2", "4-6", "6", "99999999999999999999"), 5) is none
expect parse(each("", "-", "2-", "-2", "+2", " 2", "2--3", "1-2-3", "1,3", "2.0", "two"), 5) is none

fn note(sounding: Int?, count: Int) -> PlayedNote {
  PlayedNote { sounding, length: count * ticks_per_beat, is_unplayable: sounding == 90 }
}

fn phrase_of(mark: Mark, notes: List<PlayedNote>) -> PlayedPhrase { PlayedPhrase { mark, notes } }

test "a retake keeps the marks, pitches and flags of what it cuts through" {
  phrases = [
    phrase_of(:plays(0), [note(60, 2)]),
    phrase_of(:plays(1), [note(72, 1), note(90, 6)]),
    phrase_of(:tacet, [note(none, 2)]),
  ]

  expected: List<(Size, List<PlayedPhrase>)> = [
    (0, [phrases[0]]),
    (1, [phrase_of(:plays(1), [note(72, 1), note(90, 1)])]),
    (1, [phrase_of(:plays(1), [note(90, 2)])]),
    (1, [phrase_of(:plays(1), [note(90, 2)])]),
    (1, [phrase_of(:plays(1), [note(90, 1)]), phrase_of(:tacet, [note(none, 1)])]),
    (2, [phrase_of(:tacet, [note(none, 1)])]),
  ]

  for at, wanted in expected {
    expect Retake { first: at + 1, last: at + 1, total: 6 }.excerpt(phrases, cycle.of("2"))
      == wanted
  }

  expect Retake { first: 1, last: 6, total: 6 }.excerpt(phrases, cycle.of("2")) == (0, phrases)
}
