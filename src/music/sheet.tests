import ./beats { ticks_per_beat }

// This was written by hand, so that the reader isn't only tried on what the writer makes.
const by_hand = """
  Home: C4 (your written D4)
  Transposition: -2
  Scale: S R2 G3 P D2
  Cycle: 2+1
  Notation: western
  Names: C D E F G A B
  Signs: # = sharp   b = flat   r = rest   ~ = hold
  Beats: h = 2
  Length: 19/3 beats

  1  [1] D4h | G4? ||
  2  ~ [2: moved down 2 octaves] r | F#3! ||
  3  [3: moved up 1 octave] A5(1/3)

  """

test "a part reads as sounding pitches, with its flags and its moves" {
  phrases = read(by_hand).phrases
  expect phrases.map(phrase => phrase.mark) == [:plays(0), :plays(-2), :plays(1)]

  notes = phrases.flat_map(phrase => phrase.notes)
  expect notes.map(note => note.sounding) == [60, 65, none, 52, 79]
  expect notes.map(note => 3 * note.length / ticks_per_beat) == [6, 6, 3, 3, 1]
  expect notes.map(note => note.is_outside_scale) == [false, true, false, false, false]
  expect notes.map(note => note.is_unplayable) == [false, false, false, true, false]
}

expect read(by_hand).text([], []) == by_hand
expect read(by_hand.replace("\n", "\r\n")) == read(by_hand)

test "a part that was printed without a length still reads" {
  expect read(by_hand.replace("Length: 19/3 beats\n", "")) == read(by_hand)
}

test "a part still reads if its signs would clash once they're split" {
  dotted_d_for_g = by_hand.replace("F G A", "F \u{1e0a} A").replace("G4", "\u{1e0a}4")
  expect read(dotted_d_for_g).phrases == read(by_hand).phrases
}

test "a tacet phrase reads back, unless it has a pitch" {
  with_pitch = by_hand.replace("moved down 2 octaves", "tacet")
  expect read(with_pitch) fails BadSheet.pitch_in_tacet(phrase: 2)

  silent = with_pitch.replace("F#3!", each("~", "r"))
  expect read(silent).phrases[1].mark == :tacet and read(silent).text([], []) == silent

  damaged = silent.replace("2: tacet", each("3: tacet", "2: tacet, moved up 1 octave", "tacet"))
  expect read(damaged) fails BadSheet.phrase_mark(line: 12)
}

test "a damaged part is refused" {
  expect read(by_hand.replace("Cycle", "Tala")) fails BadSheet.legend
  expect read(by_hand.replace("3  [", "4  [")) fails BadSheet.cycle_number(line: 13)
  expect read(by_hand.replace("F#3! ||", "")) fails BadSheet.cycle_number(line: 13)
  expect read(by_hand.replace("A5(1/3)", each("A5", "A5(1/3) r"))) fails BadSheet.length
  expect read(by_hand.replace("[1]", each("[2]", "[1", "[1: 8va]"))) fails BadSheet.phrase_mark(
    line: 11
  )
  expect read(by_hand.replace("[1]", "")) fails Misread { problem: :outside_phrase, .. }
  expect read(by_hand.replace("D4h", "D4")) fails Misread { problem: :misplaced_bar, .. }
}

const retake_by_hand = by_hand
  .replace("Length", "Retake: cycles 9 to 11 of 100\nLength")
  .replace("1  [1]", "  9  [5]")
  .replace("2  ~ [2", " 10  ~ [6")
  .replace("3  [3", " 11  [7")

test "a retake is written and read under the numbers that it starts with" {
  found = read(retake_by_hand)
  expect found == Sheet { ..read(by_hand), start: Start { cycle: 9, phrase: 5 } }
  expect found.text([], [], Retake { first: 9, last: 11, total: 100 }) == retake_by_hand
  expect read(retake_by_hand.replace("\n", "\r\n")) == found
}

test "a damaged retake is refused, by the numbers that it prints" {
  text = retake_by_hand
  expect read(text.replace("Retake", "Take")) fails BadSheet.cycle_number(line: 12)
  expect read(text.replace("11  [", "12  [")) fails BadSheet.cycle_number(line: 14)
  expect read(text.replace("[5]", each("[x]", "[0]"))) fails BadSheet.phrase_mark(line: 12)
  expect read(text.replace("[5]", "")) fails Misread { problem: :outside_phrase, .. }
  expect read(text.replace(" 9  [", each("0  [", "x  ["))) fails BadSheet.cycle_number(line: 12)
  expect read(text.replace("[6", "[2")) fails BadSheet.phrase_mark(line: 13)
  expect read(text.replace("moved down 2 octaves", "tacet")) fails BadSheet.pitch_in_tacet(
    phrase: 6
  )
  expect read(text.replace("A5", "X5")) fails Misread { phrase: 7, problem: :unknown_word, .. }
}

test "a notice above the music doesn't hide the numbers that it starts with" {
  for text in [by_hand.replace("Length", "Retake: take 2\nLength"), retake_by_hand] {
    expect read(text.replace("\n\n", "\n\n{each("?", "!", "*")} Slower at [3]\n")) == read(text)
  }
}

test "a whole part still reads with a retake written on it by hand" {
  for call in ["take 2", "cycles 2 to 3 of 3"] {
    expect read(by_hand.replace("Length", "Retake: {call}\nLength")) == read(by_hand)
  }
}

test "no damage makes the reader panic" (at: u16, cut: u8, inserted: Text) {
  for text in [by_hand, retake_by_hand] {
    from = Int(at) % text.size
    _ = try_read("{text[..from]}{inserted}{text[min(from + cut % 4, text.size)..]}")
  }
}
