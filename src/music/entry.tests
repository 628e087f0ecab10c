import ./samples { letters, sargam }
import ./beats

fn in_adi(style: Style) -> Entry {
  Entry { style, scale: scale.of("S R2 G3 P D2"), home: 62, cycle: cycle.of("4+2+2") }
}

// Shows each note as its semitones above the home note, and its beats.
fn entered(style: Style, texts: [Text]) -> List<Text> {
  in_adi(style)
    .read(texts)
    .map(
      phrase => phrase.notes
        .map(note => {
          "{note.offset.map(offset => "{offset}") else "rest"}:{beats.text(note.length)}"
        })
        .join(" ")
    )
}

test "syllables and Western names enter the same melody" {
  expected: List<Text> = ["0:1 2:1/2 4:1/2 7:3", "rest:1 -3:7/3 12:2/3"]
  expect entered(sargam(), ["S R/ G/ P , | ,", "z | D. , || ,(1/3) S'(2/3)"]) == expected
  expect entered(letters(), ["D4 E4:e F#4:e A4:h ~", "r B3(7/3) D5(2/3)"]) == expected
}

test "a note outside the scale is kept as it was entered" {
  expect entered(sargam(), ["M Gb N?"]) == ["5:1 3:1 11:1"]
}

test "a mistake is refused, with its phrase and word" {
  expect entered(sargam(), ["S R", "G X"]) fails Misread {
    phrase: 2,
    word: 2,
    problem: :unknown_word,
  }

  expect entered(sargam(), ["z?"]) fails Misread { problem: :unknown_word, .. }
  expect entered(sargam(), ["S", ", R"]) fails Misread {
    phrase: 2,
    word: 1,
    problem: :nothing_to_hold,
  }

  expect entered(sargam(), ["S", " ", "R"]) fails Misread {
    phrase: 2,
    word: 0,
    problem: :empty_phrase,
  }

  expect entered(sargam(), []) fails Misread { problem: :no_phrases, .. }
  expect entered(sargam(), ["S" + "'".repeat(11)]) fails Misread { problem: :too_far, .. }
}

test "a bar line has to be where the cycle has one" {
  expect entered(sargam(), ["S(4) | S(4) |"]).size == 1
  text = each("| S", "S R G | P", "S R G P ||", "S(4) S/ |")
  expect entered(sargam(), [text]) fails Misread { problem: :misplaced_bar, .. }
}

test "a melody may reach each limit, and not pass it" {
  expect in_adi(sargam()).read(List.filled(100, "S(5) ".repeat(20))).size == 100
  for texts in [List.filled(101, Text("S")), ["S ".repeat(2001)], ["S(10000) ,//"]] {
    expect entered(sargam(), texts) fails Misread { problem: :too_long, .. }
  }
}

test "no text makes the reader panic" (texts: List<Text>) {
  for style in samples.styles() {
    _ = in_adi(style).read(texts) catch _ { continue }
  }
}

fn rewritten(style: Style, texts: [Text]) -> List<Text> {
  in_adi(style).write(in_adi(sargam()).read(texts))
}

test "a note is held over each bar line that it crosses" {
  expect rewritten(sargam(), ["S(3) R(2)", "M(7/2)"]) == ["S , , R | ,", "M? | , , || ,/"]
  expect rewritten(letters(), ["S(3) R(2)", "M(7/2)"]) == ["D4:h ~ E4 | ~", "G4? | ~:h || ~:e"]
}

test "a duration that the style has no mark for is written in beats" {
  expect rewritten(sargam(), ["S(1/3) R(2/3) z(3/4)"]) == ["S(1/3) R(2/3) z/ ,//"]
}

test "an entry reads back in every style" (steps: List<samples.Step>, home: Pitch) {
  phrases = samples.phrases_of(steps)
  for style in samples.styles() {
    for cycle in samples.cycles() {
      entry = Entry { ..in_adi(style), home, cycle }
      expect entry.read(entry.write(phrases)) == phrases
    }
  }
}

test "an entry reads back in any style, scale and cycle that's accepted" (
  changes: [samples.Restyling; 24],
  swaras: List<scale.Swara>,
  cycle: Cycle,
  steps: List<samples.Step>,
  home: Pitch,
) {
  phrases = samples.phrases_of(steps)
  for start in samples.styles() {
    entry = Entry {
      style: samples.restyled(start, changes),
      scale: samples.scale_of(swaras),
      home,
      cycle,
    }

    expect entry.read(entry.write(phrases)) == phrases
  }
}
