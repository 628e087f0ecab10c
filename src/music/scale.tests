expect parse(" S  R2 G3 P D2")?.text() == "S R2 G3 P D2"
expect parse(each("", "R2 G3", "R2 S", "S R2 G1", "S S", "S R4", "s r2")) is none

test "a scale repeats in every octave" {
  mohanam = of("S R2 G3 P D2")
  expect mohanam.has(each(0, 2, 4, 7, 9) + each(-24, -12, 0, 12))
  expect not mohanam.has(each(1, 3, 5, 6, 8, 10, 11) + each(-12, 0, 12))
}

test "the scale decides which syllable a pitch has" {
  expect of("S R1 G1 M1 P D1 N1").degree_of(2) == 2
  expect of("S R2 G3 P D2").degree_of(2) == 1
}

test "where a scale has two forms of a degree, the plain syllable is the first" {
  bhairavi = of("S R2 G2 M1 P D2 D1 N2")
  expect bhairavi.natural(5) == 9 and bhairavi.has(8)
}

expect of("S R2 G3 P D2").natural(3) == 5

// The proofs of flagging take the table's word for these.
test "the sixteen notes fall on twelve pitches" {
  by_pitch = "S R1 R2=G1 R3=G2 G3 M1 M2 P D1 D2=N1 D3=N2 N3"
  for semitones, labels in by_pitch.words().list() {
    found = Swara.all.filter(swara => swara.semitones == semitones)
    expect found.map(swara => swara.label).join("=") == labels
  }

  expect Swara.all.all(swara => swara.label[0] == "SRGMPDN"[swara.degree])
}
