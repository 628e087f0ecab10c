import ./samples { letters, mark, sargam, styles }

expect Sign.of(each("", "a b", "|", "(", "]", "?", "!", "\n", "\u{a0}", "\u{200b}")) is none

test "signs that would make two words look alike are refused" {
  expect Signs { ..sargam(), rest: each("S", "Sa", ",") }.flaw() == :names_overlap
  expect Signs { ..sargam(), flat: each("#", "##", "'", "/") }.flaw() == :marks_overlap
  expect Signs { ..sargam(), durations: [mark(".", "3/2")] }.flaw() == :marks_overlap
  expect Signs { ..sargam(), octaves: none }.flaw() == :syllables_need_octave_marks
  expect Signs { ..letters(), flat: each("-", "1") }.flaw() == :mark_looks_like_octave
  expect Signs { ..letters(), durations: [mark("2", "2")] }.flaw() == :mark_looks_like_octave
}

test "signs that would clash once they're split are found" {
  expect Signs { ..sargam(), rest: "\u{1e60}" }.flaw_once_split() == :names_overlap
  expect Signs { ..sargam(), hold: "\u{17c}" }.flaw_once_split() == :names_overlap
  expect Signs { ..sargam(), sharp: "\u{1e03}" }.flaw_once_split() == :marks_overlap
  octaves =
    each(OctaveMarks { up: "\u{1e03}", down: "." }, OctaveMarks { up: "'", down: "\u{1e05}" })
  expect Signs { ..sargam(), octaves }.flaw_once_split() == :marks_overlap
  expect Signs { ..sargam(), durations: [mark("\u{1e03}", "2")] }.flaw_once_split()
    == :marks_overlap

  durations: List<DurationMark> = [mark("\u{e9}", "2"), mark("e\u{301}", "3")]
  expect Signs { ..sargam(), durations }.flaw_once_split() == :durations_repeat
}

test "of two flawed duration marks the first is reported, but once they're split an overlap is" {
  as_typed: List<DurationMark> = [mark("e", "2"), mark("e", "3"), mark("b", "4")]
  expect Signs { ..sargam(), durations: as_typed }.flaw() == :durations_repeat
  expect Signs { ..sargam(), durations: as_typed.reversed() }.flaw() == :marks_overlap

  joined: List<DurationMark> = [mark("\u{e9}", "2"), mark("e\u{301}", "3"), mark("\u{1e03}", "4")]
  expect Signs { ..sargam(), durations: each(joined, joined.reversed()) }.flaw_once_split()
    == :marks_overlap
}

test "once split, a sign may pass 16 bytes, and one duration mark may start with another" {
  expect Signs { ..sargam(), rest: "\u{e9}".repeat(8) }.flaw_once_split() is none
  expect Signs { ..sargam(), durations: [mark("e", "2"), mark("\u{e9}", "3")] }.flaw_once_split()
    is none
  expect styles().all(style => style.flaw_once_split() is none)
}

test "splitting never makes a mark look like an octave number" {
  for code in 128..0x30000 {
    c = Char.of(u32(code)) else continue
    expect split("{c}").get(0) is not some('0'..='9' | '-')
  }
}

test "each duration has one mark" {
  second = each(mark("/", "1/3"), mark(":", "2/4"), mark(":", "1"))
  expect Signs { ..sargam(), durations: [mark("/", "1/2"), second] }.flaw() == :durations_repeat
}

test "a style has at most 24 duration marks" {
  durations = List.filled_by(25, at => mark(":{at}", "{at + 2}"))
  expect Signs { ..sargam(), durations: durations[..24] }.flaw() is none
  expect Signs { ..sargam(), durations }.flaw() == :too_many_durations
}

test "every duration reads back" (length: Length) {
  for style in styles() {
    expect style.read_duration(style.duration_text(length)) == length
  }
}

fn first_piece(style: Style, length: beats.LengthText) -> Text {
  beats.text(style.first_piece(beats.length_of(length)))
}

test "a long note starts with whole beats, and a short one is split only into known marks" {
  expect first_piece(letters(), "3/2") == "3/2"
  expect first_piece(letters(), "7/2") == "2"
  expect first_piece(sargam(), "7/2") == "1"
  expect first_piece(sargam(), "3/4") == "1/2"
  expect first_piece(sargam(), "2/3") == "2/3"
}
