// Why a written word reads back: each of its signs ends where the reader takes it to.
part of word

spec fn marks_for(count: Int, up: [u8], down: [u8]) -> [u8] {
  claim if is_bare(up) and is_bare(down) { is_bare(result) }

  if count >= 0 { up.repeat(count) } else { down.repeat(-count) }
}

spec fn octave_for(octave: Int, style: Style) -> [u8] {
  marks = style.octaves else return signed_decimal(octave + 4)
  marks_for(octave, marks.up, marks.down)
}

spec fn spelled(spelling: Spelling, style: Style) -> [u8] {
  style.names[spelling.name].bytes
    + marks_for(spelling.sharps, style.sharp, style.flat)
    + octave_for(spelling.octave, style)
}

proof fn run_starts_with_sign(sign: [u8], count: Int) {
  require count > 0
  claim sign.repeat(count) == sign + sign.repeat(count - 1)
}

proof fn run_reads_back(sign: [u8], count: Int, rest: [u8]) {
  require count >= 0, not rest.starts_with(sign)
  claim run_of(sign, sign.repeat(count) + rest) == (count, rest)

  if count > 0 {
    run_starts_with_sign(sign, count)
    run_reads_back(sign, count - 1, rest)
  }
}

proof fn marks_read_back(count: Int, up: [u8], down: [u8], rest: [u8]) {
  require are_apart(up, down), not rest.starts_with(up), not rest.starts_with(down)
  claim marks_meant(marks_for(count, up, down) + rest, up, down) == (count, rest)

  if count >= 0 { run_reads_back(up, count, rest) } else { run_reads_back(down, -count, rest) }
}

proof fn octave_reads_back(octave: Int, duration: [u8], style: Style) {
  require style.is_clear(), style.can_end_word(duration), -100 <= octave <= 100

  text = octave_for(octave, style) + duration
  claim octave_meant(text, style) == some((octave, duration))
  claim not text.starts_with(style.sharp) and not text.starts_with(style.flat)

  if style.octaves is some(marks) { marks_read_back(octave, marks.up, marks.down, duration) }
}

proof fn name_reads_back(name: Degree, rest: [u8], style: Style) {
  require style.is_clear()

  text = style.names[name].bytes + rest
  claim not text.starts_with(style.rest) and not text.starts_with(style.hold)
  claim style.names.find_where(sign => text.starts_with(sign)) is some(found) and found == name
}

proof fn spelling_reads_back(spelling: Spelling, duration: [u8], style: Style, key: Key) {
  sounding = key.meant(spelling.name, spelling.sharps, spelling.octave)

  require style.is_clear(), style.can_end_word(duration)
  require -100 <= spelling.octave <= 100, is_in_reach(sounding)

  claim sound_meant(spelled(spelling, style) + duration, style, key) is some((:pitch(found), left))
    and found == sounding
    and left == duration

  after_sharps = octave_for(spelling.octave, style) + duration
  after_name = marks_for(spelling.sharps, style.sharp, style.flat) + after_sharps
  prove spelled(spelling, style) + duration == style.names[spelling.name].bytes + after_name
  octave_reads_back(spelling.octave, duration, style)
  marks_read_back(spelling.sharps, style.sharp, style.flat, after_sharps)
  name_reads_back(spelling.name, after_name, style)
}
