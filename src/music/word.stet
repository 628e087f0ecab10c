// One word of notation, such as "G'/", "F#4:h" or a hold.
part proofs/word

import ./beats { Length }
import ./diacritics
import ./key { Key, Spelling, is_in_reach }
import ./pitch { middle_octave }
import ./scale { Degree }
import ./style { Style, are_apart, is_bare }

// A pitch here is a sounding one.
pub type Sound = pitch(Int) | rest | hold

pub data Word { sound: Sound, length: Length }

// What a word means, or none if it isn't one. The reader and the writer are both held to this.
pub spec fn meaning(text: [u8], style: Style, key: Key) -> Word? {
  opaque
  meaning_as_typed(text, style, key) else meaning_as_typed(diacritics.once_split(text), style, key)
}

spec fn meaning_as_typed(text: [u8], style: Style, key: Key) -> Word? {
  (sound, duration) = try sound_meant(text, style, key)
  Word { sound, length: try style.length_meant(duration) }
}

// This and the three below it also return what's left of the text.
spec fn sound_meant(text: [u8], style: Style, key: Key) -> (Sound, [u8])? {
  if text.starts_with(style.rest) { return (:rest, text[style.rest.size..]) }
  if text.starts_with(style.hold) { return (:hold, text[style.hold.size..]) }

  name = try style.names.find_where(sign => text.starts_with(sign))
  (sharps, after_sharps) = marks_meant(text[style.names[name].size..], style.sharp, style.flat)
  (octave, duration) = try octave_meant(after_sharps, style)
  sounding = key.meant(name, sharps, octave)
  if Int.min_value() <= sounding <= Int.max_value() { (:pitch(sounding), duration) } else { none }
}

spec fn octave_meant(text: [u8], style: Style) -> (Int, [u8])? {
  if style.octaves is some(marks) { return marks_meant(text, marks.up, marks.down) }
  end = text.skip(if text.starts_with("-") { 1 } else { 0 }, digits)
  number = try parsed_int(text[..end])
  if -128 <= number <= 127 { (number - 4, text[end..]) } else { none }
}

spec fn marks_meant(text: [u8], up: [u8], down: [u8]) -> (Int, [u8]) {
  (ups, downs) = (run_of(up, text), run_of(down, text))
  if ups.0 > 0 { ups } else { (-downs.0, downs.1) }
}

spec fn run_of(sign: [u8], text: [u8]) -> (Int, [u8]) {
  decreases text.size
  claim 0 <= result.0 <= text.size

  if sign.is_empty() or not text.starts_with(sign) { return (0, text) }
  (count, left) = run_of(sign, text[sign.size..])
  (count + 1, left)
}

pub fn write(word: Word, style: Style, key: Key) -> Text {
  // In every style that's accepted, the text means just what was written.
  claim if word.sound is :pitch(sounding) and is_in_reach(sounding) {
    meaning(result, style, key) == some(word)
  }

  claim if word.sound is not :pitch(_) { meaning(result, style, key) == some(word) }
  claim not result.is_empty() and is_bare(result)

  head = match word.sound {
    :pitch(sounding) => write_spelling(key.spell(sounding), style)
    :rest => style.rest
    :hold => style.hold
  }

  duration = style.duration_text(word.length)
  prove style.is_clear() and style.can_end_word(duration)
  proof if word.sound is :pitch(sounding) and is_in_reach(sounding) {
    spelling_reads_back(key.spell(sounding), duration, style, key)
  }

  head + duration
}

fn write_spelling(spelling: Spelling, style: Style) -> Text {
  claim result == spelled(spelling, style)
  claim is_bare(result)

  octave = match style.octaves {
    some(marks) => repeated(spelling.octave, marks.up, marks.down)
    none => "{spelling.octave + middle_octave}"
  }

  "{style.names[spelling.name]}{repeated(spelling.sharps, style.sharp, style.flat)}{octave}"
}

fn repeated(count: Int, up: Str, down: Str) -> Text {
  claim result == marks_for(count, up, down)

  if count >= 0 { up.repeat(count) } else { down.repeat(-count) }
}

pub fn read(text: Str, style: Style, key: Key) -> Word? {
  claim result == meaning(text, style, key)

  // Splitting never changes a word that has a meaning as it's typed, even if the style's signs
  // clash.
  claim if meaning_as_typed(text, style, key) is some(typed) { result == some(typed) }

  read_as_typed(text, style, key) else read_as_typed(diacritics.split(text), style, key)
}

fn read_as_typed(text: Str, style: Style, key: Key) -> Word? {
  claim result == meaning_as_typed(text, style, key)

  (sound, duration) = try read_sound(text, style, key)
  Word { sound, length: try style.read_duration(duration) }
}

// This and the functions below it also return the text that they didn't use.
fn read_sound(text: Str, style: Style, key: Key) -> (Sound, Str)? {
  claim match (result, sound_meant(text, style, key)) {
    (some(found), some(meant)) => found.0 == meant.0 and found.1 == meant.1
    (none, none) => true
    _ => false
  }

  if text.strip_prefix(style.rest) is some(after) { return (:rest, after) }
  if text.strip_prefix(style.hold) is some(after) { return (:hold, after) }

  name: Degree = try style.names.find_where(sign => text.starts_with(sign))
  (sharps, after_sharps) =
    read_repeated(text.trim_prefix(style.names[name]), style.sharp, style.flat)
  (octave, after_octave) = match style.octaves {
    some(marks) => read_repeated(after_sharps, marks.up, marks.down)
    none => try read_octave_number(after_sharps)
  }

  (:pitch(key.sounding(Spelling { name, sharps, octave })), after_octave)
}

// Marks that point both ways aren't read, since they're more likely a slip than meant to cancel.
fn read_repeated(text: Str, up: Str, down: Str) -> (Int, Str) {
  proved require not up.is_empty() and not down.is_empty()
  claim result.0 == marks_meant(text, up, down).0 and result.1 == marks_meant(text, up, down).1

  (sign, step) = if text.starts_with(up) { (up, 1) } else { (down, -1) }
  var count = 0, left = text
  while left.strip_prefix(sign) is some(after) {
    invariant run_of(sign, text).0 == count * step + run_of(sign, left).0
    invariant run_of(sign, text).1 == run_of(sign, left).1

    count += step
    left = after
  }

  (count, left)
}

const digits = ascii_set("0123456789")

fn read_octave_number(text: Str) -> (Int, Str)? {
  end = text.skip(if text.starts_with("-") { 1 } else { 0 }, digits)
  number = try i8.of(try text[..end].to_int())
  (Int(number) - middle_octave, text[end..])
}
