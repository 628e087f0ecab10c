// One word of notation, such as "G'/", "F#4:h" or a hold.
import ./beats { Length }
import ./key { Key, Spelling }
import ./scale { Degree }
import ./style { Style }

// A pitch here is a sounding one.
pub type Sound = pitch(Int) | rest | hold

pub data Word { sound: Sound, length: Length }

// Octave numbers start at C, and middle C's is 4.
const middle_octave = 4

pub fn write(word: Word, style: Style, key: Key) -> Text {
  head = match word.sound {
    :pitch(sounding) => write_spelling(key.spell(sounding), style)
    :rest => style.rest
    :hold => style.hold
  }

  head + style.duration_text(word.length)
}

fn write_spelling(spelling: Spelling, style: Style) -> Text {
  octave = match style.octaves {
    some(marks) => repeated(spelling.octave, marks.up, marks.down)
    none => "{spelling.octave + middle_octave}"
  }

  "{style.names[spelling.name]}{repeated(spelling.sharps, style.sharp, style.flat)}{octave}"
}

fn repeated(count: Int, up: Str, down: Str) -> Text {
  if count >= 0 { up.repeat(count) } else { down.repeat(-count) }
}

pub fn read(text: Str, style: Style, key: Key) -> Word? {
  (sound, duration) = try read_sound(text, style, key)
  Word { sound, length: try style.read_duration(duration) }
}

// This and the functions below it also return the text that they didn't use.
fn read_sound(text: Str, style: Style, key: Key) -> (Sound, Str)? {
  if text.strip_prefix(style.rest) is some(after) { return (:rest, after) }
  if text.strip_prefix(style.hold) is some(after) { return (:hold, after) }

  name: Degree = try style.names.find_where(sign => text.starts_with(sign))
  (sharps, after_sharps) =
    read_repeated(text.trim_prefix(style.names[name]), style.sharp, style.flat)
  (octave, after_octave) = match style.octaves {
    some(marks) => read_repeated(after_sharps, marks.up, marks.down)
    none => try read_octave_number(after_sharps)
  }

  (:pitch(key.sounding(Spelling { name, sharps, octave })), after_octave)
}

// Marks that point both ways aren't read, since they're more likely a slip than meant to cancel.
fn read_repeated(text: Str, up: Str, down: Str) -> (Int, Str) {
  (sign, step) = if text.starts_with(up) { (up, 1) } else { (down, -1) }
  var count = 0, left = text
  while left.strip_prefix(sign) is some(after) {
    count += step
    left = after
  }

  (count, left)
}

const digits = ascii_set("0123456789")

fn read_octave_number(text: Str) -> (Int, Str)? {
  end = text.skip(if text.starts_with("-") { 1 } else { 0 }, digits)
  number = try i8.of(try text[..end].to_int())
  (Int(number) - middle_octave, text[end..])
}
