// Pitches, counted in semitones as MIDI counts them, and their scientific names.
import ./text_lemmas { is_word }

// Middle C, which is C4, is 60.
pub type Pitch = Int where 0 <= it <= 127

// Semitones above the home note.
pub type Offset = Int where -127 <= it <= 127

pub type PitchName = Text where parse(it) is not none, "must be a pitch, such as C4, F#3 or Bb2"

pub const middle_c = 60

// Octave numbers start at C, and middle C's is 4.
pub const middle_octave = 4

// How many semitones each of C, D, E, F, G, A and B is above C.
pub const major_scale = [0, 2, 4, 5, 7, 9, 11]

const names: List<Text> = ["C", "C#", "D", "Eb", "E", "F", "F#", "G", "Ab", "A", "Bb", "B"]

// Whether the text is that letter, counting from C, with that sharp or flat and that octave number.
pub spec fn spells(text: [u8], letter: Int, sharps: Int, octave: Int) -> Bool {
  accidental: [u8] = if sharps > 0 { "#" } else if sharps < 0 { "b" } else { "" }
  0 <= letter < 7
    and -1 <= sharps <= 1
    and text == ["CDEFGAB"[letter]] + accidental + signed_decimal(octave)
}

// A black key has two names.
pub spec fn is_name_of(text: [u8], semitones: Int) -> Bool {
  any letter in 0..7 {
    spells(text, letter, semitones.floor_mod(12) - major_scale[letter], semitones.floor_div(12) - 1)
  }
}

pub fn spelled(letter: Int, sharps: Int, octave: Int) -> Text {
  proved require 0 <= letter < 7 and -1 <= sharps <= 1
  claim spells(result, letter, sharps, octave) and is_word(result)

  accidental = if sharps > 0 { "#" } else if sharps < 0 { "b" } else { "" }
  "{Char("CDEFGAB"[letter])}{accidental}{octave}"
}

// This takes any number, since a melody and a home note together can go past a Pitch's range.
pub fn name(semitones: Int) -> Text {
  claim is_name_of(result, semitones) and is_word(result)
  claim result == names[semitones.floor_mod(12)].bytes + signed_decimal(semitones.floor_div(12) - 1)

  "{names[semitones.floor_mod(12)]}{semitones.floor_div(12) - 1}"
}

pub fn parse(text: Str) -> Pitch? {
  claim every pitch: Pitch {
    if is_name_of(text, pitch) { result == some(pitch) }
  } by {
    int_reads_back(pitch.floor_div(12) - 1, 0)
  }

  letter = try "CDEFGAB".find(try text.get(0))
  rest = try text.slice(1, text.size)
  accidental = if rest.starts_with("#") { 1 } else if rest.starts_with("b") { -1 } else { 0 }
  digits = try rest.slice(accidental.abs(), rest.size)
  octave = try digits.to_int()
  if not -1 <= octave <= 9 or digits != "{octave}" { return none }
  Pitch.of(12 * (octave + 1) + major_scale[letter] + accidental)
}

pub fn named(text: PitchName) -> Pitch { parse(text) else panic("a PitchName always parses") }

expect parse("C4") == 60 and parse("A4") == 69 and parse("C-1") == 0 and parse("G9") == 127
expect parse("C#4") == 61 and parse("Db4") == 61 and parse("Cb4") == 59 and parse("B#3") == 60
expect parse(each("", "C", "H4", "c4", "C+4", "C04", "C##4", "G#9", "Cb-1", "C4 ", "ச4")) is none
expect name(70) == "Bb4" and name(-1) == "B-2"
expect [61, 63, 66, 68].map(black => name(black)).join(" ") == "C#4 Eb4 F#4 Ab4"

test "every pitch's name reads back" {
  pitch = each(0..=127)
  expect parse(name(pitch)) is some(found) and found == pitch
}
