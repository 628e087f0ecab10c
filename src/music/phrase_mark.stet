// What's between the brackets that start a phrase, such as "2: moved down 1 octave" or "3: tacet".
import ./text_lemmas { is_line, is_word }

// `plays` holds how many octaves the phrase is moved, which is negative for a move down.
pub type Mark = plays(Int) | tacet

pub fn Mark.octaves(self) -> Int {
  if self is :plays(octaves) { octaves } else { 0 }
}

spec fn words_for(number: Int, octaves: Int) -> [[u8]] {
  if octaves == 0 { return [signed_decimal(number)] }
  [
    signed_decimal(number) + ":",
    "moved",
    if octaves > 0 { "up" } else { "down" },
    signed_decimal(octaves.abs()),
    if octaves.abs() == 1 { "octave" } else { "octaves" },
  ]
}

// What the text says, if it's phrase `number`'s mark.
pub spec fn meaning(text: [u8], number: Int) -> Mark? {
  opaque
  if text == signed_decimal(number) + ": tacet" { return :tacet }
  :plays(try shift_meant(text, number))
}

spec fn shift_meant(mark: [u8], number: Int) -> Int? {
  words = mark.word_list()
  count = if words.size == 5 { try parsed_int(words[3]) } else { 0 }
  octaves = if words.size == 5 and words[2] == "down" { -count } else { count }
  if 0 <= count <= 127 and mark == words_for(number, octaves).join(" ") { octaves } else { none }
}

pub spec fn fits_in_brackets(mark: [u8]) -> Bool {
  is_line(mark) and not mark.has('[') and not mark.has(']')
}

pub fn write(number: Int, mark: Mark) -> Text {
  claim if -127 <= mark.octaves() <= 127 {
    meaning(result, number) == some(mark) and fits_in_brackets(result)
  }

  claim if -127 <= mark.octaves() <= 127 { parsed_int(result.cut(':').0) == some(number) }

  match mark {
    :plays(octaves) => write_shift(number, octaves)
    :tacet => "{number}: tacet"
  }
}

// The notes are written where they're played, so the mark tells the player, and doesn't ask them
// to move anything.
fn write_shift(number: Int, octaves: Int) -> Text {
  claim if -127 <= octaves <= 127 {
    result == words_for(number, octaves).join(" ")
      and shift_meant(result, number) == some(octaves)
      and fits_in_brackets(result)
  }

  proof splits_into_its_words(number, octaves)
  if octaves == 0 { return "{number}" }
  spec words = words_for(number, octaves)
  prove words.join(" ")
      == words[0] + " " + words[1] + " " + words[2] + " " + words[3] + " " + words[4] by {
    unfold words.join(" ") 5
  }

  prove if octaves.abs() <= 127 {
    decimal_with_commas(octaves.abs()) == signed_decimal(octaves.abs())
  }

  direction = if octaves > 0 { "up" } else { "down" }
  "{number}: moved {direction} {octaves.abs().with_noun("octave", "octaves")}"
}

// Returns none unless this is phrase `number`'s mark.
pub fn read(text: Str, number: Int) -> Mark? {
  claim if meaning(text, number) is some(meant) { result == some(meant) }

  if text == write(number, :tacet) { return :tacet }
  :plays(try read_shift(text, number))
}

fn read_shift(mark: Str, number: Int) -> Int? {
  claim if shift_meant(mark, number) is some(meant) { result == some(meant) }

  octaves = match mark.words().list() {
    [_, "moved", "up", count, _] => Int(try i8.of(try count.to_int()))
    [_, "moved", "down", count, _] => -Int(try i8.of(try count.to_int()))
    _ => 0
  }

  if mark == write_shift(number, octaves) { octaves } else { none }
}

proof fn splits_into_its_words(number: Int, octaves: Int) {
  claim words_for(number, octaves).join(" ").word_list() == words_for(number, octaves)
  claim parsed_int(signed_decimal(octaves.abs())) == some(octaves.abs())
}
