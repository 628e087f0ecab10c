// What a part's "Range" line says, such as "D3 to Bb6, sounding".
import ./pitch { Pitch }
import ./text_lemmas

// It's in sounding pitches, and includes both ends.
pub data Range { lowest: Pitch, highest: Pitch } where lowest <= highest

pub spec fn Range.is_shown_by(self, text: [u8]) -> Bool {
  (ends, remark) = text.cut(',')
  words = ends.word_list()
  words.size == 3
    and pitch.is_name_of(words[0], @lowest)
    and words[1] == "to"
    and pitch.is_name_of(words[2], @highest)
    and if remark is some(said) { said.trim() == "sounding" }
}

pub fn Range.text(self) -> Text {
  claim @is_shown_by(result) and text_lemmas.is_line(result)

  "{pitch.name(@lowest)} to {pitch.name(@highest)}, sounding"
}

// Any other remark, such as "written", might change what the pitches mean.
pub fn parse(text: Str) -> Range? {
  claim every range: Range {
    if range.is_shown_by(text) { result == some(range) }
  }

  (ends, remark) = text.cut(',')
  if remark is some(said) and said.trim() != "sounding" { return none }
  [low, "to", high] = ends.words().list() else return none
  (lowest, highest) = (try pitch.parse(low), try pitch.parse(high))
  if lowest <= highest { Range { lowest, highest } } else { none }
}
