// What a part's "Range" line says of its instrument, such as "D3 to Bb6, sounding".
import ./instrument { Instrument, Transposition }
import ./pitch
import ./text_lemmas

pub spec fn shows(text: [u8], instrument: Instrument) -> Bool {
  (ends, remark) = text.cut(',')
  words = ends.word_list()
  words.size == 3
    and pitch.is_name_of(words[0], instrument.lowest)
    and words[1] == "to"
    and pitch.is_name_of(words[2], instrument.highest)
    and if remark is some(said) { said.trim() == "sounding" }
}

pub fn write(instrument: Instrument) -> Text {
  claim shows(result, instrument) and text_lemmas.is_tidy(result)

  "{pitch.name(instrument.lowest)} to {pitch.name(instrument.highest)}, sounding"
}

// Any other remark, such as "written", might change what the pitches mean.
pub fn read(text: Str, transposition: Transposition) -> Instrument? {
  claim every shown: Instrument {
    if shows(text, shown) and shown.transposition == transposition { result == some(shown) }
  }

  (ends, remark) = text.cut(',')
  if remark is some(said) and said.trim() != "sounding" { return none }
  [low, "to", high] = ends.words().list() else return none
  (lowest, highest) = (try pitch.parse(low), try pitch.parse(high))
  if lowest <= highest { Instrument { lowest, highest, transposition } } else { none }
}
