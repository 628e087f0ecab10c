// Characters that have a mark built in, such as U+1E60, which is an S and a dot above.
import unicode
import unicode/forms

// The text with each character in Unicode's canonical decomposition. That isn't the text's NFD,
// which would also reorder marks, and so could put a duration mark before an octave mark.
pub spec fn once_split(text: [u8]) -> [u8] { utf8_chars(text).flat_map(code => pieces_of(code)) }

spec fn pieces_of(code: Int) -> [u8] { unicode.utf8_of_chars(forms.normalize_spec(:nfd, [code])) }

pub fn split(text: Str) -> Text {
  claim result == once_split(text)

  var pieces = ""
  for c in text.char_list() { pieces.add(split_char(c)) }

  pieces
}

fn split_char(c: Char) -> Text {
  claim result == pieces_of(Int(c))

  text = "{c}"
  pieces = unicode.nfd(text)
  proof forms.form_matches_spec(:nfd, text)
  proof unicode.utf8_round_trips_text(pieces)
  pieces
}

expect split("G\u{1e03}") == "Gb\u{307}" and split("\u{1e68}") == "S\u{323}\u{307}"

// Nothing is reordered, and a character that only looks like others is left alone.
expect split("\u{1e60}\u{332}") == "S\u{307}\u{332}"
expect split("\u{2d9}\u{fb02}\u{ff33}") == "\u{2d9}\u{fb02}\u{ff33}"
