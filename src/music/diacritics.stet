// Characters that have a mark built in, such as U+1E60, which is an S and a dot above.
import unicode
import unicode/forms

// The text with each character in Unicode's canonical decomposition. That isn't the text's NFD,
// which would also reorder marks, and so could put a duration mark before an octave mark.
pub spec fn once_split(text: [u8]) -> [u8] { utf8_chars(text).flat_map(code => pieces_of(code)) }

spec fn pieces_of(code: Int) -> [u8] { unicode.utf8_of_chars(forms.normalize_spec(:nfd, [code])) }
