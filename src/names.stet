// What people call things.
import unicode
import ./music/text_lemmas

// The name of a scale, a style or an instrument, as it's written in a path.
pub type Name = Text where is_name(it), "must be 1 to 40 lower-case letters, digits or hyphens"

fn is_name(text: Str) -> Bool {
  1 <= text.size <= 40 and text.bytes.all(byte => byte is 'a'..='z' | '0'..='9' | '-')
}

// A title is printed on one line of a part, so it can't hold a line break.
pub type Title = Text where is_title(it), "must be 1 to 100 characters, on one line"

fn is_title(text: Str) -> Bool {
  claim if result { text_lemmas.is_line(text) }

  proof text_lemmas.ascii_bytes_are_chars(text)
  text.char_count() <= 100
    and not unicode.trim(text).is_empty()
    and text.char_list().all(c => not c.is_unsafe_to_print() and c is not '\n' | '\r' | '\t')
}

expect Title.of("இளைய நிலா") is not none
expect Title.of(each("", " ", "two\nlines", "two\u{2028}lines", "a".repeat(101))) is none
expect Name.of("clarinet-2") is not none and Name.of(each("", "Flute", "a b", "..")) is none
