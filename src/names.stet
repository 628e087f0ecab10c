// What people call things.
import unicode

// A title is printed on one line of a part, so it can't hold a line break.
pub type Title = Text where is_title(it), "must be 1 to 100 characters, on one line"

fn is_title(text: Str) -> Bool {
  text.char_count() <= 100
    and not unicode.trim(text).is_empty()
    and text.char_list().all(c => not c.is_unsafe_to_print() and c is not '\n' | '\r' | '\t')
}

expect Title.of("இளைய நிலா") is not none
expect Title.of(each("", " ", "two\nlines", "two\u{2028}lines", "a".repeat(101))) is none
