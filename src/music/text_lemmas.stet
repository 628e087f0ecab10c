// Lemmas about text, most of which say when splitting it undoes joining it.

pub spec fn is_word(text: [u8]) -> Bool {
  not text.is_empty() and every byte in text { byte > ' ' }
}

pub proof fn words_around_space(left: [u8], right: [u8]) {
  decreases left.size
  claim (left + " " + right).word_list() == left.word_list() + right.word_list()

  // Take off the first word, which ends at the space or before it.
  start = left.word_start(0)
  if start < left.size {
    end = left.word_end(start + 1)
    words_around_space(left[end..], right)
  }
}

pub proof fn words_rejoin(words: [[u8]]) {
  require every word in words { is_word(word) }
  decreases words.size
  claim words.join(" ").word_list() == words

  if not words.is_empty() { words_rejoin(words[..words.size - 1]) }
}

pub spec fn is_line(text: [u8]) -> Bool {
  every byte in text { byte is not '\n' | '\r' }
}

// Whether it's part of one line, and has nothing to trim.
pub spec fn is_tidy(text: [u8]) -> Bool {
  is_line(text) and not text.is_empty() and text[0] > ' ' and text[text.size - 1] > ' '
}

pub proof fn joined_is_tidy(parts: [[u8]], gap: [u8]) {
  require not parts.is_empty(), is_line(gap), every part in parts { is_tidy(part) }
  decreases parts.size
  claim is_tidy(parts.join(gap))

  if parts.size > 1 { joined_is_tidy(parts[..parts.size - 1], gap) }
}

pub proof fn parts_split_again(parts: [[u8]], gap: u8) {
  require not parts.is_empty(), every part in parts { not part.has(gap) }
  decreases parts.size
  claim parts.join([gap]).parts(gap) == parts

  if parts.size > 1 { parts_split_again(parts[..parts.size - 1], gap) }
}

pub proof fn last_part_grows(text: [u8], more: [u8], gap: u8) {
  require not more.has(gap)
  decreases text.size

  parts = text.parts(gap)
  claim (text + more).parts(gap) == parts[..parts.size - 1] + [parts[parts.size - 1] + more]

  end = text.find_or_end(gap)
  if end < text.size {
    prove text + more == text[..end] + [gap] + (text[end + 1..] + more)
    last_part_grows(text[end + 1..], more, gap)
  }
}

pub proof fn padding_is_trimmed(count: Int, text: [u8]) {
  require is_tidy(text)
  claim (repeated_byte(' ', count) + text).trim() == text
}

pub proof fn lines_split_again(lines: [[u8]]) {
  require not lines.is_empty(), every line in lines { is_line(line) }
  decreases lines.size

  text = lines.join("\n") + "\n"
  claim text.line_list() == lines and text.starts_with(lines[0])

  if lines.size > 1 { lines_split_again(lines[1..]) }
}

pub proof fn ascii_bytes_are_chars(text: [u8]) {
  require is_utf8(text)
  claim every at in 0..text.size {
    if text[at] < 128 { utf8_chars(text).has(Int(text[at])) }
  }
}
