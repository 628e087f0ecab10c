// Lemmas that say when splitting a text undoes joining it.

pub spec fn is_word(text: [u8]) -> Bool {
  not text.is_empty() and every byte in text { byte > ' ' }
}

pub proof fn one_word(text: [u8]) {
  require is_word(text)
  claim text.word_list() == [text]
}

pub proof fn words_around_space(left: [u8], right: [u8]) {
  decreases left.size
  claim (left + " " + right).word_list() == left.word_list() + right.word_list()

  (whole, start) = (left + " " + right, left.word_start(0))
  if start < left.size {
    end = left.word_end(start + 1)
    prove whole.word_start(0) == start
    prove whole[left.size] == ' '
    prove whole.word_end(start + 1) == end
    prove whole[end..] == left[end..] + " " + right
    words_around_space(left[end..], right)
  } else {
    (skipped, first) = (left.size + 1, right.word_start(0))
    prove if first < right.size { whole[skipped + first] == right[first] }
    prove whole.word_start(0) == skipped + first
    if first < right.size {
      end = right.word_end(first + 1)
      prove if end < right.size { whole[skipped + end] == right[end] }
      prove whole.word_end(skipped + first + 1) == skipped + end
      prove whole[skipped + end..] == right[end..]
    }
  }
}

pub proof fn words_rejoin(words: [[u8]]) {
  require every word in words { is_word(word) }
  decreases words.size
  claim words.join(" ").word_list() == words

  if words.last() is some(last) {
    one_word(last)
    words_rejoin(words[..words.size - 1])
    words_around_space(words[..words.size - 1].join(" "), last)
  }
}

pub spec fn is_line(text: [u8]) -> Bool {
  every byte in text { byte is not '\n' | '\r' }
}

// Whether it's part of one line, and has nothing to trim.
pub spec fn is_tidy(text: [u8]) -> Bool {
  is_line(text) and not text.is_empty() and text[0] > ' ' and text[text.size - 1] > ' '
}

pub proof fn joined_is_tidy(parts: [[u8]], gap: [u8]) {
  require not parts.is_empty(), is_line(gap), every part in parts { is_tidy(part) }
  decreases parts.size
  claim is_tidy(parts.join(gap))

  if parts.size > 1 { joined_is_tidy(parts[..parts.size - 1], gap) }
}

pub proof fn parts_split_again(parts: [[u8]], gap: u8) {
  require not parts.is_empty(), every part in parts { not part.has(gap) }
  decreases parts.size
  claim parts.join([gap]).parts(gap) == parts

  if parts.size > 1 { parts_split_again(parts[..parts.size - 1], gap) }
  parts_join(parts[..parts.size - 1].join([gap]), gap, parts[parts.size - 1])
}

pub proof fn last_part_grows(text: [u8], more: [u8], gap: u8) {
  require not more.has(gap)
  decreases text.size

  parts = text.parts(gap)
  claim (text + more).parts(gap) == parts[..parts.size - 1] + [parts[parts.size - 1] + more]

  end = text.find_or_end(gap)
  if end < text.size {
    prove text + more == text[..end] + [gap] + (text[end + 1..] + more)
    parts_join(text[..end], gap, text[end + 1..] + more)
    last_part_grows(text[end + 1..], more, gap)
  } else {
    parts_join(text + more, gap, [])
  }
}

pub proof fn padding_is_trimmed(count: Int, text: [u8]) {
  require is_tidy(text)
  claim (repeated_byte(' ', count) + text).trim() == text

  prove (repeated_byte(' ', count) + text)[max(count, 0)] == text[0]
}

proof fn join_in_two(parts: [[u8]], at: Int, gap: [u8]) {
  require 0 < at < parts.size
  decreases parts.size
  claim parts.join(gap) == parts[..at].join(gap) + gap + parts[at..].join(gap)

  if at < parts.size - 1 { join_in_two(parts[..parts.size - 1], at, gap) }
}

pub proof fn ends_with_last_parts(parts: [[u8]], count: Int, gap: [u8]) {
  require 0 <= count < parts.size
  claim parts.join(gap).ends_with(parts[parts.size - count..].join(gap))

  if count > 0 { join_in_two(parts, parts.size - count, gap) }
}

pub proof fn lines_split_again(lines: [[u8]]) {
  require not lines.is_empty(), every line in lines { is_line(line) }
  decreases lines.size

  text = lines.join("\n") + "\n"
  claim text.line_list() == lines and text.starts_with(lines[0])

  if lines.size > 1 {
    join_in_two(lines, 1, "\n")
    lines_split_again(lines[1..])
  }

  prove text[lines[0].size] == '\n'
  prove text.find_or_end('\n') == lines[0].size
}

pub proof fn ascii_bytes_are_chars(text: [u8]) {
  require is_utf8(text)
  claim every at in 0..text.size {
    if text[at] < 128 { utf8_chars(text).has(Int(text[at])) }
  } by {
    utf8_chars_cut(text, at)
    prove utf8_chars(text[at..])[0] == Int(text[at])
  }
}
