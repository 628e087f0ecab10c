// The lines at the top of a part, each of which is "Label: value".
import ./text_lemmas { is_line, is_tidy }

pub spec fn label_of(line: [u8]) -> [u8] { line.cut(':').0 }

pub spec fn value_of(line: [u8]) -> [u8] { (line.cut(':').1 else []).trim() }

pub spec fn is_field(line: [u8]) -> Bool { is_line(line) and line.has(':') }

pub spec fn is_heading(lines: [[u8]]) -> Bool {
  every at in 0..lines.size {
    is_field(lines[at]) and every other in 0..at { label_of(lines[at]) != label_of(lines[other]) }
  }
}

pub spec fn value_in(lines: [[u8]], label: [u8]) -> [u8]? {
  value_of(try lines.first_where(line => label_of(line) == label))
}

pub fn line(label: Str, value: Str) -> Text {
  proved require is_line(label) and not label.has(':')
  claim result == label.bytes + ": " + value.bytes and label_of(result) == label
  claim if is_line(value) { is_field(result) }
  claim if is_tidy(value) { value_of(result) == value }

  "{label}: {value}"
}

// Returns each label's value.
pub fn read(lines: [Str]) -> Map<Text, Text>? {
  claim if is_heading(lines) {
    result is some(fields) and every label: Text {
      match (fields.get(label), value_in(lines, label)) {
        (some(found), some(given)) => found == given
        (none, none) => true
        _ => false
      }
    }
  }

  var fields = Map<Text, Text>()
  for at, text in lines {
    invariant every label: Text {
      match (fields.get(label), value_in(lines[..at], label)) {
        (some(found), some(given)) => found == given
        (none, none) => true
        _ => false
      }
    }

    (label, value) = text.cut(':')
    if fields.has(label) { return none }
    fields[label] = (try value).trim()
  }

  fields
}
