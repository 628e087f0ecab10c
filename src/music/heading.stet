// The lines at the top of a part, each of which is "Label: value". All of them are written and read
// here. The first few, such as the melody's title, come from the caller and are only for people.
import ./beats
import ./instrument { Instrument }
import ./legend { Legend }
import ./range
import ./retake { Retake }
import ./text_lemmas { is_line, is_tidy }

// What a reader takes from them.
pub data Heading {
  legend: Legend,
  instrument: Instrument?,  // This is none unless there's a Range line that's understood.
  is_retake: Bool,
  length: Text?,  // This is as it's given, since a bad one is only refused after the music is read.
}

pub spec fn label_of(line: [u8]) -> [u8] { line.cut(':').0 }

pub spec fn value_of(line: [u8]) -> [u8] { (line.cut(':').1 else []).trim() }

pub spec fn is_field(line: [u8]) -> Bool { is_line(line) and line.has(':') }

pub spec fn is_heading(lines: [[u8]]) -> Bool {
  every at in 0..lines.size {
    is_field(lines[at]) and every other in 0..at { label_of(lines[at]) != label_of(lines[other]) }
  }
}

pub spec fn value_in(lines: [[u8]], label: [u8]) -> [u8]? {
  value_of(try lines.first_where(line => label_of(line) == label))
}

pub fn line(label: Str, value: Str) -> Text {
  proved require is_line(label) and not label.has(':')
  claim result == label.bytes + ": " + value.bytes and label_of(result) == label
  claim if is_line(value) { is_field(result) }
  claim if is_tidy(value) { value_of(result) == value }

  "{label}: {value}"
}

pub spec fn are_fields_of(fields: Map<Text, Text>, lines: [[u8]]) -> Bool {
  every label: Text {
    match (fields.get(label), value_in(lines, label)) {
      (some(found), some(given)) => found == given
      (none, none) => true
      _ => false
    }
  }
}

// Returns each label's value.
fn fields_of(lines: [Str]) -> Map<Text, Text>? {
  claim if is_heading(lines) { result is some(fields) and are_fields_of(fields, lines) }

  var fields = Map<Text, Text>()
  for at, text in lines {
    invariant are_fields_of(fields, lines[..at])

    (label, value) = text.cut(':')
    if fields.has(label) { return none }
    fields[label] = (try value).trim()
  }

  fields
}

// Each of these is "Label: value", with a label that `read` skips.
pub spec fn can_go_above(about: [[u8]]) -> Bool {
  is_heading(about) and every text in about {
    text.first() is some('A'..='Z')
      and not legend.is_own_label(label_of(text))
      and label_of(text) is not "Range" | "Retake" | "Length"
  }
}

spec fn gives_length(stated: [u8], ticks: Int) -> Bool {
  beats.meaning(stated.cut(' ').0) is some(length) and length == ticks
}

// Whether the lines give that legend, and a length of so many ticks.
pub spec fn describes(lines: [[u8]], shown: Legend, ticks: Int) -> Bool {
  is_heading(lines)
    and shown.is_shown_by(lines)
    and value_in(lines, "Length") is some(stated)
    and gives_length(stated, ticks)
}

// Whether the lines have that instrument's Range line, or have none if there's no instrument.
pub spec fn gives_range(lines: [[u8]], instrument: Instrument?) -> Bool {
  match (value_in(lines, "Range"), instrument) {
    (some(value), some(shown)) => range.shows(value, shown)
    (none, none) => true
    _ => false
  }
}

pub fn write(
  about: [Text],
  instrument: Instrument?,
  shown: Legend,
  retake: Retake?,
  ticks: Size,
) -> List<Text> {
  proved require can_go_above(about)
  claim if shown.is_valid() and 1 <= ticks <= beats.max_ticks {
    describes(result, shown, ticks)
      and gives_range(result, instrument)
      and (value_in(result, "Retake") is none) == (retake is none)
      and result.first()?.first() is some('A'..='Z')
  }

  reach: List<Text> = if instrument is some(played) {
    [line("Range", range.write(played))]
  } else {
    []
  }

  own = shown.lines()

  // Without its length, a part that had lost its last line would look like a shorter melody's.
  length = line("Length", length_text(ticks))
  extent: List<Text> = if retake is some(cycles) {
    [line("Retake", cycles.text()), length]
  } else {
    [length]
  }

  proof if shown.is_valid() { other_labels_change_nothing(about, reach, own, extent) }
  prove own[0].bytes.first() == label_of(own[0]).first()
  prove gives_range(reach, instrument)
  top = about + reach + own + extent
  prove if shown.is_valid() { shown.is_shown_by(top) }
  top
}

pub fn length_text(ticks: Size) -> Text {
  claim text_lemmas.is_tidy(result)
  claim if 1 <= ticks <= beats.max_ticks { gives_length(result, ticks) }

  "{beats.text(ticks)} {if ticks > beats.ticks_per_beat { "beats" } else { "beat" }}"
}

pub spec fn line_count(lines: [[u8]]) -> Int {
  lines.find_where(text => text.trim().is_empty()) else lines.size
}

// How many of a part's lines are its heading, which ends at the first blank one.
pub fn size_in(lines: [Str]) -> Size {
  claim result == line_count(lines)

  lines.find_where(text => text.trim().is_empty()) else lines.size
}

// Returns none if the legend is missing or damaged, or a label is given twice. Lines with other
// labels are skipped.
pub fn read(lines: [Str]) -> Heading? {
  claim every shown: Legend {
    if shown.is_valid() and is_heading(lines) and shown.is_shown_by(lines) {
      result is some(found) and found.legend == shown
    }
  }

  claim if is_heading(lines) and result is some(found) {
    found.is_retake == (value_in(lines, "Retake") is not none)
      and match (found.length, value_in(lines, "Length")) {
        (some(stated), some(given)) => stated == given
        (none, none) => true
        _ => false
      }
  }

  claim every shown: Instrument? {
    if is_heading(lines)
        and result is some(found)
        and gives_range(lines, shown)
        and found.legend.is_for(shown) {
      found.instrument == shown
    }
  }

  fields = try fields_of(lines)
  found = try legend.read(fields)
  Heading {
    legend: found,
    instrument: if fields.get("Range") is some(value) {
      range.read(value, found.key.transposition)
    } else {
      none
    },
    is_retake: fields.has("Retake"),
    length: fields.get("Length"),
  }
}

// Only this can notice a lost last line. Parts that were printed without a length still read.
pub fn Heading.allows_length(self, ticks: Size) -> Bool {
  claim if @length is some(given) { result == gives_length(given, ticks) }

  stated = @length else return true
  beats.parse(stated.cut(' ').0) is some(length) and length == ticks
}

proof fn other_labels_change_nothing(about: [[u8]], reach: [[u8]], own: [[u8]], extent: [[u8]]) {
  require can_go_above(about), is_heading(reach), is_heading(own), is_heading(extent)
  require every text in reach { label_of(text) == "Range" }
  require every text in own { legend.is_own_label(label_of(text)) }
  require every text in extent { label_of(text) is "Retake" | "Length" }

  top = about + reach + own + extent
  claim is_heading(top) and value_in(top, "Length") == value_in(extent, "Length")
  claim value_in(top, "Retake") == value_in(extent, "Retake")
  claim value_in(top, "Range") == value_in(reach, "Range")
  claim every label: Text {
    if legend.is_own_label(label) { value_in(top, label) == value_in(own, label) }
  }
}
