// The lines at the top of a part that say how to read it. They make a part complete in itself, so
// that one printed yesterday still reads back after the home note, the scale or the style changes.
import ./beats
import ./cycle { Cycle }
import ./glossary { Gloss, lists }
import ./heading { is_heading, label_of, value_in }
import ./instrument { Instrument, Transposition }
import ./key { Key, Spelling }
import ./pitch
import ./scale
import ./style { DurationMark, Kind, OctaveMarks, Sign, Signs, Style }
import ./text_lemmas { is_tidy, is_word }

pub data Legend { style: Style, key: Key, cycle: Cycle }

// Every legend that's made from an arranger's definitions is like this.
pub spec fn Legend.is_valid(self) -> Bool { @key.kind == @style.kind and @key.scale.is_valid() }

pub spec fn Legend.is_for(self, instrument: Instrument?) -> Bool {
  if instrument is some(played) { played.transposition == @key.transposition }
}

pub spec fn is_own_label(label: [u8]) -> Bool {
  label is "Home" | "Transposition" | "Scale" | "Cycle" | "Notation" | "Names" | "Signs" | "Beats"
}

pub spec fn Legend.is_shown_by(self, lines: [[u8]]) -> Bool {
  value_in(lines, "Home") is some(home)
    and pitch.is_name_of(home.cut(' ').0, @key.home)
    and value_in(lines, "Transposition") is some(transposition)
    and parsed_int(transposition) == some(Int(@key.transposition))
    and value_in(lines, "Scale") is some(labels)
    and labels.word_list() == @key.scale.labels()
    and value_in(lines, "Cycle") is some(numbers)
    and numbers.parts('+') == @cycle.numbers()
    and value_in(lines, "Notation") is some(kind)
    and value_in(lines, "Names") is some(names)
    and value_in(lines, "Signs") is some(signs)
    and describe(kind, names, signs, value_in(lines, "Beats") else [], @style)
}

spec fn describe(kind: [u8], names: [u8], signs: [u8], durations: [u8], style: Style) -> Bool {
  kind == style.kind.name
    and names.word_list() == style.names.map(name => name.bytes)
    and (any glosses: List<Gloss> { lists(signs, glosses) and explain_signs(glosses, style) })
    and (any glosses: List<Gloss> {
      lists(durations, glosses) and explain_marks(glosses, style.durations)
    })
}

spec fn explain_signs(glosses: [Gloss], style: Style) -> Bool {
  glosses.size == (if style.octaves is none { 4 } else { 6 })
    and glosses[0] == (Gloss { sign: style.sharp, meaning: "sharp" })
    and glosses[1] == (Gloss { sign: style.flat, meaning: "flat" })
    and glosses[2] == (Gloss { sign: style.rest, meaning: "rest" })
    and glosses[3] == (Gloss { sign: style.hold, meaning: "hold" })
    and if style.octaves is some(marks) {
      glosses[4] == (Gloss { sign: marks.up, meaning: "up" })
        and glosses[5] == (Gloss { sign: marks.down, meaning: "down" })
    }
}

spec fn explain_marks(glosses: [Gloss], marks: [DurationMark]) -> Bool {
  glosses.size == marks.size and glossary.have_own_meanings(glosses) and every at in 0..marks.size {
    glosses[at].sign == marks[at].sign
      and beats.meaning(glosses[at].meaning) == some(marks[at].length)
  }
}

// The written home note is the one in brackets on a transposing instrument, and otherwise the only
// one.
spec fn gives_written_home(value: [u8], transposition: Int, spelling: Spelling) -> Bool {
  any name: Text {
    pitch.spells(name, spelling.name, spelling.sharps, spelling.octave + 4)
      and if transposition == 0 {
        value == name
      } else {
        value.ends_with(" (your written " + name.bytes + ")")
      }
  }
}

pub fn Legend.lines(self) -> List<Text> {
  claim if @is_valid() { is_heading(result) and @is_shown_by(result) }
  claim not result.is_empty() and every line in result { is_own_label(label_of(line)) }

  // A Western heading spells the written home note as the music does.
  claim if @is_valid() and @key.kind is :western {
    value_in(result, "Home") is some(value)
      and gives_written_home(value, @key.transposition, @key.spell(@key.home))
  }

  proof int_reads_back(@key.transposition, 0)
  var lines: List<Text> = [
    heading.line("Home", home_text(@key)),
    heading.line("Transposition", "{@key.transposition}"),
    heading.line("Scale", @key.scale.text()),
    heading.line("Cycle", @cycle.text()),
    heading.line("Notation", @style.kind.name),
    heading.line("Names", names_text(@style)),
    heading.line("Signs", glossary.write(sign_glosses(@style))),
  ]

  marks = duration_glosses(@style)
  prove if marks.is_empty() { lists([], marks) }
  if not marks.is_empty() { lines.push(heading.line("Beats", glossary.write(marks))) }
  lines
}

fn names_text(style: Style) -> Text {
  spec names = style.names.map(name => name.bytes)
  claim result.word_list() == names by { text_lemmas.words_rejoin(names) }
  claim is_tidy(result) by { text_lemmas.joined_is_tidy(names, " ") }

  style.names.join(" ")
}

fn home_text(key: Key) -> Text {
  claim is_tidy(result) and pitch.is_name_of(result.cut(' ').0, key.home)
  claim if key.kind is :western {
    gives_written_home(result, key.transposition, key.spell(key.home))
  }

  if key.transposition == 0 { return key.written_home() }
  "{pitch.name(key.home)} (your written {key.written_home()})"
}

fn sign_glosses(style: Style) -> List<Gloss> {
  claim every gloss in result { is_word(gloss.meaning) }
  claim explain_signs(result, style)

  var glosses: List<Gloss> = [
    Gloss { sign: style.sharp, meaning: "sharp" },
    Gloss { sign: style.flat, meaning: "flat" },
    Gloss { sign: style.rest, meaning: "rest" },
    Gloss { sign: style.hold, meaning: "hold" },
  ]

  marks = style.octaves else return glosses
  glosses + [Gloss { sign: marks.up, meaning: "up" }, Gloss { sign: marks.down, meaning: "down" }]
}

fn duration_glosses(style: Style) -> List<Gloss> {
  claim every gloss in result { is_word(gloss.meaning) }
  claim explain_marks(result, style.durations)

  style.durations.map(mark => Gloss { sign: mark.sign, meaning: beats.text(mark.length) })
}

pub fn read(fields: Map<Text, Text>) -> Legend? {
  claim every lines: List<List<u8>> {
    every legend: Legend {
      if legend.is_valid() and heading.are_fields_of(fields, lines) and legend.is_shown_by(lines) {
        result == some(legend)
      }
    }
  }

  style = try read_style(
    try fields.get("Notation"),
    try fields.get("Names"),
    try fields.get("Signs"),
    fields.get("Beats") else "",
  )
  key = Key {
    kind: style.kind,
    scale: try scale.parse(try fields.get("Scale")),
    home: try pitch.parse((try fields.get("Home")).cut(' ').0),
    transposition: try Transposition.of(try (try fields.get("Transposition")).to_int()),
  }

  Legend { style, key, cycle: try cycle.parse(try fields.get("Cycle")) }
}

fn read_style(kind: Str, names: Str, glossed: Str, durations: Str) -> Style? {
  claim every style: Style {
    if describe(kind, names, glossed, durations, style) { result == some(style) }
  }

  signs = try glossary.read(glossed)
  octaves: OctaveMarks? = match (signs.get("up"), signs.get("down")) {
    (some(up), some(down)) => OctaveMarks { up, down }
    (none, none) => none
    _ => return none
  }

  Style.of(Signs {
    kind: try Kind.from_name(kind),
    names: try read_names(names),
    sharp: try signs.get("sharp"),
    flat: try signs.get("flat"),
    rest: try signs.get("rest"),
    hold: try signs.get("hold"),
    octaves,
    durations: try read_marks(durations),
  })
}

fn read_names(text: Str) -> [Sign; 7]? {
  claim every style: Style {
    if text.word_list() == style.names.map(name => name.bytes) { result == some(style.names) }
  }

  var names = List<Sign>()
  words = text.words().list()
  for at, name in words {
    invariant names.size == at and every done in 0..at { names[done] == words[done] }

    names.push(try Sign.of(name))
  }

  [first, second, third, fourth, fifth, sixth, seventh] = names else return none
  [first, second, third, fourth, fifth, sixth, seventh]
}

fn read_marks(text: Str) -> List<DurationMark>? {
  claim every style: Style {
    every glosses: List<Gloss> {
      if lists(text, glosses) and explain_marks(glosses, style.durations) {
        result == some(style.durations)
      }
    }
  }

  var marks = List<DurationMark>()
  entries = (try glossary.read(text)).entry_list()
  for at, entry in entries {
    invariant marks.size == at and every done in 0..at {
      marks[done].sign == entries[done].value
        and beats.meaning(entries[done].key) == some(marks[done].length)
    }

    marks.push(DurationMark { sign: entry.value, length: try beats.parse(entry.key) })
  }

  marks
}
