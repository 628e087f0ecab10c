// The lines at the top of a part that say how to read it. They make a part complete in itself, so
// that one printed yesterday still reads back after the home note, the scale or the style changes.
import ./beats
import ./cycle { Cycle }
import ./glossary { Gloss }
import ./heading
import ./instrument { Transposition }
import ./joining { is_word }
import ./key { Key }
import ./pitch
import ./scale
import ./style { DurationMark, Kind, OctaveMarks, Sign, Signs, Style }

pub data Legend { style: Style, key: Key, cycle: Cycle }

pub fn Legend.lines(self) -> List<Text> {
  var lines: List<Text> = [
    heading.line("Home", home_text(@key)),
    heading.line("Transposition", "{@key.transposition}"),
    heading.line("Scale", @key.scale.text()),
    heading.line("Cycle", @cycle.text()),
    heading.line("Notation", @style.kind.name),
    heading.line("Names", @style.names.join(" ")),
    heading.line("Signs", glossary.write(sign_glosses(@style))),
  ]

  if not @style.durations.is_empty() {
    lines.push(heading.line("Beats", glossary.write(duration_glosses(@style))))
  }

  lines
}

fn home_text(key: Key) -> Text {
  if key.transposition == 0 { return pitch.name(key.home) }
  "{pitch.name(key.home)} (your written {pitch.name(key.home - key.transposition)})"
}

fn sign_glosses(style: Style) -> List<Gloss> {
  claim every gloss in result { is_word(gloss.meaning) }

  var glosses: List<Gloss> = [
    Gloss { sign: style.sharp, meaning: "sharp" },
    Gloss { sign: style.flat, meaning: "flat" },
    Gloss { sign: style.rest, meaning: "rest" },
    Gloss { sign: style.hold, meaning: "hold" },
  ]

  marks = style.octaves else return glosses
  glosses + [Gloss { sign: marks.up, meaning: "up" }, Gloss { sign: marks.down, meaning: "down" }]
}

fn duration_glosses(style: Style) -> List<Gloss> {
  claim every gloss in result { is_word(gloss.meaning) }

  style.durations.map(mark => Gloss { sign: mark.sign, meaning: beats.text(mark.length) })
}

// Lines with other labels, such as the melody's title, are skipped.
pub fn read(lines: [Str]) -> Legend? {
  fields = try heading.read(lines)
  style = try read_style(fields)
  key = Key {
    kind: style.kind,
    scale: try scale.parse(try fields.get("Scale")),
    home: try pitch.parse((try fields.get("Home")).cut(' ').0),
    transposition: try Transposition.of(try (try fields.get("Transposition")).to_int()),
  }

  Legend { style, key, cycle: try cycle.parse(try fields.get("Cycle")) }
}

fn read_style(fields: Map<Text, Text>) -> Style? {
  var names = List<Sign>()
  for name in (try fields.get("Names")).words() { names.push(try Sign.of(name)) }
  [first, second, third, fourth, fifth, sixth, seventh] = names else return none

  var durations = List<DurationMark>()
  for length, sign in try glossary.read(fields.get("Beats") else "") {
    durations.push(DurationMark { sign, length: try beats.parse(length) })
  }

  signs = try glossary.read(try fields.get("Signs"))
  octaves: OctaveMarks? = match (signs.get("up"), signs.get("down")) {
    (some(up), some(down)) => OctaveMarks { up, down }
    (none, none) => none
    _ => return none
  }

  Style.of(Signs {
    kind: try Kind.from_name(try fields.get("Notation")),
    names: [first, second, third, fourth, fifth, sixth, seventh],
    sharp: try signs.get("sharp"),
    flat: try signs.get("flat"),
    rest: try signs.get("rest"),
    hold: try signs.get("hold"),
    octaves,
    durations,
  })
}
