// The lines at the top of a part that say how to read it. They make a part complete in itself, so
// that one printed yesterday still reads back after the home note, the scale or the style changes.
import ./beats
import ./cycle { Cycle }
import ./instrument { Transposition }
import ./key { Key }
import ./pitch
import ./scale
import ./style { DurationMark, Kind, OctaveMarks, Sign, Signs, Style }

pub data Legend { style: Style, key: Key, cycle: Cycle }

pub fn Legend.lines(self) -> List<Text> {
  var lines: List<Text> = [
    "Home: {home_text(@key)}",
    "Transposition: {@key.transposition}",
    "Scale: {@key.scale.text()}",
    "Cycle: {@cycle.text()}",
    "Notation: {@style.kind.name}",
    "Names: {@style.names.join(" ")}",
    "Signs: {signs_text(@style)}",
  ]

  durations = @style.durations.map(mark => "{mark.sign} = {beats.text(mark.length)}")
  if not durations.is_empty() { lines.push("Beats: {durations.join(gap)}") }
  lines
}

const gap = "   "

fn home_text(key: Key) -> Text {
  if key.transposition == 0 { return pitch.name(key.home) }
  "{pitch.name(key.home)} (your written {pitch.name(key.home - key.transposition)})"
}

fn signs_text(style: Style) -> Text {
  var signs: List<Text> = [
    "{style.sharp} = sharp",
    "{style.flat} = flat",
    "{style.rest} = rest",
    "{style.hold} = hold",
  ]
  if style.octaves is some(marks) { signs += ["{marks.up} = up", "{marks.down} = down"] }
  signs.join(gap)
}

// Lines with other labels, such as the melody's title, are skipped.
pub fn read(lines: [Str]) -> Legend? {
  var fields = Map<Text, Text>()
  for line in lines {
    (label, value) = line.cut(':')
    if fields.has(label) { return none }
    fields[label] = (try value).trim()
  }

  style = try read_style(fields)
  key = Key {
    kind: style.kind,
    scale: try scale.parse(try fields.get("Scale")),
    home: try pitch.parse((try fields.get("Home")).cut(' ').0),
    transposition: try Transposition.of(try (try fields.get("Transposition")).to_int()),
  }

  Legend { style, key, cycle: try cycle.parse(try fields.get("Cycle")) }
}

fn read_style(fields: Map<Text, Text>) -> Style? {
  var names = List<Sign>()
  for name in (try fields.get("Names")).words() { names.push(try Sign.of(name)) }
  [first, second, third, fourth, fifth, sixth, seventh] = names else return none

  var durations = List<DurationMark>()
  for length, sign in try read_meanings(fields.get("Beats") else "") {
    durations.push(DurationMark { sign, length: try beats.parse(length) })
  }

  signs = try read_meanings(try fields.get("Signs"))
  octaves: OctaveMarks? = match (signs.get("up"), signs.get("down")) {
    (some(up), some(down)) => OctaveMarks { up, down }
    (none, none) => none
    _ => return none
  }

  Style.of(Signs {
    kind: try Kind.from_name(try fields.get("Notation")),
    names: [first, second, third, fourth, fifth, sixth, seventh],
    sharp: try signs.get("sharp"),
    flat: try signs.get("flat"),
    rest: try signs.get("rest"),
    hold: try signs.get("hold"),
    octaves,
    durations,
  })
}

// Reads "# = sharp   b = flat" into each meaning's sign.
fn read_meanings(text: Str) -> Map<Text, Sign>? {
  var signs = Map<Text, Sign>()
  for words in text.words().list().chunks(3) {
    [sign, "=", meaning] = words else return none
    if signs.has(meaning) { return none }
    signs[meaning] = try Sign.of(sign)
  }

  signs
}
