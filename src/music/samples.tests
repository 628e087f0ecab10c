// Styles and melodies that several modules' tests share.
import ./beats
import ./cycle { Cycle }
import ./instrument { Instrument }
import ./phrase { Note, Phrase }
import ./pitch { Offset }
import ./scale { Scale, Swara }
import ./share { Octaves, Passage, Passages }
import ./style { DurationMark, OctaveMarks, Sign, Signs, Style }

pub fn mark(sign: Sign, length: beats.LengthText) -> DurationMark {
  DurationMark { sign, length: beats.length_of(length) }
}

pub fn sargam() -> Style {
  Signs {
    kind: :syllables,
    names: ["S", "R", "G", "M", "P", "D", "N"],
    sharp: "#",
    flat: "b",
    rest: "z",
    hold: ",",
    octaves: OctaveMarks { up: "'", down: "." },
    durations: [mark("/", "1/2"), mark("//", "1/4")],
  }
}

// Its octave marks are a combining dot above and below, and it halves a note by underlining it.
pub fn tamil() -> Style {
  Signs {
    ..sargam(),
    names: ["ச", "ரி", "க", "ம", "ப", "த", "நி"],
    octaves: OctaveMarks { up: "\u{307}", down: "\u{323}" },
    durations: [mark("\u{332}", "1/2")],
  }
}

pub fn letters() -> Style {
  Signs {
    kind: :western,
    names: ["C", "D", "E", "F", "G", "A", "B"],
    sharp: "#",
    flat: "b",
    rest: "r",
    hold: "~",
    octaves: none,
    durations: [mark(":w", "4"), mark(":h", "2"), mark(":q.", "3/2"), mark(":e", "1/2")],
  }
}

pub fn solfege() -> Style {
  Signs {
    ..letters(),
    names: ["do", "re", "mi", "fa", "sol", "la", "si"],
    rest: "_",
    octaves: OctaveMarks { up: "'", down: "," },
  }
}

pub fn styles() -> List<Style> { [sargam(), tamil(), letters(), solfege()] }

// Signs made of these start with each other, and look like a part's own numbers and punctuation.
const fragments: List<Text> = [
  "a",
  "b",
  "ab",
  "1",
  "0",
  "-",
  "+",
  "/",
  ":",
  "=",
  "up",
  "ச",
  "\u{307}",
  "é",
  "𝄪",
  "Length:",
]

type Fragment = Int where 0 <= it < 16
type Slot = name(scale.Degree) | sharp | flat | rest | hold | up | down | duration(Count, Division)
pub data Restyling { slot: Slot, first: Fragment, second: Fragment? }

// Replaces one sign after another, keeping each change that an arranger would be allowed.
pub fn restyled(start: Style, changes: [Restyling]) -> Style {
  var style = start
  for change in changes {
    sign: Sign = fragments[change.first] + (change.second.map(at => fragments[at]) else "")
    var signs: Signs = style
    match change.slot {
      :name(degree) => signs.names[degree] = sign
      :sharp => signs.sharp = sign
      :flat => signs.flat = sign
      :rest => signs.rest = sign
      :hold => signs.hold = sign
      :up => if edit signs.octaves is some(marks) { marks.up = sign }
      :down => if edit signs.octaves is some(marks) { marks.down = sign }
      :duration(count, division) =>
        signs.durations.push(DurationMark { sign, length: count * beats.ticks_per_beat / division })
    }

    if Style.of(signs) is some(accepted) { style = accepted }
  }

  style
}

// Any scale that an arranger could define, in any order.
pub fn scale_of(swaras: [Swara]) -> Scale {
  var found = scale.of("S")
  for swara in swaras {
    if scale.parse("{found.text()} {swara.label}") is some(longer) { found = longer }
  }

  found
}

// Generated music is made from these, so that it stays within a melody's limits and its notes often
// end on a bar line or have a duration mark.
type Count = Int where 1 <= it <= 12
type Division = Int where 1 <= it <= 10
pub data Step { offset: Offset?, count: Count, division: Division, starts_phrase: Bool }

pub fn phrases_of(steps: [Step]) -> List<Phrase> {
  var groups: List<List<Note>> = [[Note { offset: 0, length: beats.ticks_per_beat }]]
  for step in steps.first_items(99) {
    if step.starts_phrase { groups.push([]) }
    length = step.count * beats.ticks_per_beat / step.division
    groups[groups.size - 1].push(Note { offset: step.offset, length })
  }

  groups.map(notes => Phrase(notes))
}

// A song's phrases and range are narrow, so that a passage sometimes fits as a whole, sometimes
// only phrase by phrase, and sometimes not at all.
type Near = Int where -12 <= it <= 16
type Reach = Int where 7 <= it <= 30
type Scored = left_out | starts(Octaves?) | goes_on
data Line { first: Near?, second: Near?, count: Count, division: Division, scored: Scored }
pub data Song { lines: [Line; 8], reach: Reach }

pub fn Song.instrument(self) -> Instrument { Instrument { lowest: 55, highest: 55 + @reach } }

pub fn Song.phrases(self) -> List<Phrase> {
  @lines.map(line => {
    length = line.count * beats.ticks_per_beat / line.division
    Phrase([Note { offset: line.first, length }, Note { offset: line.second, length }])
  })
}

pub fn Song.passages(self) -> Passages {
  var passages = List<Passage>()
  for at, line in @lines {
    match line.scored {
      :left_out => {}
      :starts(octaves) => passages.push(Passage { from: at + 1, to: at + 1, octaves })
      :goes_on if passages.last()?.to == at => passages[passages.size - 1].to += 1
      :goes_on => passages.push(Passage { from: at + 1, to: at + 1 })
    }
  }

  passages
}

pub fn cycles() -> List<Cycle> { [cycle.of("4+2+2"), cycle.of("1"), cycle.of("3+2+2")] }

// Finds a place by counting beats one at a time, and not as `Cycle.place` does.
pub fn counted_place(ticks: Size, beats_per_cycle: Int) -> Text {
  var number = 1, beat = 1, left = ticks
  while left >= 10_080 {
    left -= 10_080
    (number, beat) = if beat == beats_per_cycle { (number + 1, 1) } else { (number, beat + 1) }
  }

  "cycle {number}, beat {beat}" + if left == 0 { "" } else { " + {beats.text(left)}" }
}
