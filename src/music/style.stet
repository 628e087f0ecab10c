// Notation styles: the signs that a player reads.
//
// A word is a name, any sharps or flats, an octave and a duration mark, with nothing between them.
// A rest or a hold has only the duration mark. `flaw` refuses signs that would let two different
// words look the same.
import json { Json }
import unicode
import ./beats { Length, ticks_per_beat }
import ./diacritics { split }
import ./text_lemmas

pub type Sign = Text where is_sign(it), "must be 1 to 16 bytes, without spaces or | ( ) [ ] ? !"

fn is_sign(text: Str) -> Bool {
  claim if result { is_bare(text) and not text.bytes.has('(') }

  proof text_lemmas.ascii_bytes_are_chars(text)
  1 <= text.size <= 16 and text.char_list().all(c => {
    unicode.is_printable(c)
      and not unicode.is_default_ignorable(c)
      and c is not ' ' | '|' | '(' | ')' | '[' | ']' | '?' | '!'
  })
}

// Whether there's nothing in it that would end a word, or be taken for a bar, a mark or a flag.
pub spec fn is_bare(text: [u8]) -> Bool {
  every byte in text { byte > ' ' and byte is not '|' | '[' | '?' | '!' }
}

// Syllables count from the home note, and Western names count from C.
pub type Kind = syllables | western
pub Kind is Json

// Each is repeated once for every octave away from the home note's, or from middle C's.
pub data OctaveMarks is Json { up: Sign, down: Sign }

pub data DurationMark { sign: Sign, length: Length }

pub const max_duration_marks = 24

pub data Signs {
  kind: Kind,
  names: [Sign; 7],
  sharp: Sign,
  flat: Sign,
  rest: Sign,
  hold: Sign,                     // This lengthens the note or rest before it.
  octaves: OctaveMarks?,          // With none, octaves are numbered, as in C4.
  durations: List<DurationMark>,  // A word with no mark lasts one beat.
}

pub type Style = Signs where it.flaw() is none

pub table Flaw                | reason: Literal {
  names_overlap               | "no name, rest or hold may be the start of another"
  marks_overlap               | "no sharp, flat or octave mark may be the start of another, or of a duration mark"
  durations_repeat            | "duration marks must differ in sign and in length, and one beat has no mark"
  too_many_durations          | "a style has at most 24 duration marks"
  syllables_need_octave_marks | "syllables need octave marks"
  mark_looks_like_octave      | "with numbered octaves, no mark may start with a digit, nor a sharp or flat with -"
}

pub spec fn are_apart(one: [u8], other: [u8]) -> Bool {
  not one.starts_with(other) and not other.starts_with(one)
}

spec fn DurationMark.differs_from(self, other: DurationMark) -> Bool {
  @sign != other.sign and @length != other.length
}

// All that a reader needs in order to tell where each sign in a word ends.
pub spec fn Signs.is_clear(self) -> Bool {
  are_apart(@rest, @hold)
    and are_apart(@sharp, @flat)
    and (every at in 0..7 {
      are_apart(@names[at], @rest)
        and are_apart(@names[at], @hold)
        and every other in 0..at { are_apart(@names[at], @names[other]) }
    })
    and (every at in 0..@durations.size {
      @can_end_word(@durations[at].sign)
        and every other in 0..at { @durations[at].differs_from(@durations[other]) }
    })
    and match @octaves {
      some(marks) => are_apart(marks.up, marks.down)
        and are_apart(marks.up, @sharp)
        and are_apart(marks.up, @flat)
        and are_apart(marks.down, @sharp)
        and are_apart(marks.down, @flat)
      none => @sharp[0] is not '0'..='9' | '-' and @flat[0] is not '0'..='9' | '-'
    }
}

// Whether a duration wouldn't be taken for more of the pitch before it.
pub spec fn Signs.can_end_word(self, duration: [u8]) -> Bool {
  not duration.starts_with(@sharp) and not duration.starts_with(@flat) and match @octaves {
    some(marks) => not duration.starts_with(marks.up) and not duration.starts_with(marks.down)
    none => duration.is_empty() or duration[0] is not '0'..='9'
  }
}

pub fn Signs.flaw(self) -> Flaw? {
  claim if result is none { @is_clear() }

  @flaw_in(sign => Text(sign))
}

// The flaw that the signs would have with their built-in marks split off. It's no part of a Style's
// type, since saved styles and printed parts that have one are still read.
pub fn Signs.flaw_once_split(self) -> Flaw? {
  found = try @flaw_in(sign => split(sign))
  if found is not :durations_repeat { return found }

  // Here any duration mark's overlap is reported before a repeat, so each is tried alone.
  has_overlapping_mark = @durations.any(mark => {
    Signs { ..self, durations: [mark] }.flaw_in(sign => split(sign)) is some(:marks_overlap)
  })

  if has_overlapping_mark { :marks_overlap } else { found }
}

// All the checks, with each sign in the form that `form_of` gives it. Saved styles and printed
// parts have to pass them as they're typed, so a stricter one could leave those unreadable.
fn Signs.flaw_in(self, form_of: fn(Str) -> Text) -> Flaw? {
  if @durations.size > max_duration_marks { return :too_many_durations }

  var heads: List<Text> = [form_of(@rest), form_of(@hold)]
  for name in @names { heads.push(form_of(name)) }
  if has_overlap(heads) { return :names_overlap }
  prove every at in 0..7 { heads[at + 2] == form_of(@names[at]) }

  var marks: List<Text> = [form_of(@sharp), form_of(@flat)]
  if @octaves is some(octaves) { marks += [form_of(octaves.up), form_of(octaves.down)] }
  if has_overlap(marks) { return :marks_overlap }

  durations = @durations.map(mark => (form_of(mark.sign), mark.length))
  for at, (sign, length) in durations {
    invariant every done in 0..at {
      (every mark in marks { not durations[done].0.starts_with(mark) }) and every other in 0..done {
        durations[done].0 != durations[other].0 and durations[done].1 != durations[other].1
      }
    }

    if marks.any(mark => sign.starts_with(mark)) { return :marks_overlap }
    is_repeat = durations[..at].any(other => other.0 == sign or other.1 == length)
    if is_repeat or length == ticks_per_beat { return :durations_repeat }
  }

  if @octaves is not none { return none }
  if @kind is :syllables { return :syllables_need_octave_marks }
  is_confusable = marks.any(mark => starts_with_digit(mark) or mark.starts_with("-"))
    or durations.any(duration => starts_with_digit(duration.0))
  if is_confusable { :mark_looks_like_octave } else { none }
}

fn has_overlap(signs: [Text]) -> Bool {
  claim result or every one in 0..signs.size {
    every other in 0..signs.size { one == other or not signs[one].starts_with(signs[other]) }
  }

  signs.any(start => signs.count(sign => sign.starts_with(start)) > 1)
}

fn starts_with_digit(sign: Str) -> Bool { sign.get(0) is some(first) and first.is_digit() }

// What the end of a word means.
pub spec fn Signs.length_meant(self, duration: [u8]) -> Length? {
  if duration.is_empty() { return ticks_per_beat }
  if duration[0] != '(' {
    return @durations.first_where(mark => mark.sign == duration)?.length
  }

  if duration.size < 2 or duration[duration.size - 1] != ')' { return none }
  beats.meaning(duration[1..duration.size - 1])
}

// A length that the style has no mark for is written in beats, as in S(1/3), so that every style
// can write every melody.
pub fn Signs.duration_text(self, length: Length) -> Text {
  claim if @is_clear() { @length_meant(result) == some(length) }
  claim is_bare(result)

  if length == ticks_per_beat { return "" }
  mark = @durations.first_where(mark => mark.length == length) else return "({beats.text(length)})"
  mark.sign
}

pub fn Signs.read_duration(self, text: Str) -> Length? {
  claim result == @length_meant(text)

  if text.is_empty() { return ticks_per_beat }
  if text.strip_prefix("(") is some(inner) { return beats.parse(try inner.strip_suffix(")")) }
  @durations.first_where(mark => mark.sign == text)?.length
}

fn Signs.has_mark(self, length: Int) -> Bool {
  length == ticks_per_beat or @durations.any(mark => mark.length == length)
}

// How much of a length to write in its first word. Holds make up the remainder.
pub fn Signs.first_piece(self, length: Length) -> Length {
  claim result <= length

  if @has_mark(length) { return length }
  shorter = @durations.map(mark => mark.length).filter(piece => piece < length)
  if length > ticks_per_beat {
    return shorter.filter(piece => piece % ticks_per_beat == 0).max() else ticks_per_beat
  }

  shorter.filter(piece => @has_mark(length - piece)).max() else length
}
