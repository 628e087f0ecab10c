// The text of a part, with a line for each cycle, and how that text is read back.
//
//     1  [1] S R G , | P D | [2: moved down 1 octave] S , ||
import ./beats
import ./cycle { Bar }
import ./legend { Legend }
import ./played { PlayedPhrase }
import ./reader { Misread, Reader }
import ./writer { Writer }

pub data Sheet { legend: Legend, phrases: List<PlayedPhrase> }

// `about` goes above the legend, and each of its lines is "Label: value". Each notice starts with
// the flag that it explains. Neither is read back.
pub fn Sheet.text(self, about: [Text], notices: [Text]) -> Text {
  // This holds because the text is read back on every call. A wrong part is worse than none.
  claim try_read(result) == some(self)
  claim result.ends_with(notices.join("\n") + "\n")

  ticks = @phrases.sum(phrase => phrase.notes.sum(note => note.length))
  top = about + @legend.lines() + [length_line(ticks)]
  var blocks: List<Text> = [top.join("\n"), @cycle_lines().join("\n")]
  if not notices.is_empty() { blocks.push(notices.join("\n")) }
  text = blocks.join("\n\n") + "\n"
  if try_read(text) != some(self) { panic("a part didn't read back") }
  text
}

const length_label = "Length:"

// Without this, a part that had lost its last line would look like a shorter melody's.
fn length_line(ticks: Size) -> Text {
  "{length_label} {beats.text(ticks)} {if ticks > beats.ticks_per_beat { "beats" } else { "beat" }}"
}

fn Sheet.cycle_lines(self) -> List<Text> {
  var words = Writer(@legend), tokens = List<Text>()
  for at, phrase in @phrases {
    tokens.push("[{phrase_mark(at + 1, phrase.octaves)}]")
    tokens.append(words.write_phrase(phrase.notes))
  }

  var cycles = List<Text>(), start = 0
  for at, token in tokens {
    if token != Bar.cycle_end.sign and at != tokens.size - 1 { continue }
    cycles.push(tokens[start..at + 1].join(" "))
    start = at + 1
  }

  width = "{cycles.size}".size
  List.filled_by(cycles.size, at => "{"{at + 1}".pad_start(width)}  {cycles[at]}")
}

// The notes are written where they're played, so the mark tells the player, and doesn't ask them
// to move anything.
fn phrase_mark(number: Int, octaves: Int) -> Text {
  if octaves == 0 { return "{number}" }
  direction = if octaves > 0 { "up" } else { "down" }
  "{number}: moved {direction} {octaves.abs().with_noun("octave", "octaves")}"
}

pub type BadSheet = legend | cycle_number(line: Int) | phrase_mark(line: Int) | length

pub fn read(text: Str) -> Sheet fails BadSheet | Misread {
  lines = text.lines()
  legend_end = lines.find_where(line => line.is_blank()) else lines.size
  found = legend.read(lines[..legend_end]) else fail BadSheet.legend

  var words = Reader(found), moves = List<Int>()
  for at in legend_end..lines.size {
    line = lines[at].trim()
    if line.is_empty() or line.starts_with("!") or line.starts_with("?") { continue }

    // This notices that a line above was lost or repeated, or has lost a word.
    (number, music) = line.cut(' ')
    starts_cycle = words.at % found.cycle.ticks() == 0
    if not starts_cycle or number.to_int() != some(found.cycle.number_at(words.at)) {
      fail BadSheet.cycle_number(line: at + 1)
    }

    for index, piece in (music else "").split('[').list() {
      if index == 0 {
        words.read(piece)
        continue
      }

      (mark, after) = piece.cut(']')
      (some(octaves), some(notes)) =
        (read_mark(mark, moves.size + 1), after) else fail BadSheet.phrase_mark(line: at + 1)

      moves.push(octaves)
      words.begin_phrase()
      words.read(notes)
    }
  }

  notes = words.finish()

  // This notices the same of the last line. Parts that were printed without a length still read.
  stated = lines[..legend_end].first_where(line => line.starts_with(length_label))
  if stated is some(line) and line.trim() != length_line(words.at) { fail BadSheet.length }

  phrases = List.filled_by(notes.size, at => PlayedPhrase { octaves: moves[at], notes: notes[at] })
  Sheet { legend: found, phrases }
}

pub fn try_read(text: Str) -> Sheet? {
  read(text) catch _ { return none }
}

// Returns how many octaves the phrase was moved, if this is phrase `number`'s mark.
fn read_mark(mark: Str, number: Int) -> Int? {
  octaves = match mark.words().list() {
    [_, "moved", "up", count, _] => Int(try i8.of(try count.to_int()))
    [_, "moved", "down", count, _] => -Int(try i8.of(try count.to_int()))
    _ => 0
  }

  if mark == phrase_mark(number, octaves) { octaves } else { none }
}
