// The text of a part, with a line for each cycle, and how that text is read back.
//
//     1  [1] S R G , | P D | [2: moved down 1 octave] S , ||
import ./beats
import ./layout
import ./legend { Legend }
import ./played { PlayedPhrase }
import ./reader { Misread }
import ./score

pub data Sheet { legend: Legend, phrases: List<PlayedPhrase> }

// `about` goes above the legend, and each of its lines is "Label: value". Each notice starts with
// the flag that it explains. Neither is read back.
pub fn Sheet.text(self, about: [Text], notices: [Text]) -> Text {
  // This holds because the text is read back on every call. A wrong part is worse than none.
  claim try_read(result) == some(self)
  claim result.ends_with(notices.join("\n") + "\n")

  ticks = @phrases.sum(phrase => phrase.notes.sum(note => note.length))
  top = about + @legend.lines() + [length_line(ticks)]
  var blocks: List<Text> = [top.join("\n"), layout.lines(@phrases, @legend).join("\n")]
  if not notices.is_empty() { blocks.push(notices.join("\n")) }
  text = blocks.join("\n\n") + "\n"
  if try_read(text) != some(self) { panic("a part didn't read back") }
  text
}

const length_label = "Length:"

// Without this, a part that had lost its last line would look like a shorter melody's.
fn length_line(ticks: Size) -> Text {
  "{length_label} {beats.text(ticks)} {if ticks > beats.ticks_per_beat { "beats" } else { "beat" }}"
}

pub type BadSheet = legend | cycle_number(line: Int) | phrase_mark(line: Int) | length

pub fn read(text: Str) -> Sheet fails BadSheet | Misread {
  lines = text.lines()
  legend_end = lines.find_where(line => line.is_blank()) else lines.size
  found = legend.read(lines[..legend_end]) else fail BadSheet.legend
  (phrases, ticks) = score.read(lines[legend_end..], legend_end, found)

  // Only this can notice a lost last line. Parts that were printed without a length still read.
  stated = lines[..legend_end].first_where(line => line.starts_with(length_label))
  if stated is some(line) and line.trim() != length_line(ticks) { fail BadSheet.length }
  Sheet { legend: found, phrases }
}

pub fn try_read(text: Str) -> Sheet? {
  read(text) catch _ { return none }
}
