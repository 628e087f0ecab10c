// Writes notes as words and bar lines.
import ./beats { Length }
import ./cycle { Cycle }
import ./legend { Legend }
import ./played { PlayedNote }
import ./style { Style }
import ./word { Sound, Word }

pub type Writer { legend: Legend, pub readonly at: Size = 0 }

pub fn Writer.new(legend: Legend) -> Writer { Writer { legend } }

// Returns the note's words, and any bar lines that fall during it or at its end.
pub fn Writer.write(edit self, note: PlayedNote) -> List<Text> {
  var tokens = List<Text>()
  for index, length in pieces(note.length, @at, @legend.style, @legend.cycle) {
    tokens.push(if index == 0 { @first_word(note, length) } else { @word(:hold, length) })
    @at += length
    if @legend.cycle.bar_at(@at) is some(bar) { tokens.push(bar.sign) }
  }

  tokens
}

fn Writer.first_word(self, note: PlayedNote, length: Length) -> Text {
  sounding = note.sounding else return @word(:rest, length)
  var text = @word(:pitch(sounding), length)
  if note.is_outside_scale { text.add("?") }
  if note.is_unplayable { text.add("!") }
  text
}

fn Writer.word(self, sound: Sound, length: Length) -> Text {
  word.write(Word { sound, length }, @legend.style, @legend.key)
}

// Splits a note at each bar line, and then into lengths that the style has marks for.
fn pieces(length: Length, start: Size, style: Style, cycle: Cycle) -> List<Length> {
  claim result.sum() == length

  var found = List<Length>(), done = 0
  while done < length {
    piece = style.first_piece(min(length - done, cycle.left_in_section(start + done)))
    found.push(piece)
    done += piece
  }

  found
}
