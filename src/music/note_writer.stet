// Writes notes as words and bar lines.
part proofs/note_writer

import ./beats { Length }
import ./cycle { Bar, Cycle }
import ./heard { Heard, is_token, without_flags }
import ./key { is_in_reach }
import ./legend { Legend }
import ./played { PlayedNote }
import ./style { Style }
import ./word { Sound, Word }

pub type NoteWriter { pub readonly legend: Legend, pub readonly at: Size = 0 }

pub fn NoteWriter.new(legend: Legend) -> NoteWriter { NoteWriter { legend } }

// A rest is written without flags.
pub spec fn can_be_written(note: PlayedNote) -> Bool {
  sounding = note.sounding else return not note.is_outside_scale and not note.is_unplayable
  is_in_reach(sounding)
}

pub fn NoteWriter.write_phrase(edit self, notes: [PlayedNote]) -> List<Text> {
  // After any earlier phrases, they mean these notes and nothing else.
  claim every start: Heard {
    if start.at == old @at
        and notes.all(note => can_be_written(note))
        and start.with_whole_phrase(notes) is some(end) {
      start.with_phrase() is some(begun)
        and begun.after(result, @legend) == some(end)
        and begun.is_barred(result, @legend)
    }
  }

  claim every token in result { is_token(token) }
  claim @at == old @at + notes.sum(note => note.length) and identical(@legend, old @legend)

  var tokens = List<Text>()
  for at, note in notes {
    invariant @at == old @at + notes[..at].sum(earlier => earlier.length)
      and identical(@legend, old @legend)
    invariant every start: Heard {
      if start.at == old @at
          and notes.all(each => can_be_written(each))
          and start.with_whole_phrase(notes) is not none {
        start.with_phrase() is some(begun)
          and begun.after(tokens, @legend) == start.with_whole_phrase(notes[..at])
          and begun.is_barred(tokens, @legend)
      }
    }

    more = @write(note)
    prove every start: Heard {
      if start.at == old @at
          and notes.all(each => can_be_written(each))
          and start.with_whole_phrase(notes) is not none {
        start.with_phrase() is some(begun)
          and begun.after(tokens + more, @legend) == start.with_whole_phrase(notes[..at + 1])
          and begun.is_barred(tokens + more, @legend)
      }
    } by {
      one_more_note(start, notes, at)
      if start.with_phrase() is some(begun) {
        heard.one_after_another(begun, tokens, more, @legend)
        bars_carry_on(begun, tokens, more, @legend)
      }
    }

    tokens.append(more)
  }

  tokens
}

// Returns the note's words, and any bar lines that fall during it or at its end.
fn NoteWriter.write(edit self, note: PlayedNote) -> List<Text> {
  // Whatever came before them, they mean this note and nothing else.
  claim every start: Heard {
    if start.at == old @at and can_be_written(note) and start.with_note(note) is some(end) {
      start.after(result, @legend) == some(end) and start.is_barred(result, @legend)
    }
  }

  claim every token in result { is_token(token) }
  claim @at == old @at + note.length and identical(@legend, old @legend)

  var tokens = List<Text>()
  lengths = pieces(note.length, @at, @legend.style, @legend.cycle)
  for index, length in lengths {
    invariant @at == old @at + lengths[..index].sum() and identical(@legend, old @legend)
    invariant every start: Heard {
      if start.at == old @at and can_be_written(note) and start.with_note(note) is not none {
        start.after(tokens, @legend) == with_start_of(start, note, @at - old @at)
          and start.is_barred(tokens, @legend)
      }
    }

    text = if index == 0 { @first_word(note, length) } else { @word(:hold, length) }
    proof piece_reads_back(tokens, text, note, old @at, @at - old @at, length, @legend)
    proof piece_is_barred(tokens, text, @at, length, @legend)
    tokens.push(text)
    @at += length
    if @legend.cycle.bar_at(@at) is some(bar) {
      proof bar_changes_nothing(tokens, bar, @at, @legend)
      tokens.push(bar.sign)
    }
  }

  tokens
}

fn NoteWriter.first_word(self, note: PlayedNote, length: Length) -> Text {
  claim if can_be_written(note) { means_note(result, PlayedNote { ..note, length }, @legend) }
  claim is_token(result) and not result.bytes.has('|')

  sounding = note.sounding else return @word(:rest, length)
  var text = @word(:pitch(sounding), length)
  if note.is_outside_scale { text.add("?") }
  if note.is_unplayable { text.add("!") }
  text
}

fn NoteWriter.word(self, sound: Sound, length: Length) -> Text {
  word.write(Word { sound, length }, @legend.style, @legend.key)
}

// Splits a note at each bar line, and then into lengths that the style has marks for.
fn pieces(length: Length, start: Size, style: Style, cycle: Cycle) -> List<Length> {
  claim result.sum() == length
  claim every at in 0..result.size { cycle.stays_in_cycle(start + result[..at].sum(), result[at]) }

  var found = List<Length>(), done = 0
  while done < length {
    piece = style.first_piece(min(length - done, cycle.left_in_section(start + done)))
    found.push(piece)
    done += piece
  }

  found
}
