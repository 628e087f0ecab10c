// Reads the numbered lines of a part, which layout.stet writes, and says what they mean. It follows
// the cycle numbers and the phrase marks, and leaves the words between them to note_reader.stet.
import ./heard { Heard }
import ./legend { Legend }
import ./note_reader { Misread, NoteReader }
import ./phrase_mark { Mark }
import ./played { PlayedPhrase }
import ./sheet { BadSheet }
import ./start { Start }

// The music so far, and each phrase's mark. A step returns none for what it can't read.
pub spec data HeardLines { start: Start, heard: Heard = Heard {}, marks: List<Mark> = [] }

pub spec fn HeardLines.after(self, tokens: [[u8]], legend: Legend) -> HeardLines? {
  HeardLines { ..self, heard: try @heard.after(tokens, legend) }
}

pub spec fn HeardLines.after_mark(self, mark: [u8]) -> HeardLines? {
  meant = try phrase_mark.meaning(mark, @start.phrase + @marks.size)
  HeardLines { ..self, heard: try @heard.with_phrase(), marks: @marks + [meant] }
}

// A line's music is split into pieces at each "[", so all but the first start with a mark.
pub spec fn HeardLines.after_pieces(self, pieces: [[u8]], legend: Legend) -> HeardLines? {
  decreases pieces.size
  claim if result is some(later) { later.start == @start }

  last = pieces.last() else return self
  if pieces.size == 1 { return @after(last.word_list(), legend) }
  (mark, notes) = last.cut(']')
  earlier = try @after_pieces(pieces[..pieces.size - 1], legend)
  (try earlier.after_mark(mark)).after((try notes).word_list(), legend)
}

pub spec fn HeardLines.starts_cycle(self, number: Int, legend: Legend) -> Bool {
  @heard.at % legend.cycle.ticks() == 0
    and @heard.at / legend.cycle.ticks() + @start.cycle == number
}

pub spec fn HeardLines.after_line(self, line: [u8], legend: Legend) -> HeardLines? {
  opaque
  if line.trim().first() is none | some('!' | '?' | '*') { return self }
  (number, music) = line.trim().cut(' ')
  if not @starts_cycle(try parsed_int(number), legend) { return none }
  @after_pieces((music else []).parts('['), legend)
}

pub spec fn meaning(lines: [[u8]], start: Start, legend: Legend) -> HeardLines? {
  decreases lines.size

  last = lines.last() else return HeardLines { start }
  (try meaning(lines[..lines.size - 1], start, legend)).after_line(last, legend)
}

pub spec fn HeardLines.is_of(self, phrases: [PlayedPhrase]) -> Bool {
  @heard.phrases == phrases.map(phrase => phrase.notes)
    and @marks == phrases.map(phrase => phrase.mark)
    and @heard.at == played.ticks_in(phrases)
    and @heard.note_count == phrases.sum(phrase => phrase.notes.size)
}

// Whether the line is blank, or is a notice.
pub fn is_skipped(line: Str) -> Bool { line.trim().get(0) is none | some('!' | '?' | '*') }

// Returns the phrases and their length in ticks. `above` is how many lines come before these.
pub fn read(lines: [Str], above: Size, start: Start, legend: Legend) -> (List<PlayedPhrase>, Size)
    fails BadSheet | Misread {
  claim every phrases: List<PlayedPhrase> {
    if meaning(lines, start, legend) is some(meant)
        and meant.is_of(phrases)
        and meant.heard.is_whole() {
      succeeds and result.0 == phrases and result.1 == played.ticks_in(phrases)
    }
  }

  var music = LineReader { start, words: NoteReader(legend) }
  for at, line in lines {
    invariant if meaning(lines, start, legend) is not none {
      meaning(lines[..at], start, legend) == some(music.heard_lines())
    }

    proof a_bad_line_is_final(lines, at + 1, start, legend)
    music.read_line(line, above + at + 1)
  }

  notes = music.words.finish()
  phrases =
    List.filled_by(notes.size, at => PlayedPhrase { mark: music.marks[at], notes: notes[at] })
  (phrases, music.words.at)
}

type LineReader { start: Start, words: NoteReader, marks: List<Mark> = [] }

spec fn LineReader.heard_lines(self) -> HeardLines {
  HeardLines { start: @start, heard: @words.heard(), marks: @marks }
}

fn LineReader.read_line(edit self, text: Str, line_number: Int) {
  claim if (old self).heard_lines().after_line(text, @words.legend) is some(meant) {
    succeeds and @heard_lines() == meant
  }

  claim identical(@words.legend, old @words.legend)

  if is_skipped(text) { return }

  // This notices that a line above was lost or repeated, or has lost a word.
  (number, music) = text.trim().cut(' ')
  (cycle, at) = (@words.legend.cycle, @words.at)
  if at % cycle.ticks() != 0 or number.to_int() != some(@start.cycle + at / cycle.ticks()) {
    fail BadSheet.cycle_number(line: line_number)
  }

  @read_music(music else "", line_number)
}

fn LineReader.read_music(edit self, music: Str, line_number: Int) {
  claim if (old self).heard_lines().after_pieces(music.parts('['), @words.legend) is some(meant) {
    succeeds and @heard_lines() == meant
  }

  claim identical(@words.legend, old @words.legend)

  spec pieces = music.parts('[')
  for at, piece in music.split('[').list() {
    invariant if (old self).heard_lines().after_pieces(pieces, @words.legend) is not none {
      (old self).heard_lines().after_pieces(pieces[..at], @words.legend) == some(@heard_lines())
    }

    proof a_bad_piece_is_final((old self).heard_lines(), pieces, at + 1, @words.legend)
    if at == 0 {
      @words.read(piece)
      continue
    }

    (mark, after) = piece.cut(']')
    (some(found), some(notes)) = (phrase_mark.read(mark, @start.phrase + @marks.size), after)
      else fail BadSheet.phrase_mark(line: line_number)

    @marks.push(found)
    @words.begin_phrase()
    @words.read(notes)
  }
}

proof fn a_bad_line_is_final(lines: [[u8]], count: Int, start: Start, legend: Legend) {
  require 0 <= count <= lines.size
  decreases lines.size
  claim if meaning(lines[..count], start, legend) is none { meaning(lines, start, legend) is none }

  if count < lines.size {
    a_bad_line_is_final(lines[..lines.size - 1], count, start, legend)
  }
}

proof fn a_bad_piece_is_final(start: HeardLines, pieces: [[u8]], count: Int, legend: Legend) {
  require 0 <= count <= pieces.size
  decreases pieces.size
  claim if start.after_pieces(pieces[..count], legend) is none {
    start.after_pieces(pieces, legend) is none
  }

  if count < pieces.size {
    a_bad_piece_is_final(start, pieces[..pieces.size - 1], count, legend)
  }
}
