// Lays a part's music out, with a numbered line for each cycle.
part proofs/layout

import ./beats { max_ticks }
import ./cycle { Bar }
import ./heard { is_token }
import ./legend { Legend }
import ./line_reader { HeardLines }
import ./note_reader { max_notes, max_phrases }
import ./note_writer { NoteWriter }
import ./phrase_mark
import ./played { PlayedPhrase, ticks_in }
import ./start { Start }
import ./text_lemmas { is_line }

pub spec fn can_be_written(phrases: [PlayedPhrase]) -> Bool {
  1 <= phrases.size <= max_phrases
    and ticks_in(phrases) <= max_ticks
    and phrases.sum(phrase => phrase.notes.size) <= max_notes
    and every phrase in phrases { can_be_laid_out(phrase) }
}

pub spec fn can_be_laid_out(phrase: PlayedPhrase) -> Bool {
  -127 <= phrase.mark.octaves() <= 127
    and not phrase.breaks_tacet()
    and not phrase.notes.is_empty()
    and every note in phrase.notes { note_writer.can_be_written(note) }
}

// Numbers are padded to the width of `total`, which is how many cycles the whole melody has.
pub fn lines(phrases: [PlayedPhrase], start: Start, total: Int, legend: Legend) -> List<Text> {
  // The lines mean these phrases and their marks, and each starts the cycle that it names.
  claim if can_be_written(phrases) {
    line_reader.meaning(result, start, legend) is some(meant) and meant.is_of(phrases)
  }

  claim if can_be_written(phrases) {
    every line in result { is_line(line) }
  }

  claim if can_be_written(phrases) { result.first() is some(line) and start.is_shown_by(line) }

  var words = NoteWriter(legend), page = Page { start }
  for at, phrase in phrases {
    invariant identical(words.legend, legend) and words.at == ticks_in(phrases[..at])
    invariant if can_be_written(phrases) {
      page.is_neat()
        and page.meaning(legend) is some(meant)
        and meant.is_of(phrases[..at])
        and page.is_at(meant, legend)
    }

    invariant page.start == start
    invariant if at == 0 { page.cycles.is_empty() and page.current.is_empty() }
    invariant if at > 0 and can_be_written(phrases) {
      opens_phrase(page.first_cycle(), start.phrase)
    }

    mark = phrase_mark.write(start.phrase + at, phrase.mark)
    tokens = words.write_phrase(phrase.notes)
    proof if can_be_written(phrases) and page.meaning(legend) is some(earlier) {
      has_room_for_next(earlier, phrases, at)
    }

    spec before = page.first_cycle()
    page.add_phrase(mark, tokens)
    proof first_mark_stays(before, page.first_cycle(), mark, start.phrase)
  }

  proof if page.is_neat() { numbers_read_back(page, legend) }
  width = "{total}".size
  proof if can_be_written(phrases) { first_line_shows_start(start, width, page.first_cycle()) }
  page.numbered(width)
}

// The music of each cycle that has ended, and of the one after them. A space comes before each
// word.
type Page { start: Start, cycles: List<Text> = [], current: Text = "" }

fn Page.add_phrase(edit self, mark: Str, tokens: [Text]) {
  proved require every token in tokens { is_token(token) }
  claim if (old self).is_neat() and phrase_mark.fits_in_brackets(mark) { @is_neat() }
  claim every legend: Legend {
    if (old self).begun(mark, legend) is some(begun) and begun.heard.is_barred(tokens, legend) {
      begun.after(tokens, legend) is some(end)
        and @meaning(legend) == some(end)
        and @is_at(end, legend)
    }
  }

  claim @start == old @start and @first_cycle().starts_with((old self).first_cycle())
  claim if (old @cycles).is_empty() and (old @current).is_empty() {
    @first_cycle().starts_with(" [" + mark.bytes + "]")
  }

  proof mark_is_read_last(@current, mark)
  @current.add(" [{mark}]")
  spec marked = @first_cycle()
  for at, token in tokens {
    invariant @start == old @start and @first_cycle().starts_with(marked)
    invariant if (old self).is_neat() and phrase_mark.fits_in_brackets(mark) { @is_neat() }
    invariant every legend: Legend {
      if (old self).begun(mark, legend) is some(begun) and begun.heard.is_barred(tokens, legend) {
        @meaning(legend) == begun.after(tokens[..at], legend)
          and begun.heard.cycles_ended(tokens[..at], legend) == some(@cycles.size)
      }
    }

    proof token_is_read_last(@current, token)
    proof a_start_is_barred_too(tokens, at + 1)
    @current.add(" {token}")
    if token == Bar.cycle_end.sign { @cycles.push(replace(edit @current, "")) }
  }
}

fn Page.numbered(take self, width: Size) -> List<Text> {
  claim result == with_numbers((old self).all_cycles(), old @start.cycle, width)

  cycles = if @current.is_empty() { @cycles } else { @cycles + [@current] }
  numbered =
    List.filled_by(cycles.size, at => "{"{@start.cycle + at}".pad_start(width)} {cycles[at]}")
  numbered
}
