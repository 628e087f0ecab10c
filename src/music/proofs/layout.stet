// Why the lines mean what was put on them: whatever is added to a line is the last thing read.
part of layout

spec fn is_music(text: [u8]) -> Bool { is_line(text) and text.last() is some(byte) and byte > ' ' }

spec fn Page.is_neat(self) -> Bool {
  (@current.is_empty() or is_music(@current)) and every music in @cycles { is_music(music) }
}

// What these mean, if each is exactly one cycle long.
spec fn whole_cycles(cycles: [[u8]], start: Start, legend: Legend) -> HeardLines? {
  decreases cycles.size
  claim if result is some(end) {
    end.start == start and end.starts_cycle(start.cycle + cycles.size, legend)
  }

  last = cycles.last() else return HeardLines { start }
  end = try (try whole_cycles(cycles[..cycles.size - 1], start, legend)).after_pieces(
    last.parts('['),
    legend,
  )
  if end.starts_cycle(start.cycle + cycles.size, legend) { end } else { none }
}

spec fn Page.meaning(self, legend: Legend) -> HeardLines? {
  (try whole_cycles(@cycles, @start, legend)).after_pieces(@current.parts('['), legend)
}

spec fn Page.is_at(self, so_far: HeardLines, legend: Legend) -> Bool {
  so_far.heard.at / legend.cycle.ticks() == @cycles.size
}

// What the page will mean once it has this mark.
spec fn Page.begun(self, mark: [u8], legend: Legend) -> HeardLines? {
  so_far = try @meaning(legend)
  if @is_at(so_far, legend) and phrase_mark.fits_in_brackets(mark) {
    so_far.after_mark(mark)
  } else {
    none
  }
}

proof fn has_room_for_next(earlier: HeardLines, phrases: [PlayedPhrase], at: Int) {
  require 0 <= at < phrases.size, can_be_written(phrases), earlier.is_of(phrases[..at])
  claim earlier.heard.with_whole_phrase(phrases[at].notes) is some(end)
    and HeardLines { ..earlier, heard: end, marks: earlier.marks + [phrases[at].mark] }.is_of(
      phrases[..at + 1]
    )
}

proof fn mark_is_read_last(music: [u8], mark: [u8]) {
  longer = music + " [" + mark + "]"
  claim every start: HeardLines {
    every legend: Legend {
      if phrase_mark.fits_in_brackets(mark)
          and start.after_pieces(music.parts('['), legend) is some(before) {
        start.after_pieces(longer.parts('['), legend) == before.after_mark(mark)
      }
    }
  } by {
    words_are_read_last(start, music, [], legend)
  }

  parts_join(music + " ", '[', mark + "]")
  cut_join(mark, ']', [])
}

proof fn token_is_read_last(music: [u8], token: [u8]) {
  require is_token(token)
  claim every start: HeardLines {
    every legend: Legend {
      if start.after_pieces(music.parts('['), legend) is some(before) {
        start.after_pieces((music + " " + token).parts('['), legend)
          == before.after([token], legend)
      }
    }
  } by {
    words_are_read_last(start, music, token, legend)
  }
}

proof fn words_are_read_last(start: HeardLines, music: [u8], more: [u8], legend: Legend) {
  require not more.has('[')
  claim if start.after_pieces(music.parts('['), legend) is some(before) {
    start.after_pieces((music + " " + more).parts('['), legend)
      == before.after(more.word_list(), legend)
  }

  pieces = music.parts('[')
  (earlier, last) = (pieces[..pieces.size - 1], pieces[pieces.size - 1])
  text_lemmas.last_part_grows(music, " " + more, '[')
  if pieces.size == 1 {
    heard.one_after_another(start.heard, last.word_list(), more.word_list(), legend)
  } else if last.cut(']') is (mark, some(notes)) {
    cut_join(mark, ']', notes + " " + more)
    text_lemmas.words_around_space(notes, more)
    if start.after_pieces(earlier, legend) is some(above)
        and above.after_mark(mark) is some(begun) {
      heard.one_after_another(begun.heard, notes.word_list(), more.word_list(), legend)
    }
  }
}

proof fn a_start_is_barred_too(tokens: [[u8]], count: Int) {
  require 0 <= count <= tokens.size
  decreases tokens.size
  claim every start: heard.Heard {
    every legend: Legend {
      if start.after(tokens, legend) is not none
          and start.cycles_ended(tokens, legend) is not none {
        start.after(tokens[..count], legend) is not none
          and start.cycles_ended(tokens[..count], legend) is not none
      }
    }
  }

  if count < tokens.size { a_start_is_barred_too(tokens[..tokens.size - 1], count) }
}

spec fn Page.all_cycles(self) -> [[u8]] {
  if @current.is_empty() { @cycles } else { @cycles + [@current] }
}

spec fn with_number(number: Int, width: Int, music: [u8]) -> [u8] {
  signed_decimal(number).pad_start(width, ' ') + " " + music
}

spec fn with_numbers(cycles: [[u8]], first: Int, width: Int) -> [[u8]] {
  range_list(0, cycles.size).map(at => with_number(first + at, width, cycles.get(at) else []))
}

proof fn line_reads_back(start: HeardLines, number: Int, width: Int, music: [u8], legend: Legend) {
  require number > 0, is_music(music), start.starts_cycle(number, legend)

  line = with_number(number, width, music)
  claim start.after_line(line, legend) == start.after_pieces(music.parts('['), legend)

  digits = signed_decimal(number)
  text_lemmas.padding_is_trimmed(width - digits.char_count(), digits + " " + music)
  cut_join(digits, ' ', music)
}

proof fn whole_cycles_read_back(cycles: [[u8]], start: Start, width: Int, legend: Legend) {
  require every music in cycles { is_music(music) }
  decreases cycles.size
  claim if whole_cycles(cycles, start, legend) is some(end) {
    line_reader.meaning(with_numbers(cycles, start.cycle, width), start, legend) == some(end)
  }

  if cycles.last() is some(last)
      and whole_cycles(cycles[..cycles.size - 1], start, legend) is some(before) {
    prove with_numbers(cycles, start.cycle, width)[..cycles.size - 1]
      == with_numbers(cycles[..cycles.size - 1], start.cycle, width)
    whole_cycles_read_back(cycles[..cycles.size - 1], start, width, legend)
    line_reads_back(before, start.cycle + cycles.size - 1, width, last, legend)
  }
}

proof fn numbers_read_back(page: Page, legend: Legend) {
  require page.is_neat()

  start = page.start
  claim every width: Int {
    if page.meaning(legend) is some(end) {
      line_reader.meaning(with_numbers(page.all_cycles(), start.cycle, width), start, legend)
        == some(end)
    }
  } by {
    whole_cycles_read_back(page.cycles, start, width, legend)
    if not page.current.is_empty() and whole_cycles(page.cycles, start, legend) is some(before) {
      prove with_numbers(page.all_cycles(), start.cycle, width)[..page.cycles.size]
        == with_numbers(page.cycles, start.cycle, width)
      line_reads_back(before, start.cycle + page.cycles.size, width, page.current, legend)
    }
  }
}

spec fn Page.first_cycle(self) -> [u8] { @cycles.first() else @current }

// Whether the first mark in the music is whole, and has that number.
spec fn opens_phrase(music: [u8], number: Int) -> Bool {
  music.cut('[').1 is some(marked)
    and marked.has(']')
    and parsed_int(marked.cut(']').0.cut(':').0) == some(number)
}

proof fn first_mark_stays(before: [u8], after: [u8], mark: [u8], number: Int) {
  claim if after.starts_with(before) and opens_phrase(before, number) {
    opens_phrase(after, number)
  }

  claim if after.starts_with(" [" + mark + "]")
      and phrase_mark.fits_in_brackets(mark)
      and parsed_int(mark.cut(':').0) == some(number) {
    opens_phrase(after, number)
  }

  if after.starts_with(before)
      and before.cut('[') is (lead, some(marked))
      and marked.cut(']') is (first, some(rest)) {
    more = after[before.size..]
    prove after == lead + "[" + (first + "]" + (rest + more))
  }
}

proof fn first_line_shows_start(start: Start, width: Int, music: [u8]) {
  require is_music(music), opens_phrase(music, start.phrase)
  claim start.is_shown_by(with_number(start.cycle, width, music))

  digits = signed_decimal(start.cycle)
  cut_join(digits, ' ', music)
}
