// Why a whole part reads back: its heading, its music and its notices don't disturb each other.
part of sheet

spec fn Sheet.is_headed_by(self, top: [[u8]]) -> Bool {
  heading.describes(top, @legend, ticks_in(@phrases))
    and (value_in(top, "Retake") is not none or @start == Start {})
}

spec fn top_of(text: [u8]) -> [[u8]] { text.line_list()[..heading.line_count(text.line_list())] }

pub spec fn Sheet.is_shown_by(self, text: [u8]) -> Bool {
  lines = text.line_list()
  end = heading.line_count(lines)
  text.first() is some('A'..='Z')
    and @is_headed_by(lines[..end])
    and lines.get(end + 1) is some(first)
    and @start.is_shown_by(first)
    and line_reader.meaning(lines[end..], @start, @legend) is some(meant)
    and meant.is_of(@phrases)
}

spec fn is_blank_or_notice(line: [u8]) -> Bool { line.is_empty() or can_go_below(line) }

proof fn only_music_is_read(music: [[u8]], below: [[u8]], first: Start, shown: Legend) {
  require every line in below { is_blank_or_notice(line) }
  decreases music.size + below.size
  claim line_reader.meaning([[]] + music + below, first, shown)
    == line_reader.meaning(music, first, shown)

  if not below.is_empty() {
    only_music_is_read(music, below[..below.size - 1], first, shown)
  } else if not music.is_empty() {
    only_music_is_read(music[..music.size - 1], [], first, shown)
  }
}

proof fn blocks_read_back(sheet: Sheet, top: [[u8]], music: [[u8]], below: [[u8]]) {
  require sheet.is_headed_by(top), top.first()?.first() is some('A'..='Z')
  require line_reader.meaning(music, sheet.start, sheet.legend) is some(meant)
    and meant.is_of(sheet.phrases)
  require music.first() is some(first) and sheet.start.is_shown_by(first)
  require (every line in music { is_line(line) }), every line in below { is_blank_or_notice(line) }

  lines = top + [[]] + music + below
  claim sheet.is_shown_by(lines.join("\n") + "\n") and top_of(lines.join("\n") + "\n") == top

  text_lemmas.lines_split_again(lines)
  only_music_is_read(music, below, sheet.start, sheet.legend)
  prove every line in top { not line.trim().is_empty() }
  prove lines[top.size].trim().is_empty()
}
