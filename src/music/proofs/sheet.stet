// Why a whole part reads back: its heading, its music and its notices don't disturb each other.
part of sheet

spec fn gives_length(stated: [u8], ticks: Int) -> Bool {
  beats.meaning(stated.cut(' ').0) is some(length) and length == ticks
}

spec fn Sheet.is_headed_by(self, top: [[u8]]) -> Bool {
  is_heading(top)
    and @legend.is_shown_by(top)
    and value_in(top, "Length") is some(stated)
    and gives_length(stated, ticks_in(@phrases))
    and (value_in(top, "Retake") is not none or @start == Start {})
}

pub spec fn heading_size(lines: [[u8]]) -> Int {
  lines.find_where(line => line.trim().is_empty()) else lines.size
}

pub spec fn Sheet.is_shown_by(self, text: [u8]) -> Bool {
  lines = text.line_list()
  end = heading_size(lines)
  text.first() is some('A'..='Z')
    and @is_headed_by(lines[..end])
    and lines.get(end + 1) is some(first)
    and @start.is_shown_by(first)
    and line_reader.meaning(lines[end..], @start, @legend) is some(meant)
    and meant.is_of(@phrases)
}

proof fn other_labels_change_nothing(about: [[u8]], own: [[u8]], extent: [[u8]]) {
  require can_go_above(about), is_heading(extent)
  require every line in extent { label_of(line) is "Retake" | "Length" }
  require is_heading(own), every line in own { legend.is_own_label(label_of(line)) }

  top = about + own + extent
  claim is_heading(top) and value_in(top, "Length") == value_in(extent, "Length")
  claim value_in(top, "Retake") == value_in(extent, "Retake")
  claim every label: Text {
    if legend.is_own_label(label) { value_in(top, label) == value_in(own, label) }
  }
}

spec fn is_blank_or_notice(line: [u8]) -> Bool { line.is_empty() or can_go_below(line) }

proof fn only_music_is_read(music: [[u8]], below: [[u8]], first: Start, shown: Legend) {
  require every line in below { is_blank_or_notice(line) }
  decreases music.size + below.size
  claim line_reader.meaning([[]] + music + below, first, shown)
    == line_reader.meaning(music, first, shown)

  if not below.is_empty() {
    only_music_is_read(music, below[..below.size - 1], first, shown)
  } else if not music.is_empty() {
    only_music_is_read(music[..music.size - 1], [], first, shown)
  }
}

proof fn blocks_read_back(sheet: Sheet, top: [[u8]], music: [[u8]], below: [[u8]]) {
  require sheet.is_headed_by(top), top.first()?.first() is some('A'..='Z')
  require line_reader.meaning(music, sheet.start, sheet.legend) is some(meant)
    and meant.is_of(sheet.phrases)
  require music.first() is some(first) and sheet.start.is_shown_by(first)
  require (every line in music { is_line(line) }), every line in below { is_blank_or_notice(line) }

  lines = top + [[]] + music + below
  claim sheet.is_shown_by(lines.join("\n") + "\n")

  text_lemmas.lines_split_again(lines)
  only_music_is_read(music, below, sheet.start, sheet.legend)
  prove every line in top { not line.trim().is_empty() }
  prove lines[top.size].trim().is_empty()
}
