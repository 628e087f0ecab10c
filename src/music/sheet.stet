// The text of a part, with a line for each cycle, and how that text is read back.
//
//     1  [1] S R G , | P D | [2: moved down 1 octave] S , ||
part proofs/sheet

import ./beats
import ./heading { is_heading, label_of, value_in }
import ./layout
import ./legend { Legend }
import ./line_reader
import ./note_reader { Misread }
import ./played { PlayedPhrase, ticks_in }
import ./retake { Retake }
import ./start { Start }
import ./text_lemmas { is_line }

pub data Sheet { legend: Legend, phrases: List<PlayedPhrase>, start: Start = Start {} }

pub spec fn Sheet.can_be_written(self) -> Bool {
  @legend.is_valid() and layout.can_be_written(@phrases)
}

// Each of these is "Label: value", with a label that the reader doesn't use.
pub spec fn can_go_above(about: [[u8]]) -> Bool {
  is_heading(about) and every line in about {
    line.first() is some('A'..='Z')
      and not legend.is_own_label(label_of(line))
      and label_of(line) is not "Retake" | "Length"
  }
}

// Each notice starts with the flag that it explains, or with * if it's for a note that's cut.
pub spec fn can_go_below(notice: [u8]) -> Bool {
  is_line(notice) and notice.first() is some('!' | '?' | '*')
}

// `about` goes above the legend, and `notices` below the music. Neither is read back.
pub fn Sheet.text(self, about: [Text], notices: [Text], retake: Retake? = none) -> Text {
  proved require retake is not none or @start == Start {}
  proved require can_go_above(about) and every notice in notices { can_go_below(notice) }
  claim try_read(result) == some(self)
  claim result.ends_with(notices.join("\n") + "\n")

  // The check is for stored data that no route would accept. It never stops any other part.
  claim before give_up() { not @can_be_written() }

  text = @unchecked_text(about, notices, retake)
  if try_read(text) != some(self) { give_up() }
  text
}

// A wrong part is worse than none.
fn give_up() -> never { panic("a part didn't read back") }

fn Sheet.unchecked_text(self, about: [Text], notices: [Text], retake: Retake?) -> Text {
  proved require retake is not none or @start == Start {}
  proved require can_go_above(about) and every notice in notices { can_go_below(notice) }
  claim if @can_be_written() { @is_shown_by(result) }
  claim result.ends_with(notices.join("\n") + "\n")

  top = @top_lines(about, retake)
  total = retake?.total else @legend.cycle.count_in(@ticks())
  music = layout.lines(@phrases, @start, total, @legend)
  below: List<Text> = if notices.is_empty() { [] } else { [Text("")] + notices }
  proof if @can_be_written() { blocks_read_back(self, top, music, below) }
  lines = top + [""] + music + below
  lines.join("\n") + "\n"
}

fn Sheet.ticks(self) -> Size {
  @phrases.sum(phrase => phrase.notes.sum(note => note.length))
}

fn Sheet.top_lines(self, about: [Text], retake: Retake?) -> List<Text> {
  proved require retake is not none or @start == Start {}
  proved require can_go_above(about)
  claim if @can_be_written() {
    @is_headed_by(result) and result.first()?.first() is some('A'..='Z')
  }

  // Without its length, a part that had lost its last line would look like a shorter melody's.
  ticks = @ticks()
  length = heading.line("Length", length_text(ticks))
  own = @legend.lines()
  extent: List<Text> = if retake is some(cycles) {
    [heading.line("Retake", cycles.text()), length]
  } else {
    [length]
  }

  proof if @can_be_written() { other_labels_change_nothing(about, own, extent) }
  prove own[0].bytes.first() == label_of(own[0]).first()
  top = about + own + extent
  prove ticks == ticks_in(@phrases)
  prove if @can_be_written() { 1 <= @phrases[0].notes.sum(note => note.length) <= ticks }
  prove if @can_be_written() { @legend.is_shown_by(top) }
  prove if @can_be_written() { @is_headed_by(top) }
  top
}

pub fn length_text(ticks: Size) -> Text {
  claim text_lemmas.is_tidy(result)
  claim if 1 <= ticks <= beats.max_ticks { gives_length(result, ticks) }

  "{beats.text(ticks)} {if ticks > beats.ticks_per_beat { "beats" } else { "beat" }}"
}

pub type BadSheet =
  | legend
  | cycle_number(line: Int)
  | phrase_mark(line: Int)
  | pitch_in_tacet(phrase: Int)
  | length

pub fn read(text: Str) -> Sheet fails BadSheet | Misread {
  claim every sheet: Sheet {
    if sheet.can_be_written() and sheet.is_shown_by(text) { succeeds and result == sheet }
  }

  lines = text.lines()
  legend_end = top_size(lines)
  found = legend.read(lines[..legend_end]) else fail BadSheet.legend
  opening = start_of(lines[..legend_end], lines[legend_end..])

  // The top lines give the sheet's own legend, and the lines below them mean its phrases.
  prove every sheet: Sheet {
    if sheet.can_be_written() and sheet.is_shown_by(text) {
      found == sheet.legend
        and opening == sheet.start
        and sheet.is_headed_by(lines[..legend_end])
        and line_reader.meaning(lines[legend_end..], opening, found) is some(meant)
        and meant.is_of(sheet.phrases)
        and meant.heard.is_whole()
    }
  }

  (phrases, ticks) = line_reader.read(
    lines[legend_end..],
    legend_end,
    opening,
    found,
  ) catch Misread(misread) {
    fail Misread { ..misread, phrase: opening.phrase - 1 + misread.phrase }
  }

  if phrases.find_where(phrase => phrase.breaks_tacet()) is some(at) {
    fail BadSheet.pitch_in_tacet(phrase: opening.phrase + at)
  }

  if not allows_length(lines[..legend_end], ticks) { fail BadSheet.length }
  Sheet { legend: found, phrases, start: opening }
}

// How many lines there are at the top, before the first blank one.
pub fn top_size(lines: [Str]) -> Size {
  claim result == heading_size(lines)

  lines.find_where(line => line.trim().is_empty()) else lines.size
}

// The numbers come from the music, so a whole part with "Retake" written on it by hand still reads.
fn start_of(top: [Str], below: [Str]) -> Start {
  claim every shown: Start {
    if (value_in(top, "Retake") is not none or shown == Start {})
        and below.size > 1
        and below[0].trim().is_empty()
        and shown.is_shown_by(below[1]) {
      result == shown
    }
  }

  if not top.any(line => line.cut(':').0 == "Retake") { return Start {} }
  first = below.first_where(line => not line_reader.is_skipped(line)) else return Start {}
  start.read(first)
}

// Only this can notice a lost last line. Parts that were printed without a length still read.
fn allows_length(top: [Str], ticks: Size) -> Bool {
  claim if is_heading(top) and value_in(top, "Length") is some(given) {
    result == gives_length(given, ticks)
  }

  fields = heading.read(top) else return false
  stated = fields.get("Length") else return true
  beats.parse(stated.cut(' ').0) is some(length) and length == ticks
}

pub fn try_read(text: Str) -> Sheet? {
  read(text) catch _ { return none }
}
