// The text of a part, with a line for each cycle, and how that text is read back.
//
//     1  [1] S R G , | P D | [2: moved down 1 octave] S , ||
part proofs/sheet

import ./heading { can_go_above, is_heading, value_in }
import ./instrument { Instrument }
import ./layout
import ./legend { Legend }
import ./line_reader
import ./note_reader { Misread }
import ./played { PlayedPhrase, ticks_in }
import ./retake { Retake }
import ./start { Start }
import ./text_lemmas { is_line }

// A sheet has an instrument if it has a Range line that's understood.
pub data Sheet {
  legend: Legend,
  phrases: List<PlayedPhrase>,
  start: Start = Start {},
  instrument: Instrument? = none,
}

pub spec fn Sheet.can_be_written(self) -> Bool {
  @legend.is_valid() and @legend.is_for(@instrument) and layout.can_be_written(@phrases)
}

// Each notice starts with the flag that it explains, or with * if it's for a note that's cut.
pub spec fn can_go_below(notice: [u8]) -> Bool {
  is_line(notice) and notice.first() is some('!' | '?' | '*')
}

// `about` starts the heading, and `notices` go below the music. Neither is read back.
pub fn Sheet.text(self, about: [Text], notices: [Text], retake: Retake? = none) -> Text {
  proved require retake is not none or @start == Start {}
  proved require can_go_above(about) and every notice in notices { can_go_below(notice) }
  claim try_read(result) == some(self)
  claim result.ends_with(notices.join("\n") + "\n")

  // The check is for stored data that no route would accept. It never stops any other part.
  claim before give_up() { not @can_be_written() }

  text = @unchecked_text(about, notices, retake)
  if try_read(text) != some(self) { give_up() }
  text
}

// A wrong part is worse than none.
fn give_up() -> never { panic("a part didn't read back") }

fn Sheet.unchecked_text(self, about: [Text], notices: [Text], retake: Retake?) -> Text {
  proved require retake is not none or @start == Start {}
  proved require can_go_above(about) and every notice in notices { can_go_below(notice) }
  claim if @can_be_written() {
    @is_shown_by(result) and heading.gives_range(top_of(result), @instrument)
  }

  claim result.ends_with(notices.join("\n") + "\n")

  ticks = @phrases.sum(phrase => phrase.notes.sum(note => note.length))
  prove ticks == ticks_in(@phrases)
  prove if @can_be_written() { 1 <= @phrases[0].notes.sum(note => note.length) <= ticks }
  top = heading.write(about, @instrument, @legend, retake, ticks)
  total = retake?.total else @legend.cycle.count_in(ticks)
  music = layout.lines(@phrases, @start, total, @legend)
  below: List<Text> = if notices.is_empty() { [] } else { [Text("")] + notices }
  proof if @can_be_written() { blocks_read_back(self, top, music, below) }
  lines = top + [""] + music + below
  lines.join("\n") + "\n"
}

pub type BadSheet =
  | legend
  | cycle_number(line: Int)
  | phrase_mark(line: Int)
  | pitch_in_tacet(phrase: Int)
  | length

pub fn read(text: Str) -> Sheet fails BadSheet | Misread {
  // This holds whatever its Range line says, so no part is refused for that.
  claim every sheet: Sheet {
    if sheet.can_be_written() and sheet.is_shown_by(text) {
      succeeds and result == Sheet { ..sheet, instrument: result.instrument }
    }
  }

  // Even in a part that was changed by hand, the range is the one that its Range line gives.
  spec above = text.lines()[..heading.line_count(text.lines())]
  claim every shown: Instrument? {
    if succeeds
        and is_heading(above)
        and heading.gives_range(above, shown)
        and result.legend.is_for(shown) {
      result.instrument == shown
    }
  }

  lines = text.lines()
  end = heading.size_in(lines)
  top = heading.read(lines[..end]) else fail BadSheet.legend
  opening = if top.is_retake { start_of(lines[end..]) } else { Start {} }

  // The top lines give the sheet's own legend, and the lines below them mean its phrases.
  prove every sheet: Sheet {
    if sheet.can_be_written() and sheet.is_shown_by(text) {
      top.legend == sheet.legend
        and opening == sheet.start
        and sheet.is_headed_by(lines[..end])
        and line_reader.meaning(lines[end..], opening, top.legend) is some(meant)
        and meant.is_of(sheet.phrases)
        and meant.heard.is_whole()
    }
  }

  (phrases, ticks) = line_reader.read(
    lines[end..],
    end,
    opening,
    top.legend,
  ) catch Misread(misread) {
    fail Misread { ..misread, phrase: opening.phrase - 1 + misread.phrase }
  }

  if phrases.find_where(phrase => phrase.breaks_tacet()) is some(at) {
    fail BadSheet.pitch_in_tacet(phrase: opening.phrase + at)
  }

  if not top.allows_length(ticks) { fail BadSheet.length }
  Sheet { legend: top.legend, phrases, start: opening, instrument: top.instrument }
}

// The numbers come from the music, so a whole part with "Retake" written on it by hand still reads.
fn start_of(below: [Str]) -> Start {
  claim every shown: Start {
    if below.size > 1 and below[0].trim().is_empty() and shown.is_shown_by(below[1]) {
      result == shown
    }
  }

  start.read(below.first_where(line => not line_reader.is_skipped(line)) else return Start {})
}

pub fn try_read(text: Str) -> Sheet? {
  read(text) catch _ { return none }
}
