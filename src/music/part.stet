// One melody, for one instrument, in one style.
import ./cycle { Cycle }
import ./entry
import ./heading
import ./instrument { Instrument }
import ./key { Key }
import ./legend { Legend }
import ./notice
import ./phrase { Phrase }
import ./pitch { Pitch }
import ./played { PlayedNote, arrange }
import ./scale { Scale }
import ./share { Share }
import ./sheet { Sheet, try_read }
import ./style { Style }

pub data Part {
  phrases: List<Phrase>,
  cycle: Cycle,
  scale: Scale,
  home: Pitch,
  instrument: Instrument,
  share: Share,
  style: Style,
}

// Each line of `about` is "Label: value".
pub fn Part.text(self, about: [Text]) -> Text {
  proved require sheet.can_go_above(about)
    and every line in about { heading.label_of(line) != "Range" }

  // No melody and scale that were accepted fail to read back, in any style or on any instrument.
  claim before sheet.give_up() { not (entry.is_melody(@phrases) and @scale.is_valid()) }

  // The text reads back to each phrase as `marks` and `arrange` left it. They have their own
  // claims.
  claim try_read(result) is some(found)
    and found.phrases.size == @phrases.size
    and every at in 0..@phrases.size {
      found.phrases[at] == arrange(
        @phrases[at],
        @share.marks(@phrases, @home, @instrument)[at],
        @home,
        @scale,
        @instrument,
      )
    }

  // Each phrase starts where it does in the melody, whoever plays it.
  claim try_read(result) is some(found) and every at in 0..=@phrases.size {
    played.ticks_in(found.phrases[..at]) == phrase.ticks_in(@phrases[..at])
  }

  // It's written in the player's own style, and for their instrument's transposition.
  claim try_read(result) is some(found)
    and found.legend.style == @style
    and found.legend.cycle == @cycle
    and found.legend.key.home == @home
    and found.legend.key.scale == @scale
    and found.legend.key.transposition == @instrument.transposition

  // It ends with every notice, each on a line of its own.
  claim result.ends_with(notice_lines(@arranged(), @instrument).join("\n") + "\n")

  arranged = @arranged()
  range = heading.line(
    "Range",
    "{pitch.name(@instrument.lowest)} to {pitch.name(@instrument.highest)}, sounding",
  )
  arranged.text(about + [range], notice_lines(arranged, @instrument))
}

fn Part.arranged(self) -> Sheet {
  claim if entry.is_melody(@phrases) and @scale.is_valid() { result.can_be_written() }

  key = Key {
    kind: @style.kind,
    scale: @scale,
    home: @home,
    transposition: @instrument.transposition,
  }

  marks = @share.marks(@phrases, @home, @instrument)
  Sheet {
    legend: Legend { style: @style, key, cycle: @cycle },
    phrases: List.filled_by(
      @phrases.size,
      at => arrange(@phrases[at], marks[at], @home, @scale, @instrument),
    ),
  }
}

fn notice_lines(arranged: Sheet, instrument: Instrument) -> List<Text> {
  claim every found in notice.all_in(arranged.phrases, instrument) {
    result.has(found.text(arranged.legend))
  }

  notice.all_in(arranged.phrases, instrument).map(found => found.text(arranged.legend))
}
