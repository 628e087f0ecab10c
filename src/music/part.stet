// One melody, for one instrument, in one style.
import ./cycle { Cycle }
import ./entry
import ./heading
import ./instrument { Instrument }
import ./key { Key }
import ./legend { Legend }
import ./notice
import ./phrase { Phrase }
import ./pitch { Pitch }
import ./played { PlayedNote, arrange_all }
import ./scale { Scale }
import ./share { Share }
import ./sheet { Sheet, try_read }
import ./style { Style }

pub data Part {
  phrases: List<Phrase>,
  cycle: Cycle,
  scale: Scale,
  home: Pitch,
  instrument: Instrument,
  share: Share,
  style: Style,
}

// Each line of `about` is "Label: value".
pub fn Part.text(self, about: [Text]) -> Text {
  proved require sheet.can_go_above(about)
    and every line in about { heading.label_of(line) != "Range" }

  // No melody and scale that were accepted fail to read back, in any style or on any instrument.
  claim before sheet.give_up() { not (entry.is_melody(@phrases) and @scale.is_valid()) }

  // The text reads back to the phrases as `arrange_all` left them, which has claims of its own.
  claim try_read(result) is some(found)
    and found.phrases == arrange_all(@phrases, @share, @home, @scale, @instrument)

  // It's written in the player's own style, and for their instrument's transposition.
  claim try_read(result) is some(found)
    and found.legend.style == @style
    and found.legend.cycle == @cycle
    and found.legend.key.home == @home
    and found.legend.key.scale == @scale
    and found.legend.key.transposition == @instrument.transposition

  // It ends with every notice, each on a line of its own.
  claim result.ends_with(notice_lines(@arranged(), @instrument).join("\n") + "\n")

  arranged = @arranged()
  range = heading.line(
    "Range",
    "{pitch.name(@instrument.lowest)} to {pitch.name(@instrument.highest)}, sounding",
  )
  arranged.text(about + [range], notice_lines(arranged, @instrument))
}

fn Part.arranged(self) -> Sheet {
  claim if entry.is_melody(@phrases) and @scale.is_valid() { result.can_be_written() }

  key = Key {
    kind: @style.kind,
    scale: @scale,
    home: @home,
    transposition: @instrument.transposition,
  }

  Sheet {
    legend: Legend { style: @style, key, cycle: @cycle },
    phrases: arrange_all(@phrases, @share, @home, @scale, @instrument),
  }
}

fn notice_lines(arranged: Sheet, instrument: Instrument) -> List<Text> {
  claim every found in notice.all_in(arranged.phrases, instrument) {
    result.has(found.text(arranged.legend))
  }

  notice.all_in(arranged.phrases, instrument).map(found => found.text(arranged.legend))
}
