// One melody, for one instrument, in one style.
import ./cut { Cut }
import ./cycle { Cycle }
import ./entry
import ./heading
import ./instrument { Instrument }
import ./key { Key }
import ./layout
import ./legend { Legend }
import ./notice
import ./phrase { Phrase }
import ./pitch { Pitch }
import ./played { PlayedNote, PlayedPhrase, arrange_all }
import ./range { Range }
import ./retake { Retake }
import ./scale { Scale }
import ./share { Share }
import ./sheet { Sheet, try_read }
import ./start { Start }
import ./style { Style }

pub data Part {
  phrases: List<Phrase>,
  cycle: Cycle,
  scale: Scale,
  home: Pitch,
  instrument: Instrument,
  share: Share,
  style: Style,
  retake: Retake? = none,
}

spec fn Part.can_be_written(self) -> Bool {
  entry.is_melody(@phrases)
    and @scale.is_valid()
    and if @retake is some(cycles) { cycles.starts_within(phrase.ticks_in(@phrases), @cycle) }
}

// Each line of `about` is "Label: value".
pub fn Part.text(self, about: [Text]) -> Text {
  proved require sheet.can_go_above(about)
    and every line in about { heading.label_of(line) != "Range" }

  // No melody and scale that were accepted fail to read back, in any style or on any instrument,
  // and nor does any run of their cycles.
  claim before sheet.give_up() { not @can_be_written() }

  // The text reads back to the phrases as `arrange_all` left them, or to a retake's cut of them.
  // Both have claims of their own.
  claim try_read(result) is some(found)
    and (found.start, found.phrases)
      == printed(arrange_all(@phrases, @share, @home, @scale, @instrument), @retake, @cycle)

  // It's written in the player's own style, and for their instrument's transposition.
  claim try_read(result) is some(found)
    and found.legend.style == @style
    and found.legend.cycle == @cycle
    and found.legend.key.home == @home
    and found.legend.key.scale == @scale
    and found.legend.key.transposition == @instrument.transposition

  // It ends with every notice, each on a line of its own.
  claim result.ends_with(@notices(@arranged()).join("\n") + "\n")

  arranged = @arranged()
  ends = Range { lowest: @instrument.lowest, highest: @instrument.highest }
  arranged.text(about + [heading.line("Range", ends.text())], @notices(arranged), @retake)
}

fn Part.arranged(self) -> Sheet {
  claim if @can_be_written() { result.can_be_written() }

  key = Key {
    kind: @style.kind,
    scale: @scale,
    home: @home,
    transposition: @instrument.transposition,
  }

  // The whole melody is arranged first, so that a retake has each phrase in its usual octave.
  (start, phrases) = printed(@whole(), @retake, @cycle)
  Sheet { legend: Legend { style: @style, key, cycle: @cycle }, phrases, start }
}

fn Part.whole(self) -> List<PlayedPhrase> {
  claim if entry.is_melody(@phrases) { layout.can_be_written(result) }
  claim played.ticks_in(result) == phrase.ticks_in(@phrases)

  arrange_all(@phrases, @share, @home, @scale, @instrument)
}

pub fn printed(
  take whole: List<PlayedPhrase>,
  retake: Retake?,
  cycle: Cycle,
) -> (Start, List<PlayedPhrase>) {
  claim if retake is none { result.0 == Start {} and result.1 == old whole }

  // A retake starts at the cycle that was asked for, and with the number of the phrase that's under
  // way.
  claim if retake is some(asked) and asked.starts_within(played.ticks_in(old whole), cycle) {
    result.0.cycle == asked.first and asked.is_cut(old whole, cycle, result.0.phrase - 1, result.1)
  }

  claim if retake is some(asked)
      and asked.starts_within(played.ticks_in(old whole), cycle)
      and layout.can_be_written(old whole) {
    layout.can_be_written(result.1)
  }

  cycles = retake else return (Start {}, whole)
  (skipped, phrases) = cycles.cut(whole, cycle)
  (Start { cycle: cycles.first, phrase: skipped + 1 }, phrases)
}

fn Part.notices(self, arranged: Sheet) -> List<Text> {
  claim every found in notice.all_in(arranged.phrases, @instrument) {
    result.has(found.text(arranged.start, arranged.legend))
  }

  claim every found in @cuts() { result.has(found.text(arranged.legend)) }
  claim result.size == notice.all_in(arranged.phrases, @instrument).size + @cuts().size

  flagged = notice.all_in(arranged.phrases, @instrument)
    .map(found => found.text(arranged.start, arranged.legend))
  flagged + @cuts().map(found => found.text(arranged.legend))
}

fn Part.cuts(self) -> List<Cut> {
  claim if @retake is none { result.is_empty() }
  claim if @retake is some(asked) {
    every found: Cut {
      result.has(found)
        == found.is_true(@whole(), (asked.first - 1) * @cycle.ticks(), asked.last * @cycle.ticks())
    }
  }

  cycles = @retake else return []
  cut.all_in(@whole(), (cycles.first - 1) * @cycle.ticks(), cycles.last * @cycle.ticks())
}
