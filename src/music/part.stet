// One melody, for one instrument, in one style.
import ./cycle { Cycle }
import ./entry
import ./heading
import ./instrument { Instrument }
import ./key { Key }
import ./layout
import ./legend { Legend }
import ./notice
import ./phrase { Phrase }
import ./pitch { Pitch }
import ./played { PlayedPhrase, arrange_all }
import ./retake { Retake, Stretch, whole_melody }
import ./scale { Scale }
import ./share { Share }
import ./sheet { Sheet, try_read }
import ./start { Start }
import ./style { Style }

pub data Part {
  phrases: List<Phrase>,
  cycle: Cycle,
  scale: Scale,
  home: Pitch,
  instrument: Instrument,
  share: Share,
  style: Style,
  retake: Retake? = none,
}

spec fn Part.can_be_written(self) -> Bool {
  entry.is_melody(@phrases)
    and @scale.is_valid()
    and if @retake is some(cycles) { cycles.starts_within(phrase.ticks_in(@phrases), @cycle) }
}

// Each line of `about` is "Label: value".
pub fn Part.text(self, about: [Text]) -> Text {
  proved require heading.can_go_above(about)

  // No melody and scale that were accepted fail to read back, in any style or on any instrument,
  // and nor does any run of their cycles.
  claim before sheet.give_up() { not @can_be_written() }

  // The text reads back to the phrases as `arrange_all` left them, or to a retake's excerpt of
  // them. Both have claims of their own.
  claim try_read(result) is some(found)
    and (found.start, found.phrases)
      == printed(arrange_all(@phrases, @share, @home, @scale, @instrument), @retake, @cycle)

  // It's written in the player's own style, and has their instrument's range and transposition.
  claim try_read(result) is some(found)
    and found.legend.style == @style
    and found.legend.cycle == @cycle
    and found.legend.key.home == @home
    and found.legend.key.scale == @scale
    and found.legend.key.transposition == @instrument.transposition
    and found.instrument == some(@instrument)

  // It ends with every notice, each on a line of its own.
  claim result.ends_with(@notices(@whole()).join("\n") + "\n")

  // The whole melody is arranged first, so that a retake has each phrase in its usual octave.
  whole = @whole()
  notices = @notices(whole)
  (start, phrases) = printed(whole, @retake, @cycle)
  arranged = Sheet { legend: @legend(), phrases, start, instrument: @instrument }
  arranged.text(about, notices, @retake)
}

fn Part.legend(self) -> Legend {
  key = Key {
    kind: @style.kind,
    scale: @scale,
    home: @home,
    transposition: @instrument.transposition,
  }

  Legend { style: @style, key, cycle: @cycle }
}

fn Part.whole(self) -> List<PlayedPhrase> {
  claim if entry.is_melody(@phrases) { layout.can_be_written(result) }
  claim played.ticks_in(result) == phrase.ticks_in(@phrases)

  arrange_all(@phrases, @share, @home, @scale, @instrument)
}

pub fn printed(
  take whole: List<PlayedPhrase>,
  retake: Retake?,
  cycle: Cycle,
) -> (Start, List<PlayedPhrase>) {
  claim if retake is none { result.0 == Start {} and result.1 == old whole }

  // A retake starts at the cycle that was asked for, and with the number of the phrase that's under
  // way.
  claim if retake is some(asked) and asked.starts_within(played.ticks_in(old whole), cycle) {
    result.0.cycle == asked.first
      and asked.is_excerpt(old whole, cycle, result.0.phrase - 1, result.1)
  }

  claim if retake is some(asked)
      and asked.starts_within(played.ticks_in(old whole), cycle)
      and layout.can_be_written(old whole) {
    layout.can_be_written(result.1)
  }

  cycles = retake else return (Start {}, whole)
  (skipped, phrases) = cycles.excerpt(whole, cycle)
  (Start { cycle: cycles.first, phrase: skipped + 1 }, phrases)
}

fn Part.notices(self, whole: [PlayedPhrase]) -> List<Text> {
  spec due = notice.all_in(whole, @stretch(), @instrument)
  claim result.size == due.size and every found in due { result.has(found.text(@legend())) }
  claim every line in result { sheet.can_go_below(line) }

  shown = @legend()
  notice.all_in(whole, @stretch(), @instrument).map(found => found.text(shown))
}

fn Part.stretch(self) -> Stretch {
  claim match @retake {
    some(asked) =>
      result.from == (asked.first - 1) * @cycle.ticks() and result.to == asked.last * @cycle.ticks()
    none => result == whole_melody
  }

  @retake.map(cycles => cycles.stretch(@cycle)) else whole_melody
}
