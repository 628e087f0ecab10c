// Rhythmic cycles. Adi tala is 4+2+2, and a waltz is 3.
import ./beats { ticks_per_beat }
import ./text_lemmas { is_tidy }

pub type SectionBeats = Int where 1 <= it <= 32
pub data Cycle { sections: List<SectionBeats> } where 1 <= sections.size <= 16

pub type CycleText = Text
  where parse(it) is not none, "must be 1 to 16 sections of 1 to 32 beats, such as 4+2+2"

pub spec fn Cycle.numbers(self) -> [[u8]] { @sections.map(section => signed_decimal(section)) }

pub fn parse(text: Str) -> Cycle? {
  claim every cycle: Cycle {
    if text.parts('+') == cycle.numbers() { result == some(cycle) }
  }

  var sections = List<SectionBeats>()
  for section in text.split('+') {
    invariant sections.size <= text.parts('+').size
      and _rest.remaining() == text.parts('+')[sections.size..]
    invariant every cycle: Cycle {
      if text.parts('+') == cycle.numbers() { sections.is_prefix_of(cycle.sections) }
    }

    sections.push(try SectionBeats.of(try section.to_int()))
  }

  if 1 <= sections.size <= 16 { Cycle { sections } } else { none }
}

pub fn of(text: CycleText) -> Cycle { parse(text) else panic("a CycleText always parses") }

pub fn Cycle.text(self) -> Text {
  claim result.parts('+') == @numbers() by { text_lemmas.parts_split_again(@numbers(), '+') }
  claim is_tidy(result) by { text_lemmas.joined_is_tidy(@numbers(), "+") }

  @sections.map(section => "{section}").join("+")
}

pub fn Cycle.ticks(self) -> Int {
  claim result >= ticks_per_beat

  @sections.sum() * ticks_per_beat
}

// Below, `at` is a number of ticks from the start of the melody.

// Cycles are counted from 1.
pub fn Cycle.number_at(self, at: Size) -> Int { at / @ticks() + 1 }

// How many cycles there are in music of that length. The last counts even if it's short.
pub fn Cycle.count_in(self, length: Size) -> Int { length.ceil_div(@ticks()) }

pub spec fn Cycle.stays_in_cycle(self, at: Int, length: Int) -> Bool {
  at % @ticks() + length <= @ticks()
}

pub fn Cycle.left_in_section(self, at: Size) -> Int {
  claim never panics
  claim result >= 1
  claim @stays_in_cycle(at, result)

  var left = -(at % @ticks())
  for index, section in @sections {
    invariant left == @sections[..index].sum() * ticks_per_beat - at % @ticks()

    prove @sections[..index + 1].sum() <= @sections.sum()
    left += section * ticks_per_beat
    if left > 0 { return left }
  }

  panic("the sections add up to the cycle")
}

pub table Bar | sign: Str {
  section_end | "|"
  cycle_end   | "||"
}

pub fn Cycle.bar_at(self, at: Size) -> Bar? {
  claim (result is some(:cycle_end)) == (at > 0 and at % @ticks() == 0)

  if at == 0 or @left_in_section(at - 1) != 1 { return none }
  if at % @ticks() == 0 { :cycle_end } else { :section_end }
}

// Names a place as a musician counts it, such as "cycle 2, beat 3" or "cycle 2, beat 3 + 1/2".
pub fn Cycle.place(self, at: Size) -> Text {
  beat = "cycle {@number_at(at)}, beat {at % @ticks() / ticks_per_beat + 1}"
  if at % ticks_per_beat == 0 { beat } else { "{beat} + {beats.text(at % ticks_per_beat)}" }
}
