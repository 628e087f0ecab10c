// Instruments, and how a phrase is fitted to one.
import ./phrase { Note, Phrase, Span, span_of }
import ./pitch { Pitch }

// The sounding pitch minus the written one, in semitones. A B-flat clarinet's is -2.
pub type Transposition = Int where -48 <= it <= 48

// The range is in sounding pitches, and includes both ends.
pub data Instrument { lowest: Pitch, highest: Pitch, transposition: Transposition = 0 }
  where lowest <= highest

pub fn Instrument.can_play(self, sounding: Int) -> Bool { @lowest <= sounding <= @highest }

// Whether every note is in range once the phrase has been moved by so many octaves.
pub spec fn is_playable(phrase: Phrase, home: Int, octaves: Int, instrument: Instrument) -> Bool {
  every note in phrase.notes {
    if note.offset is some(offset) {
      instrument.lowest <= home + offset + 12 * octaves <= instrument.highest
    }
  }
}

pub fn Instrument.reaches(self, phrase: Phrase, home: Pitch, octaves: Int) -> Bool {
  claim result == is_playable(phrase, home, octaves, self)

  span = phrase.span else return true
  @can_play(home + span.lowest + 12 * octaves) and @can_play(home + span.highest + 12 * octaves)
}

pub spec fn are_playable(run: [Phrase], home: Int, octaves: Int, instrument: Instrument) -> Bool {
  every phrase in run { is_playable(phrase, home, octaves, instrument) }
}

// Whether that's the fewest octaves that make the phrase playable, or is 0 if no number does.
pub spec fn is_fitted_alone(
  phrase: Phrase,
  home: Int,
  octaves: Int,
  instrument: Instrument,
) -> Bool {
  (octaves == 0 or is_playable(phrase, home, octaves, instrument)) and every other: Int {
    if is_playable(phrase, home, other, instrument) {
      is_playable(phrase, home, octaves, instrument) and octaves.abs() <= other.abs()
    }
  }
}

// The fewest octaves that make the phrase playable, if any number does. A move down is negative.
pub fn Instrument.shift_for(self, phrase: Phrase, home: Pitch) -> Int? {
  // A phrase that can be played where it is, is never moved.
  claim (result == some(0)) == is_playable(phrase, home, 0, self)

  // A move makes all of the phrase playable, and no smaller move would.
  claim if result is some(octaves) {
    is_playable(phrase, home, octaves, self) and every other: Int {
      if is_playable(phrase, home, other, self) { other.abs() >= octaves.abs() }
    }
  }

  // Nobody is told that a phrase is unplayable when some octave would do.
  claim if result is none {
    every octaves: Int { not is_playable(phrase, home, octaves, self) }
  }

  @shift_for_span(phrase.span else return 0, home)
}

// The same for all of these phrases at once.
pub fn Instrument.shift_for_all(self, run: [Phrase], home: Pitch) -> Int? {
  claim if result is some(octaves) { are_playable(run, home, octaves, self) }
  claim every other: Int {
    if are_playable(run, home, other, self) {
      result is some(octaves) and octaves.abs() <= other.abs()
    }
  }

  @shift_for_span(span_of(run) else return 0, home)
}

fn Instrument.shift_for_span(self, span: Span, home: Pitch) -> Int? {
  least = (@lowest - (home + span.lowest)).ceil_div(12)
  most = (@highest - (home + span.highest)).floor_div(12)
  if least > most { return none }
  if least > 0 { least } else { min(most, 0) }
}
