// Scales, styles and instruments as JSON. The arranger sends the same form that the crew is shown.
import error
import json { Json }
import ./music/beats { LengthText }
import ./music/instrument { Instrument, Transposition }
import ./music/note_reader { Misread }
import ./music/pitch { PitchName }
import ./music/scale { Scale, ScaleText }
import ./music/style { DurationMark, Kind, OctaveMarks, Sign, Signs, Style }

pub data ScaleForm is Json { notes: ScaleText }

pub fn ScaleForm.of(defined: Scale) -> ScaleForm { ScaleForm { notes: defined.text() } }

pub fn ScaleForm.scale(self) -> Scale { scale.of(@notes) }

pub data InstrumentForm is Json {
  lowest: PitchName,
  highest: PitchName,
  transposition: Transposition = 0,
}

pub fn InstrumentForm.of(defined: Instrument) -> InstrumentForm {
  Instrument { lowest, highest, transposition } = defined
  InstrumentForm { lowest: pitch.name(lowest), highest: pitch.name(highest), transposition }
}

pub fn InstrumentForm.instrument(self) -> Instrument {
  (lowest, highest) = (pitch.named(@lowest), pitch.named(@highest))
  error.check(lowest <= highest, "The lowest note is above the highest.", code: "bad_range")
  Instrument { lowest, highest, transposition: @transposition }
}

pub data DurationForm { sign: Sign, beats: LengthText }

pub data StyleForm is Json {
  kind: Kind,
  names: [Sign; 7],
  sharp: Sign,
  flat: Sign,
  rest: Sign,
  hold: Sign,
  octaves: OctaveMarks?,
  durations: List<DurationForm> = [],
}

pub fn StyleForm.of(defined: Style) -> StyleForm {
  Signs { kind, names, sharp, flat, rest, hold, octaves, durations: marks } = defined
  durations = marks.map(mark => DurationForm { sign: mark.sign, beats: beats.text(mark.length) })
  StyleForm { kind, names, sharp, flat, rest, hold, octaves, durations }
}

pub fn StyleForm.style(self) -> Style {
  StyleForm { kind, names, sharp, flat, rest, hold, octaves, durations: marks } = self
  durations =
    marks.map(mark => DurationMark { sign: mark.sign, length: beats.length_of(mark.beats) })
  signs = Signs { kind, names, sharp, flat, rest, hold, octaves, durations }
  if signs.flaw() is some(flaw) {
    fail error.bad_request("This style can't be used: {flaw.reason}.", code: "{flaw}")
  }

  if signs.flaw_once_split() is some(flaw) {
    fail error.bad_request(
      "This style can't be used once its letters and marks are split: {flaw.reason}.",
      code: "{flaw}",
    )
  }

  signs
}

// The reply to music that can't be read.
pub fn misread_error(misread: Misread) -> error.Error {
  Misread { phrase, word, problem } = misread
  if word == 0 {
    return error.bad_request("Phrase {phrase}: {problem.reason}.", code: "{problem}")
  }

  error.bad_request("Phrase {phrase}, word {word}: {problem.reason}.", code: "{problem}")
}
