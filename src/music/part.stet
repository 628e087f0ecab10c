// One melody, for one instrument, in one style.
import ./beats { ticks_per_beat }
import ./cycle { Cycle }
import ./instrument { Instrument }
import ./key { Key }
import ./legend { Legend }
import ./phrase { Phrase }
import ./pitch { Pitch }
import ./played { PlayedNote, arrange }
import ./scale { Scale }
import ./sheet { Sheet, try_read }
import ./style { Style }
import ./word { Word }

pub data Part {
  phrases: List<Phrase>,
  cycle: Cycle,
  scale: Scale,
  home: Pitch,
  instrument: Instrument,
  style: Style,
}

// Each line of `about` is "Label: value".
pub fn Part.text(self, about: [Text]) -> Text {
  // The text reads back to each phrase as `arrange` left it, which has claims of its own.
  claim try_read(result) is some(found)
    and found.phrases.size == @phrases.size
    and every at in 0..@phrases.size {
      found.phrases[at] == arrange(@phrases[at], @home, @scale, @instrument)
    }

  key = Key {
    kind: @style.kind,
    scale: @scale,
    home: @home,
    transposition: @instrument.transposition,
  }

  arranged = Sheet {
    legend: Legend { style: @style, key, cycle: @cycle },
    phrases: @phrases.map(phrase => arrange(phrase, @home, @scale, @instrument)),
  }

  range = "Range: {pitch.name(@instrument.lowest)} to {pitch.name(@instrument.highest)}, sounding"
  arranged.text(about + [range], notices(arranged, @instrument))
}

// Explains each flag in words, so that one can't be missed in a long part.
fn notices(arranged: Sheet, instrument: Instrument) -> List<Text> {
  var lines = List<Text>(), at = 0
  for index, phrase in arranged.phrases {
    for note in phrase.notes {
      lines.append(notices_for(note, index + 1, at, arranged.legend, instrument))
      at += note.length
    }
  }

  lines
}

fn notices_for(
  note: PlayedNote,
  phrase_number: Int,
  at: Size,
  legend: Legend,
  instrument: Instrument,
) -> List<Text> {
  sounding = note.sounding else return []
  if not note.is_unplayable and not note.is_outside_scale { return [] }

  name =
    word.write(Word { sound: :pitch(sounding), length: ticks_per_beat }, legend.style, legend.key)
  subject = "Phrase {phrase_number}, {legend.cycle.place(at)}: {name}"
  var lines = List<Text>()
  if note.is_unplayable {
    side = if sounding > instrument.highest { "high" } else { "low" }
    lines.push("! {subject} is too {side} to play (it sounds {pitch.name(sounding)}).")
  }

  if note.is_outside_scale { lines.push("? {subject} is outside the scale.") }
  lines
}
