// A melody as a copyist types it: one text for each phrase.
import ./cycle { Cycle }
import ./key { Key }
import ./legend { Legend }
import ./phrase { Note, Phrase }
import ./pitch { Offset, Pitch }
import ./played { PlayedNote }
import ./reader { Misread, Reader }
import ./scale { Scale }
import ./style { Style }
import ./writer { Writer }

// What the copyist's text is read against. Western names are at concert pitch.
pub data Entry { style: Style, scale: Scale, home: Pitch, cycle: Cycle }

fn Entry.legend(self) -> Legend {
  key = Key { kind: @style.kind, scale: @scale, home: @home, transposition: 0 }
  Legend { style: @style, key, cycle: @cycle }
}

pub fn Entry.read(self, texts: [Text]) -> List<Phrase> {
  var words = Reader(@legend())
  for text in texts {
    words.begin_phrase()
    words.read(text)
  }

  var phrases = List<Phrase>()
  for at, sounded in words.finish() {
    notes = from_home(sounded, @home) else fail Misread { phrase: at + 1, problem: :too_far }
    phrases.push(Phrase(notes))
  }

  phrases
}

// This isn't given the scale, so it has nothing to correct a note to.
fn from_home(sounded: [PlayedNote], home: Pitch) -> List<Note>? {
  var notes = List<Note>()
  for note in sounded {
    offset: Offset? = if note.sounding is some(sounding) {
      try Offset.of(sounding - home)
    } else {
      none
    }

    notes.push(Note { offset, length: note.length })
  }

  notes
}

// Writes phrases so that `read` gives them back, for a copyist who has to correct one.
pub fn Entry.write(self, phrases: [Phrase]) -> List<Text> {
  var words = Writer(@legend()), texts = List<Text>()
  for phrase in phrases {
    var tokens = List<Text>()
    for note in played.at_home(phrase, @home, @scale) { tokens.append(words.write(note)) }
    texts.push(tokens.join(" "))
  }

  texts
}
