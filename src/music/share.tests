import ./phrase { Note }
import ./pitch { Offset }
import ./samples

const voice = Instrument { lowest: 55, highest: 76 }

fn line_of(ends: [(Offset?, Offset?)]) -> List<Phrase> {
  ends.map(((low, high)) => Phrase([
    Note { offset: low, length: 1 },
    Note { offset: high, length: 1 },
  ]))
}

fn shifts(passages: Passages, phrases: [Phrase], home: Pitch) -> List<Int> {
  Share.only(passages).marks(phrases, home, voice).map(mark => mark.octaves())
}

test "a passage keeps its line if any octave fits all of it, and its rests stay put" {
  (line, whole) = (line_of([(4, 12), (none, none), (9, 16)]), Passage { from: 1, to: 3 })
  expect shifts([whole], line, 60) == [0, 0, 0]
  expect shifts([whole], line, 62) == [0, 0, -1]
  expect shifts([whole], line, 63) == [-1, 0, -1]
  expect shifts([Passage { ..whole, octaves: 4 }], line, each(0, 60, 127)) == [4, 0, 4]
  expect shifts([Passage { ..whole, octaves: 0 }], line, each(0, 63, 127)) == [0, 0, 0]
}

test "passages that touch are fitted apart" {
  passages: Passages = [Passage { from: 1, to: 1 }, Passage { from: 2, to: 2 }]
  expect shifts(passages, line_of([(4, 12), (9, 16)]), 63) == [0, -1]
}

// Tries each shift in turn on every note, nearest first.
fn search(run: [Phrase], home: Pitch, instrument: Instrument) -> Int? {
  offsets = run.flat_map(phrase => phrase.notes.filter_map(note => note.offset))
  List.filled_by(61, at => at - 30).sorted_by(octaves => octaves.abs()).first_where(octaves => {
    offsets.all(up => instrument.lowest <= home + up + 12 * octaves <= instrument.highest)
  })
}

test "marks match a search of every octave" (song: samples.Song, home: Pitch) {
  (phrases, passages, instrument) = (song.phrases(), song.passages(), song.instrument())
  var expected = List.filled(phrases.size, Mark.tacet)
  for passage in passages {
    line = search(phrases[passage.from - 1..passage.to], home, instrument)
    for at in passage.from - 1..passage.to {
      expected[at] = if phrases[at].notes.all(note => note.offset is none) {
        :plays(0)
      } else if passage.octaves is some(chosen) {
        :plays(chosen)
      } else {
        :plays(line else search([phrases[at]], home, instrument) else 0)
      }
    }
  }

  expect Share.only(passages).marks(phrases, home, instrument) == expected
}
