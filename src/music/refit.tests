import ./cycle
import ./part { Part }
import ./phrase { Note }
import ./pitch { Offset }
import ./samples
import ./scale

fn between(low: Offset, high: Offset) -> Phrase {
  Phrase([Note { offset: low, length: 1 }, Note { offset: high, length: 1 }])
}

const voice = Instrument { lowest: 55, highest: 76 }

fn melody() -> List<Phrase> {
  [between(0, 7), between(12, 16), between(-5, 16), between(-7, 0), between(0, 24), between(24, 24)]
}

expect compare(melody(), :everything, voice, 60, 62)
  == Refit { newly_moved: [2], newly_unplayable: [3], fits_again: [4], still_unplayable: [5] }

expect compare(melody(), :everything, voice, 60, 60) == Refit { still_unplayable: [5] }

// A phrase that was already moved is listed if it has to move further.
expect compare([between(24, 24)], :everything, voice, 60, 65) == Refit { newly_moved: [1] }

test "a phrase that didn't fit as it was entered is listed by what becomes of it" {
  wide = [between(7, 28)]
  expect voice.shift_for(wide[0], 60) == -1 and voice.shift_for(wide[0], 62) is none
  expect compare(wide, :everything, voice, 60, 62) == Refit { newly_unplayable: [1] }
  expect compare(wide, :everything, voice, 62, 60) == Refit { newly_moved: [1] }
  expect compare(wide, :everything, voice, 60, 36) == Refit { newly_moved: [1] }
  expect compare(wide, :everything, voice, each(60, 62), 48) == Refit { fits_again: [1] }
}

expect compare([], :everything, voice, 0, 127) == Refit {}
expect compare([Phrase([Note { offset: none, length: 1 }])], :everything, voice, 0, 127) == Refit {}

type Sung = Int where 48 <= it <= 72

// Each phrase's text in a part, from its mark to the next one or to the notices.
fn printed(song: samples.Song, share: Share, home: Pitch) -> List<Text> {
  text = Part {
    phrases: song.phrases(),
    cycle: cycle.of("4"),
    scale: scale.of("S R2 G3 P D2"),
    home,
    instrument: song.instrument(),
    share,
    style: samples.sargam(),
  }.text([])

  text.split('[').list()[1..].map(piece => Text(piece.cut_text("\n\n").0))
}

test "a report agrees with the text of the parts at its two home notes" (
  song: samples.Song,
  from: Sung,
  to: Sung,
) {
  for share in [Share.everything, :only(song.passages())] {
    (before, after) = (printed(song, share, from), printed(song, share, to))
    var expected = Refit {}
    for at, now in after {
      (had_flag, has_shifted) = (before[at].has('!'), before[at].cut(']').0 != now.cut(']').0)
      if now.has('!') and had_flag {
        expected.still_unplayable.push(at + 1)
      } else if now.has('!') {
        expected.newly_unplayable.push(at + 1)
      } else if has_shifted and now.contains("moved") {
        expected.newly_moved.push(at + 1)
      } else if has_shifted or had_flag {
        expected.fits_again.push(at + 1)
      }
    }

    expect compare(song.phrases(), share, song.instrument(), from, to) == expected
  }
}
