import ./beats { ticks_per_beat }
import ./instrument { Transposition }
import ./pitch { Offset, Pitch, PitchName }
import ./samples { letters, sargam, solfege, styles, tamil }
import ./scale { Scale, ScaleText, Swara }
import ./style { DurationMark, OctaveMarks, Sign, Signs }

const major = "S R2 G3 M1 P D2 N3"
const kanakangi = "S R1 G1 M1 P D1 N1"

fn key_of(
  style: Style,
  notes: ScaleText,
  home: PitchName,
  transposition: Transposition = 0,
) -> Key {
  Key { kind: style.kind, scale: scale.of(notes), home: pitch.named(home), transposition }
}

fn written(style: Style, key: Key, offsets: [Int]) -> Text {
  words = offsets.map(offset => Word { sound: :pitch(key.home + offset), length: ticks_per_beat })
  words.map(word => write(word, style, key)).join(" ")
}

test "syllables are the same at every home note and transposition" {
  key = key_of(sargam(), major, each("C4", "F#3"), each(0, -2, -12))
  expect written(sargam(), key, [-13, -1, 0, 3, 4, 6, 12, 26]) == "N.. N. S Gb G M# S' R''"
  expect written(tamil(), key, [-1, 2, 12]) == "நி\u{323} ரி ச\u{307}"
}

test "Western names are spelled as the key's own scale is" {
  in_key = [0, 2, 4, 5, 7, 9, 11, 12]
  expect written(letters(), key_of(letters(), major, "D4"), in_key) == "D4 E4 F#4 G4 A4 B4 C#5 D5"
  expect written(letters(), key_of(letters(), major, "F3"), in_key) == "F3 G3 A3 Bb3 C4 D4 E4 F4"
  expect written(letters(), key_of(letters(), major, "C#4"), [0, 4, 5]) == "Db4 F4 Gb4"
  expect written(letters(), key_of(letters(), kanakangi, "C4"), [0, 1, 2]) == "C4 Db4 D4"
  expect written(solfege(), key_of(solfege(), major, "G3"), [0, 5, 23]) == "sol, do fa#'"
}

test "a home note of B or F isn't written as C flat or E sharp" {
  kalyani_on_clarinet = key_of(letters(), "S R2 G3 M2 P D2 N3", "A3", -2)
  expect written(letters(), kalyani_on_clarinet, [0, 2, 4, 6, 7]) == "B3 C#4 D#4 E#4 F#4"
  expect written(letters(), key_of(letters(), kanakangi, "F4"), [0, 1, 2, 5, 7])
    == "F4 Gb4 G4 Bb4 C5"
}

test "a B-flat clarinet reads a tone above what sounds, and a double bass an octave above" {
  expect written(letters(), key_of(letters(), major, "C4", -2), [0, 4, 7]) == "D4 F#4 A4"
  expect written(letters(), key_of(letters(), major, "E1", -12), [0]) == "E2"
}

test "an octave number belongs to the letter" {
  key = key_of(letters(), major, "C4")
  expect read("Cb4", letters(), key)?.sound == :pitch(59)
  expect read("B#3:h", letters(), key) == Word { sound: :pitch(60), length: 2 * ticks_per_beat }
}

test "a word that isn't in the style isn't guessed at" {
  text = each("", "X", "S#b", "S'.", "S'#", "S///", "S(1/11)", "S(1", "z#", ",'", "SR", "Sச")
  expect read(text, sargam(), key_of(sargam(), major, "C4")) is none
  expect read(each("C", "C-", "C999", "C4#"), letters(), key_of(letters(), major, "C4")) is none
}

test "every word reads back" (
  swaras: List<Swara>,
  home: Pitch,
  transposition: Transposition,
  offset: Offset,
  length: Length,
) {
  for style in styles() {
    key = Key { kind: style.kind, scale: Scale { swaras }, home, transposition }
    for sound in [Sound.pitch(home + offset), :rest, :hold] {
      expect read(write(Word { sound, length }, style, key), style, key) == Word { sound, length }
    }
  }
}

// These few signs begin with each other in every way that could confuse a reader.
const awkward: List<Sign> = ["a", "aa", "ab", "b", "ba", "-", "1", "c"]
type Pick = Int where 0 <= it < 8

test "whatever signs a style is allowed, its words read back" (
  picks: [Pick; 7],
  is_numbered: Bool,
) {
  signs = Signs {
    ..letters(),
    rest: awkward[picks[0]],
    sharp: awkward[picks[1]],
    flat: awkward[picks[2]],
    octaves: if is_numbered { none } else { OctaveMarks { up: awkward[picks[3]], down: "," } },
    durations: [samples.mark(awkward[picks[4]], "2"), samples.mark(awkward[picks[5]], "3")],
    names: [awkward[picks[6]], "D", "E", "F", "G", "A", "B"],
  }

  if signs.flaw() is not none { return }
  key = key_of(signs, major, "C4")
  for sound in [Sound.rest, :hold, :pitch(-2), :pitch(60), :pitch(61), :pitch(66), :pitch(90)] {
    for count in 1..=4 {
      word = Word { sound, length: count * ticks_per_beat }
      expect read(write(word, signs, key), signs, key) == word
    }
  }
}
