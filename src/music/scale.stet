// Scales, which are made of the sixteen Carnatic note positions.
import ./pitch
import ./text_lemmas { is_tidy }

// Which of a notation's seven names a note goes by. The first is the home note's, or C.
pub type Degree = Int where 0 <= it < 7

pub table Swara | label: Str | degree: Degree | semitones: Int {
  s             | "S"        | 0              | 0
  r1            | "R1"       | 1              | 1
  r2            | "R2"       | 1              | 2
  r3            | "R3"       | 1              | 3
  g1            | "G1"       | 2              | 2
  g2            | "G2"       | 2              | 3
  g3            | "G3"       | 2              | 4
  m1            | "M1"       | 3              | 5
  m2            | "M2"       | 3              | 6
  p             | "P"        | 4              | 7
  d1            | "D1"       | 5              | 8
  d2            | "D2"       | 5              | 9
  d3            | "D3"       | 5              | 10
  n1            | "N1"       | 6              | 9
  n2            | "N2"       | 6              | 10
  n3            | "N3"       | 6              | 11
}

pub data Scale { swaras: List<Swara> }

pub type ScaleText = Text
  where parse(it) is not none,
    "must be notes such as S R2 G3 P D2, starting with S, and with no two at the same pitch"

pub spec fn Scale.is_valid(self) -> Bool {
  @swaras.first() is some(:s) and every at in 0..@swaras.size {
    every other in 0..at { @swaras[at].semitones != @swaras[other].semitones }
  }
}

pub spec fn Scale.labels(self) -> [[u8]] { @swaras.map(swara => swara.label.bytes) }

pub fn parse(text: Str) -> Scale? {
  claim if result is some(found) { found.is_valid() }
  claim every scale: Scale {
    if scale.is_valid() and text.word_list() == scale.labels() { result == some(scale) }
  }

  var swaras = List<Swara>()
  for word in text.words() {
    invariant swaras.map(earlier => earlier.label.bytes) + _rest.remaining() == text.word_list()
    invariant every at in 0..swaras.size {
      every other in 0..at { swaras[at].semitones != swaras[other].semitones }
    }

    invariant every scale: Scale {
      if text.word_list() == scale.labels() { swaras.is_prefix_of(scale.swaras) }
    }

    prove text.word_list()[swaras.size] == word
    swara = try Swara.all.first_where(known => known.label == word)
    if swaras.any(earlier => earlier.semitones == swara.semitones) { return none }
    swaras.push(swara)
  }

  if swaras.first() is some(:s) { Scale { swaras } } else { none }
}

pub fn of(text: ScaleText) -> Scale { parse(text) else panic("a ScaleText always parses") }

pub fn Scale.text(self) -> Text {
  claim result.word_list() == @labels()
  claim if @is_valid() { is_tidy(result) } by { text_lemmas.joined_is_tidy(@labels(), " ") }

  @swaras.map(swara => swara.label).join(" ")
}

// Whether the note that's so many semitones above the home note, in any octave, is in the scale.
pub fn Scale.has(self, offset: Int) -> Bool {
  claim result == any swara in @swaras { (offset - swara.semitones) % 12 == 0 }

  @swaras.any(swara => swara.semitones == offset.floor_mod(12))
}

// What a degree's syllable means with no sharp or flat. A degree that the scale leaves out still
// has a meaning, so that a copyist can enter it and see it flagged.
pub fn Scale.natural(self, degree: Degree) -> Int {
  @swaras.first_where(swara => swara.degree == degree)?.semitones else pitch.major_scale[degree]
}

const usual_degrees: [Degree; 12] = [0, 1, 1, 2, 2, 3, 3, 4, 5, 5, 6, 6]

pub fn Scale.degree_of(self, offset: Int) -> Degree {
  claim if offset % 12 == 0 { result == 0 }

  semitones = offset.floor_mod(12)
  @swaras.first_where(swara => swara.semitones == semitones)?.degree else usual_degrees[semitones]
}
