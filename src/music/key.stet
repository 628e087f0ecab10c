// Spelling: which name, accidental and octave stand for a sounding pitch.
import ./instrument { Transposition }
import ./pitch { Pitch, major_scale, middle_c, middle_octave }
import ./scale { Degree, Scale }
import ./style { Kind }
import ./text_lemmas { is_word }

// `sharps` is negative for flats. Octave 0 starts at the home note, or at the written middle C.
pub data Spelling { name: Degree, sharps: Int, octave: Int }

pub data Key { kind: Kind, scale: Scale, home: Pitch, transposition: Transposition }

// The white keys, like the notes of a major scale, are a tone apart, except the third and fourth.
spec fn white_key(name: Int) -> Int {
  if name < 3 { 2 * name } else { 2 * name - 1 }
}

// What a musician takes a spelling to mean. It shares no table or helper with `sounding`, but for
// the sixteen notes' own pitches.
pub spec fn Key.meant(self, name: Int, sharps: Int, octave: Int) -> Int {
  sharps + 12 * octave + match @kind {
    // The A above middle C, at 440 Hz, is 69, and an instrument sounds its transposition higher.
    :western => 69 + white_key(name) - white_key(5) + @transposition
    :syllables => @home
      + (@scale.swaras.first_where(swara => swara.degree == name)?.semitones else white_key(name))
  }
}

// Syllables count from the sounding home note, so a transposition doesn't change them.
pub fn Key.sounding(self, spelling: Spelling) -> Int {
  claim result == @meant(spelling.name, spelling.sharps, spelling.octave)

  // A plain syllable is never outside a scale that has some form of it.
  claim if @kind is :syllables
      and spelling.sharps == 0
      and @scale.swaras.any(swara => swara.degree == spelling.name) {
    any swara in @scale.swaras { (result - @home - swara.semitones) % 12 == 0 }
  }

  natural = match @kind {
    :syllables => @home + @scale.natural(spelling.name)
    :western => middle_c + major_scale[spelling.name] + @transposition
  }

  natural + spelling.sharps + 12 * spelling.octave
}

// Octave numbers only go so far. No home note, offset and octave shift together come near this.
pub spec fn is_in_reach(sounding: Int) -> Bool { -1_000 <= sounding <= 1_000 }

// Whether it's the home note, in any octave, and is written in Western names on that white key.
spec fn Key.is_white_home(self, sounding: Int, name: Int) -> Bool {
  @kind is :western
    and (sounding - @home) % 12 == 0
    and (sounding - @transposition - white_key(name)) % 12 == 0
}

pub fn Key.spell(self, sounding: Int) -> Spelling {
  claim @sounding(result) == sounding
  claim @meant(result.name, result.sharps, result.octave) == sounding
  claim if is_in_reach(sounding) { -100 <= result.octave <= 100 }

  // A home note that's written on a white key is never disguised, as Cb or E#, in any octave.
  claim every name in 0..7 {
    if @is_white_home(sounding, name) { result.name == name and result.sharps == 0 }
  }

  // In Western names, the home note has the same letter in every octave, and one sharp or flat at
  // most.
  claim if @kind is :western and (sounding - @home) % 12 == 0 {
    result.name == @home_letter() and -1 <= result.sharps <= 1
  }

  name = @name_for(sounding)
  gap = sounding - @sounding(Spelling { name, sharps: 0, octave: 0 })
  sharps = within_half_octave(gap)
  proof if @kind is :western and (sounding - @home) % 12 == 0 {
    octaves_keep_accidentals(gap, @home - @transposition - major_scale[name])
  }

  Spelling { name, sharps, octave: (gap - sharps) / 12 }
}

// What a heading calls the written home note. It's in the letters C to B, whatever the style.
pub fn Key.written_home(self) -> Text {
  claim pitch.is_name_of(result, @home - @transposition) and is_word(result)
  claim if @kind is :western {
    spelling = @spell(@home)
    pitch.spells(result, spelling.name, spelling.sharps, spelling.octave + 4)
  }

  if @kind is :syllables { return pitch.name(@home - @transposition) }
  Spelling { name, sharps, octave } = @spell(@home)
  pitch.spelled(name, sharps, octave + middle_octave)
}

fn within_half_octave(semitones: Int) -> Int { (semitones + 6).floor_mod(12) - 6 }

proof fn octaves_keep_accidentals(one: Int, other: Int) {
  require (one - other) % 12 == 0
  claim (one + 6).floor_mod(12) == (other + 6).floor_mod(12)
}

// This choice only decides how easy a part is to read. Any name would give the right pitch.
fn Key.name_for(self, sounding: Int) -> Degree {
  claim every name in 0..7 {
    if @is_white_home(sounding, name) { result == name }
  }

  claim if @kind is :western and (sounding - @home) % 12 == 0 { result == @home_letter() }

  degree = @scale.degree_of(sounding - @home)
  if @kind is :syllables { return degree }

  // Letters go up with the scale's degrees, so the third of D is F# and the fourth of F is Bb.
  written = sounding - @transposition
  letter = (@home_letter() + degree) % 7
  if accidentals(letter, written) <= 1 { return letter }
  all_letters.min_by(other => accidentals(other, written)) else panic("there are seven letters")
}

const all_letters: List<Degree> = [0, 1, 2, 3, 4, 5, 6]

fn accidentals(letter: Degree, written: Int) -> Int {
  within_half_octave(written - major_scale[letter]).abs()
}

// The written home note's letter. On a black key, it's whichever gives the scale fewer sharps and
// flats.
fn Key.home_letter(self) -> Degree {
  claim never panics
  claim accidentals(result, @home - @transposition) <= 1
  claim every name in 0..7 {
    if (@home - @transposition - white_key(name)) % 12 == 0 { result == name }
  }

  written_home = @home - @transposition
  if all_letters.first_where(letter => accidentals(letter, written_home) == 0) is some(white) {
    return white
  }

  best = all_letters.filter(letter => accidentals(letter, written_home) <= 1).min_by(letter => {
    @scale.swaras.sum(swara => {
      accidentals((letter + swara.degree) % 7, written_home + swara.semitones)
    })
  })

  best else panic("every pitch is within a semitone of a letter")
}
