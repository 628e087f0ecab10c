// One instrument's share of a melody: which phrases it plays, and in which octave.
import ./instrument { Instrument, are_playable, is_fitted_alone }
import ./phrase { Phrase }
import ./phrase_mark { Mark }
import ./pitch { Pitch }

pub type Octaves = Int where -4 <= it <= 4

// Phrases count from 1, and both ends are included. `octaves` is the arranger's choice, if any.
pub data Passage { from: Int, to: Int, octaves: Octaves? = none } where 1 <= from <= to

// `at` counts from 0.
pub fn Passage.covers(self, at: Int) -> Bool { @from - 1 <= at < @to }

// They're in phrase order, and don't overlap.
pub type Passages = List<Passage>
  where every at in 0..it.size {
    every earlier in 0..at { it[earlier].to < it[at].from }
  }

// In a melody that has no scoring, each instrument has everything.
pub type Share = everything | only(Passages)

pub spec fn Share.has(self, at: Int) -> Bool {
  :only(passages) = self else return true
  any passage in passages { passage.from <= at + 1 <= passage.to }
}

// Whether a phrase that's in `run` has to move by so many octaves.
spec fn is_due(
  octaves: Int,
  chosen: Octaves?,
  phrase: Phrase,
  run: [Phrase],
  home: Int,
  instrument: Instrument,
) -> Bool {
  if phrase.notes.all(note => note.offset is none) { return octaves == 0 }
  if chosen is some(wanted) { return octaves == wanted }
  if every other: Int { not are_playable(run, home, other, instrument) } {
    return is_fitted_alone(phrase, home, octaves, instrument)
  }

  are_playable(run, home, octaves, instrument) and every other: Int {
    if are_playable(run, home, other, instrument) { other.abs() >= octaves.abs() }
  }
}

// Parts and reports both go by this, and nothing else chooses an octave.
pub fn Share.marks(self, phrases: [Phrase], home: Pitch, instrument: Instrument) -> List<Mark> {
  claim result.size == phrases.size
  claim every at in 0..phrases.size { (result[at] is :tacet) == not @has(at) }

  // With no scoring, a phrase is only moved if it has to be.
  claim if self is :everything {
    every at in 0..phrases.size {
      is_fitted_alone(phrases[at], home, result[at].octaves(), instrument)
    }
  }

  claim if self is :only(passages) {
    every passage in passages { passage.is_marked_in(result, phrases, home, instrument) }
  }

  // Whatever the range, the home note and the other passages, the arranger is never overruled.
  claim if self is :only(passages) {
    every passage in passages {
      every at in 0..phrases.size {
        if passage.covers(at) and passage.octaves is some(chosen) {
          result[at] == :plays(chosen) or phrases[at].notes.all(note => note.offset is none)
        }
      }
    }
  }

  claim every mark in result { mark.octaves().abs() <= 22 }

  :only(passages) =
    self else return phrases.map(phrase => Mark.plays(instrument.shift_for(phrase, home) else 0))

  var marks = List<Mark>()
  for index, passage in passages {
    invariant marks.size == (if index == 0 { 0 } else { passages[index - 1].to })
      and marks.size <= phrases.size
    invariant every at in 0..marks.size { (marks[at] is :tacet) == not @has(at) }

    // Marks are only added at the end, so no passage undoes an earlier one's.
    invariant every done in 0..index {
      passages[done].is_marked_in(marks, phrases, home, instrument)
    }

    marks.grow_to(passage.from - 1, :tacet)
    marks.append(
      marks_for(phrases[passage.from - 1..passage.to], passage.octaves, home, instrument)
    )
  }

  marks.grow_to(phrases.size, :tacet)
  marks
}

spec fn Passage.is_marked_in(
  self,
  marks: [Mark],
  phrases: [Phrase],
  home: Int,
  instrument: Instrument,
) -> Bool {
  @to <= marks.size and @to <= phrases.size and every at in @from - 1..@to {
    marks[at] is :plays(octaves)
      and is_due(octaves, @octaves, phrases[at], phrases[@from - 1..@to], home, instrument)
  }
}

fn marks_for(run: [Phrase], chosen: Octaves?, home: Pitch, instrument: Instrument) -> List<Mark> {
  claim result.size == run.size and every at in 0..run.size {
    result[at] is :plays(octaves)
      and is_due(octaves, chosen, run[at], run, home, instrument)
      and octaves.abs() <= 22
  }

  together: Int? = if chosen is some(octaves) {
    octaves
  } else {
    instrument.shift_for_all(run, home)
  }

  run.map(phrase => {
    if phrase.span is none { return Mark.plays(0) }
    Mark.plays(together else instrument.shift_for(phrase, home) else 0)
  })
}
