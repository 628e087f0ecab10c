// Who plays which phrases of one melody.
import ./share { Passages, Share }

pub data Scoring { instruments: Map<Text, Passages> }

pub fn share_of(scoring: Scoring?, instrument: Str) -> Share {
  // An instrument has every phrase if there's no scoring, and otherwise just its own passages.
  claim every at: Int {
    result.has(at)
      == if scoring is some(given) {
        given.instruments.get(instrument) is some(passages)
          and any passage in passages { passage.from <= at + 1 <= passage.to }
      }
  }

  claim if scoring is some(given) and given.instruments.get(instrument) is some(passages) {
    result is :only(own) and own == passages
  }

  scored = scoring else return :everything
  :only(scored.instruments.get(instrument) else [])
}

pub fn Scoring.fits(self, phrase_count: Size) -> Bool {
  @instruments.all((_, passages) => passages.all(passage => passage.to <= phrase_count))
}

// The phrases that nobody has, by number.
pub fn Scoring.unplayed(self, phrase_count: Size) -> List<Int> {
  claim every number: Int {
    result.has(number)
      == (1 <= number <= phrase_count and every _, passages in @instruments {
        every passage in passages { number < passage.from or number > passage.to }
      })
  }

  List.filled_by(phrase_count, at => at + 1).filter(number => {
    not @instruments.any((_, passages) => passages.any(passage => passage.covers(number - 1)))
  })
}
