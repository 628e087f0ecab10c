// Who plays which phrases of one melody.
import ./share { Passages }

pub data Scoring { instruments: Map<Text, Passages> }

pub fn Scoring.fits(self, phrase_count: Size) -> Bool {
  @instruments.all((_, passages) => passages.all(passage => passage.to <= phrase_count))
}

// The phrases that nobody has, by number.
pub fn Scoring.unplayed(self, phrase_count: Size) -> List<Int> {
  claim every number: Int {
    result.has(number)
      == (1 <= number <= phrase_count and every _, passages in @instruments {
        every passage in passages { number < passage.from or number > passage.to }
      })
  }

  List.filled_by(phrase_count, at => at + 1).filter(number => {
    not @instruments.any((_, passages) => passages.any(passage => passage.covers(number - 1)))
  })
}
