// The numbers that a part's music starts with. Only a retake's can be more than 1.
import ./beats { max_beats }
import ./note_reader { max_phrases }

pub type CycleNumber = Int where 1 <= it <= max_beats
pub type PhraseNumber = Int where 1 <= it <= max_phrases

pub data Start { cycle: CycleNumber = 1, phrase: PhraseNumber = 1 }

pub spec fn Start.is_shown_by(self, line: [u8]) -> Bool {
  line.trim().cut(' ') is (number, some(music))
    and parsed_int(number) == some(Int(@cycle))
    and music.cut('[').1 is some(marked)
    and parsed_int(marked.cut(']').0.cut(':').0) == some(Int(@phrase))
}

// Reads the numbers from a first line of music, such as "3  [2: tacet] r:h ||". One that's damaged
// is taken for 1, and the reader then refuses the line for not having that number.
pub fn read(line: Str) -> Start {
  claim every shown: Start {
    if shown.is_shown_by(line) { result == shown }
  }

  (number, music) = line.trim().cut(' ')
  Start { cycle: cycle_in(number) else 1, phrase: first_phrase_in(music else "") else 1 }
}

fn cycle_in(number: Str) -> CycleNumber? { CycleNumber.of(try number.to_int()) }

fn first_phrase_in(music: Str) -> PhraseNumber? {
  mark = (try music.cut('[').1).cut(']').0
  PhraseNumber.of(try mark.cut(':').0.to_int())
}

expect read(each(" 3  [2] S [3] R ||", "3  [2: tacet] z")) == Start { cycle: 3, phrase: 2 }
expect read(each("", "[2] S", "0  [0]", "10001  [101]")) == Start {}
