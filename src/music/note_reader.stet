// Reads words and bar lines into notes. A copyist's entry and a printed part both come through
// here.
import ./beats { Length, max_ticks }
import ./cycle { Bar }
import ./heard { Heard, one_after_another }
import ./legend { Legend }
import ./played { PlayedNote }
import ./word

pub const max_phrases = 100
pub const max_notes = 2_000

pub table Problem | reason: Literal {
  unknown_word    | "this isn't a note, a rest or a hold in this style"
  nothing_to_hold | "a phrase can't start with a hold"
  misplaced_bar   | "this bar line isn't where the cycle has one"
  outside_phrase  | "this comes before the first phrase's mark"
  empty_phrase    | "the phrase has no notes"
  no_phrases      | "a melody needs a phrase"
  too_far         | "a note is more than 127 semitones from the home note"
  too_long        | "a melody has at most 100 phrases, 2,000 notes and 10,000 beats"
}

// Phrases and words are counted from 1. Word 0 stands for the whole phrase.
pub data Misread { phrase: Int, word: Int = 0, problem: Problem }

pub type NoteReader {
  pub readonly legend: Legend,
  pub readonly at: Size = 0,  // in ticks
  phrases: List<List<PlayedNote>> = [],
  note_count: Int = 0,
  words_in_phrase: Int = 0,
}

pub fn NoteReader.new(legend: Legend) -> NoteReader { NoteReader { legend } }

pub spec fn NoteReader.heard(self) -> Heard {
  Heard { at: @at, phrases: @phrases, note_count: @note_count }
}

pub fn NoteReader.begin_phrase(edit self) {
  claim (old self).heard().with_phrase() == if succeeds { some(@heard()) } else { none }

  @phrases.push([])
  @words_in_phrase = 0
  if @phrases.size > max_phrases { fail @misread(:too_long) }
}

pub fn NoteReader.read(edit self, text: Str) {
  claim (old self).heard().after(text.word_list(), @legend)
    == if succeeds { some(@heard()) } else { none }
  claim identical(@legend, old @legend)

  spec var done: List<List<u8>> = []
  for token in text.words() {
    invariant done + _rest.remaining() == text.word_list() and identical(@legend, old @legend)
    invariant (old self).heard().after(done, @legend) == some(@heard())

    spec done += [token]
    proof one_after_another((old self).heard(), done, text.word_list()[done.size..], @legend)
    @words_in_phrase += 1
    match Bar.all.first_where(bar => bar.sign == token) {
      some(bar) => @check_bar(bar)
      none => @read_word(token)
    }
  }
}

pub fn NoteReader.finish(self) -> List<List<PlayedNote>> {
  claim succeeds == @heard().is_whole()
  claim if succeeds { result == @heard().phrases }

  if @phrases.is_empty() { fail Misread { phrase: 1, problem: :no_phrases } }
  if @phrases.find_where(notes => notes.is_empty()) is some(at) {
    fail Misread { phrase: at + 1, problem: :empty_phrase }
  }

  @phrases
}

// Bar lines are optional, but one in the wrong place means that a duration before it is wrong. A
// single bar may end a cycle too, as it does in Western music.
fn NoteReader.check_bar(self, bar: Bar) {
  expected = @legend.cycle.bar_at(@at) else fail @misread(:misplaced_bar)
  if bar is :cycle_end and expected is not :cycle_end { fail @misread(:misplaced_bar) }
}

fn NoteReader.read_word(edit self, token: Str) {
  claim (old self).heard().after_word(token, @legend)
    == if succeeds { some(@heard()) } else { none }

  if @phrases.is_empty() { fail @misread(:outside_phrase) }
  playable = token.trim_suffix("!")
  plain = playable.trim_suffix("?")
  found = word.read(plain, @legend.style, @legend.key) else fail @misread(:unknown_word)
  if found.length > max_ticks - @at { fail @misread(:too_long) }
  if found.sound is not :pitch(_) and plain != token { fail @misread(:unknown_word) }

  match found.sound {
    :hold => @lengthen(found.length)
    :rest => @add(PlayedNote { sounding: none, length: found.length })
    :pitch(sounding) => @add(PlayedNote {
      sounding,
      length: found.length,
      is_outside_scale: plain != playable,
      is_unplayable: playable != token,
    })
  }

  @at += found.length
}

fn NoteReader.add(edit self, note: PlayedNote) {
  if @note_count == max_notes { fail @misread(:too_long) }
  @note_count += 1
  @phrases[@phrases.size - 1].push(note)
}

fn NoteReader.lengthen(edit self, length: Length) {
  current = @phrases.size - 1
  last = Size.of(@phrases[current].size - 1) else fail @misread(:nothing_to_hold)
  @phrases[current][last].length += length
}

fn NoteReader.misread(self, problem: Problem) -> Misread {
  Misread { phrase: @phrases.size, word: @words_in_phrase, problem }
}
