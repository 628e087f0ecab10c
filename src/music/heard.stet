// What a run of words and bar lines means. Only proofs use this: the reader is proved to give
// exactly this meaning, and the writer to write words that have it.
import ./beats { Length, max_ticks }
import ./legend { Legend }
import ./note_reader { max_notes, max_phrases }
import ./played { PlayedNote }
import ./text_lemmas { is_word }
import ./word

// The music so far, and its length in ticks. A step returns none if its text has to be refused.
pub spec data Heard { at: Size = 0, phrases: List<List<PlayedNote>> = [], note_count: Int = 0 }

// Its totals are right, and it's within a melody's limits. Each step keeps that true.
pub spec fn Heard.adds_up(self) -> Bool {
  @at == @phrases.sum(notes => notes.sum(note => note.length))
    and @note_count == @phrases.sum(notes => notes.size)
    and @at <= max_ticks
    and @note_count <= max_notes
    and @phrases.size <= max_phrases
}

pub spec fn Heard.with_phrase(self) -> Heard? {
  claim if @adds_up() and result is some(later) { later.adds_up() }

  if @phrases.size < max_phrases { Heard { ..self, phrases: @phrases + [[]] } } else { none }
}

pub spec fn Heard.with_note(self, note: PlayedNote) -> Heard? {
  claim if @adds_up() and result is some(later) { later.adds_up() }

  notes = try @phrases.last()
  if @note_count == max_notes or @at + note.length > max_ticks { return none }
  Heard {
    at: @at + note.length,
    phrases: @phrases[..@phrases.size - 1] + [notes + [note]],
    note_count: @note_count + 1,
  }
}

pub spec fn Heard.with_whole_phrase(self, notes: [PlayedNote]) -> Heard? {
  (at, note_count) = (@at + notes.sum(note => note.length), @note_count + notes.size)
  if @phrases.size >= max_phrases or note_count > max_notes or at > max_ticks { return none }
  Heard { at, phrases: @phrases + [notes], note_count }
}

// A hold lengthens the phrase's last note, and changes nothing else about it.
pub spec fn Heard.with_hold(self, length: Length) -> Heard? {
  claim if @adds_up() and result is some(later) { later.adds_up() }

  notes = try @phrases.last()
  last = try notes.last()
  if @at + length > max_ticks or last.length + length > max_ticks { return none }
  held = notes[..notes.size - 1] + [PlayedNote { ..last, length: last.length + length }]
  Heard { ..self, at: @at + length, phrases: @phrases[..@phrases.size - 1] + [held] }
}

pub spec fn Heard.after_token(self, token: [u8], legend: Legend) -> Heard? {
  opaque
  if token == "|" {
    return if legend.cycle.bar_at(@at) is none { none } else { self }
  }

  if token == "||" {
    return if legend.cycle.bar_at(@at) is some(:cycle_end) { self } else { none }
  }

  @after_word(token, legend)
}

// Returns the word, and whether it's flagged as outside the scale and as unplayable.
pub spec fn without_flags(token: [u8]) -> ([u8], Bool, Bool) {
  playable = token[..token.size - Int(token.ends_with("!"))]
  is_outside_scale = playable.ends_with("?")
  (playable[..playable.size - Int(is_outside_scale)], is_outside_scale, token.ends_with("!"))
}

pub spec fn Heard.after_word(self, token: [u8], legend: Legend) -> Heard? {
  (plain, is_outside_scale, is_unplayable) = without_flags(token)
  found = try word.meaning(plain, legend.style, legend.key)
  match found.sound {
    :pitch(sounding) =>
      @with_note(PlayedNote { sounding, length: found.length, is_outside_scale, is_unplayable })
    _ if is_unplayable or is_outside_scale => none
    :rest => @with_note(PlayedNote { sounding: none, length: found.length })
    :hold => @with_hold(found.length)
  }
}

pub spec fn Heard.after(self, tokens: [[u8]], legend: Legend) -> Heard? {
  decreases tokens.size
  claim if result is some(later) { later.phrases.size == @phrases.size }
  claim if @adds_up() and result is some(later) { later.adds_up() }

  last = tokens.last() else return self
  (try @after(tokens[..tokens.size - 1], legend)).after_token(last, legend)
}

pub proof fn one_after_another(start: Heard, first: [[u8]], second: [[u8]], legend: Legend) {
  decreases second.size
  claim start.after(first + second, legend) == match start.after(first, legend) {
    some(between) => between.after(second, legend)
    none => none
  }

  if not second.is_empty() {
    one_after_another(start, first, second[..second.size - 1], legend)
  }
}

// How many cycles have ended, going by the double bars. It's none if one doesn't end the next
// cycle.
pub spec fn Heard.cycles_ended(self, tokens: [[u8]], legend: Legend) -> Int? {
  decreases tokens.size

  ticks = legend.cycle.ticks()
  last = tokens.last() else return @at / ticks
  earlier = try @cycles_ended(tokens[..tokens.size - 1], legend)
  if last != "||" { return earlier }
  at = (try @after(tokens, legend)).at
  if at % ticks == 0 and at / ticks == earlier + 1 { earlier + 1 } else { none }
}

// Whether every cycle that ends has one double bar, which is where a part starts a new line.
pub spec fn Heard.is_barred(self, tokens: [[u8]], legend: Legend) -> Bool {
  @after(tokens, legend) is some(end)
    and @cycles_ended(tokens, legend) == some(end.at / legend.cycle.ticks())
}

// Whether it would stay in one piece on a line of a part.
pub spec fn is_token(text: [u8]) -> Bool { is_word(text) and not text.has('[') }

pub spec fn Heard.is_whole(self) -> Bool {
  not @phrases.is_empty() and every notes in @phrases { not notes.is_empty() }
}

spec fn Heard.pitches(self) -> [Int] {
  @phrases.flat_map(notes => notes.filter_map(note => note.sounding))
}

spec fn pitches_named(token: [u8], legend: Legend) -> [Int] {
  if token == "|" or token == "||" { return [] }
  found = word.meaning(without_flags(token).0, legend.style, legend.key)
  if found?.sound is some(:pitch(sounding)) { [sounding] } else { [] }
}

// Each word that names a pitch gives that pitch, once and in order. No flag, bar line, hold or
// neighboring note has any say in it.
pub proof fn no_pitch_is_lost_or_changed(start: Heard, tokens: [[u8]], legend: Legend) {
  decreases tokens.size
  claim if start.after(tokens, legend) is some(end) {
    end.pitches() == start.pitches() + tokens.flat_map(token => pitches_named(token, legend))
  }

  if tokens.last() is some(last)
      and start.after(tokens[..tokens.size - 1], legend) is some(before) {
    no_pitch_is_lost_or_changed(start, tokens[..tokens.size - 1], legend)
    prove if before.after_token(last, legend) is some(end) {
      end.pitches() == before.pitches() + pitches_named(last, legend)
    } by {
      unfold before.after_token(last, legend)
    }
  }
}
