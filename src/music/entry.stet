// A melody as a copyist types it: one text for each phrase.
import ./beats { ticks_per_beat }
import ./cycle { Cycle }
import ./heard { Heard }
import ./key { Key }
import ./legend { Legend }
import ./note_reader { Misread, NoteReader }
import ./note_writer { NoteWriter }
import ./phrase { Note, Phrase, ticks_in }
import ./pitch { Offset, Pitch }
import ./played { PlayedNote, is_same_music }
import ./scale { Scale }
import ./style { Style }
import ./text_lemmas

// What the copyist's text is read against. Western names are at concert pitch.
pub data Entry { style: Style, scale: Scale, home: Pitch, cycle: Cycle }

fn Entry.legend(self) -> Legend {
  key = Key { kind: @style.kind, scale: @scale, home: @home, transposition: 0 }
  Legend { style: @style, key, cycle: @cycle }
}

pub fn Entry.home_name(self) -> Text { @legend().key.written_home() }

spec fn Entry.meaning(self, texts: [Text]) -> Heard? {
  decreases texts.size
  claim if result is some(typed) { typed.adds_up() and typed.phrases.size == texts.size }

  last = texts.last() else return Heard {}
  earlier = try @meaning(texts[..texts.size - 1])
  (try earlier.with_phrase()).after(last.word_list(), @legend())
}

proof fn a_refusal_is_final(entry: Entry, texts: [Text], count: Int) {
  require 0 <= count <= texts.size
  decreases texts.size
  claim if entry.meaning(texts[..count]) is none { entry.meaning(texts) is none }

  if count < texts.size { a_refusal_is_final(entry, texts[..texts.size - 1], count) }
}

// Whether `notes`, at this home note, have just the pitches and the lengths of `sounded`.
spec fn sound_like(notes: [Note], sounded: [PlayedNote], home: Int) -> Bool {
  notes.size == sounded.size
    and every at in 0..notes.size { is_same_music(sounded[at], notes[at], home, 0) }
}

spec fn are_near(sounded: [PlayedNote], home: Int) -> Bool {
  every note in sounded {
    if note.sounding is some(sounding) { home - 127 <= sounding <= home + 127 }
  }
}

// What's true of every melody that's accepted, and all that writing one relies on.
pub spec fn is_melody(phrases: [Phrase]) -> Bool {
  1 <= phrases.size <= 100
    and (every phrase in phrases { not phrase.notes.is_empty() })
    and phrases.sum(phrase => phrase.notes.size) <= 2_000
    and ticks_in(phrases) <= 10_000 * ticks_per_beat
}

pub fn Entry.read(self, texts: [Text]) -> List<Phrase> {
  // The phrases are exactly what the words mean, with no note added, dropped or corrected.
  claim if succeeds {
    @meaning(texts) is some(typed)
      and result.size == typed.phrases.size
      and every at in 0..result.size { sound_like(result[at].notes, typed.phrases[at], @home) }
  }

  // An entry is accepted exactly if it has a meaning, no phrase is empty, and no note is too far.
  claim succeeds
    == (@meaning(texts) is some(typed)
      and typed.is_whole()
      and every notes in typed.phrases { are_near(notes, @home) })

  claim if succeeds { is_melody(result) }

  var words = NoteReader(@legend())
  for at, text in texts {
    invariant identical(words.legend, @legend()) and @meaning(texts[..at]) == some(words.heard())

    proof a_refusal_is_final(self, texts, at + 1)
    words.begin_phrase()
    words.read(text)
  }

  var phrases = List<Phrase>()
  all_sounded = words.finish()
  for at, sounded in all_sounded {
    invariant phrases.size == at and every done in 0..at {
      sound_like(phrases[done].notes, all_sounded[done], @home)
        and are_near(all_sounded[done], @home)
    }

    invariant phrases.sum(phrase => phrase.notes.size)
      == all_sounded[..at].sum(earlier => earlier.size)
    invariant ticks_in(phrases)
      == all_sounded[..at].sum(earlier => earlier.sum(note => note.length))

    notes = from_home(sounded, @home) else fail Misread { phrase: at + 1, problem: :too_far }
    phrases.push(Phrase(notes))
  }

  phrases
}

// This isn't given the scale, so it has nothing to correct a note to.
fn from_home(sounded: [PlayedNote], home: Pitch) -> List<Note>? {
  claim (result is not none) == are_near(sounded, home)
  claim if result is some(notes) { sound_like(notes, sounded, home) }
  claim if result is some(notes) {
    notes.sum(note => note.length) == sounded.sum(note => note.length)
  }

  var notes = List<Note>()
  for note in sounded {
    offset: Offset? = if note.sounding is some(sounding) {
      try Offset.of(sounding - home)
    } else {
      none
    }

    notes.push(Note { offset, length: note.length })
  }

  notes
}

// Writes phrases so that `read` gives them back, for a copyist who has to correct one.
pub fn Entry.write(self, phrases: [Phrase]) -> List<Text> {
  // So a copyist who sends this back as it is changes no note.
  claim if is_melody(phrases) {
    @meaning(result) is some(typed)
      and typed.phrases.size == phrases.size
      and every at in 0..phrases.size { sound_like(phrases[at].notes, typed.phrases[at], @home) }
  }

  var words = NoteWriter(@legend()), texts = List<Text>()
  for at, phrase in phrases {
    invariant identical(words.legend, @legend()) and texts.size == at
    invariant if is_melody(phrases) {
      @meaning(texts) is some(typed)
        and typed.at == words.at
        and typed.at == ticks_in(phrases[..at])
        and typed.note_count == phrases[..at].sum(earlier => earlier.notes.size)
        and every done in 0..at { sound_like(phrases[done].notes, typed.phrases[done], @home) }
    }

    notes = played.at_home(phrase, @home, @scale)
    prove sound_like(phrase.notes, notes, @home)
      and every note in notes { note_writer.can_be_written(note) }
    prove notes.sum(note => note.length) == phrase.notes.sum(note => note.length)
    prove ticks_in(phrases[..at + 1]) <= ticks_in(phrases)
    prove phrases[..at + 1].sum(earlier => earlier.notes.size)
      <= phrases.sum(each => each.notes.size)
    tokens = words.write_phrase(notes)
    proof text_lemmas.words_rejoin(tokens)
    texts.push(tokens.join(" "))
  }

  texts
}
