// Reads a part as sheet.stet does, and then works out its flags afresh. The printed ones can't be
// trusted, since the part may have been changed by hand.
import ./instrument { Instrument }
import ./key { Key }
import ./played { PlayedNote, PlayedPhrase }
import ./sheet { Sheet, try_read }

// Whether `found` is the printed note, flagged by that key's scale and by the range if there is
// one.
spec fn is_checked(found: PlayedNote, printed: PlayedNote, key: Key, stated: Instrument?) -> Bool {
  sounding = printed.sounding else return found == printed
  found.sounding == some(sounding)
    and found.length == printed.length
    and found.is_outside_scale
      == (every swara in key.scale.swaras { (sounding - key.home - swara.semitones) % 12 != 0 })
    and found.is_unplayable == match stated {
      some(ends) => sounding < ends.lowest or sounding > ends.highest
      none => printed.is_unplayable
    }
}

spec fn is_checked_phrase(
  found: PlayedPhrase,
  printed: PlayedPhrase,
  key: Key,
  stated: Instrument?,
) -> Bool {
  found.mark == printed.mark
    and found.notes.size == printed.notes.size
    and every at in 0..printed.notes.size {
      is_checked(found.notes[at], printed.notes[at], key, stated)
    }
}

pub fn read(text: Str) -> Sheet {
  // No part is refused for its range or its flags, and nothing but the flags differs from what's
  // printed.
  claim succeeds == (try_read(text) is not none)
  claim if succeeds {
    try_read(text) is some(printed)
      and result.legend == printed.legend
      and result.start == printed.start
      and result.instrument == printed.instrument
      and result.phrases.size == printed.phrases.size
      and every at in 0..printed.phrases.size {
        is_checked_phrase(
          result.phrases[at],
          printed.phrases[at],
          printed.legend.key,
          printed.instrument,
        )
      }
  }

  printed = sheet.read(text)
  phrases = printed.phrases.map(phrase => PlayedPhrase {
    mark: phrase.mark,
    notes: phrase.notes.map(note => checked(note, printed.legend.key, printed.instrument)),
  })

  Sheet { ..printed, phrases }
}

fn checked(note: PlayedNote, key: Key, stated: Instrument?) -> PlayedNote {
  claim is_checked(result, note, key, stated)

  sounding = note.sounding else return note
  PlayedNote {
    ..note,
    is_outside_scale: not key.scale.has(sounding - key.home),
    is_unplayable: stated.map(instrument => not instrument.can_play(sounding))
      else note.is_unplayable,
  }
}
