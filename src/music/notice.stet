// The notices under a part. They explain each flag in words, so that one can't be missed, and tell
// of each note that a retake cuts short, since the music only shows what's left of it.
import ./beats { ticks_per_beat }
import ./heading
import ./instrument { Instrument }
import ./legend { Legend }
import ./pitch
import ./placed { Place, Placed }
import ./played { PlayedNote, PlayedPhrase }
import ./retake { Stretch }
import ./sheet
import ./text_lemmas
import ./word { Word }

// The last two hold how many of the note's ticks the retake leaves out.
pub type Remark = too_high | too_low | outside_scale | began_before(Size) | held_after(Size)

// A note that's held into a retake has the place where the retake starts.
pub data Notice { place: Place, sounding: Int, remark: Remark }

spec fn Notice.is_about(
  self,
  it: Placed<PlayedNote>,
  printed: Stretch,
  instrument: Instrument,
) -> Bool {
  Stretch { from, to } = printed
  (start, end) = (it.place.at, it.place.at + it.note.length)
  start < to
    and from < end
    and @place.phrase == it.place.phrase
    and @place.at == max(start, from)
    and it.note.sounding == some(@sounding)
    and match @remark {
      :too_high => @sounding > instrument.highest
      :too_low => @sounding < instrument.lowest
      :outside_scale => it.note.is_outside_scale
      :began_before(ticks) => start < from and start + ticks == from
      :held_after(ticks) => to < end and to + ticks == end
    }
}

spec fn is_played(it: Placed<PlayedNote>, whole: [PlayedPhrase]) -> Bool {
  Place { phrase, at } = it.place
  phrase < whole.size and any index in 0..whole[phrase].notes.size {
    it.note == whole[phrase].notes[index]
      and at
        == played.ticks_in(whole[..phrase]) + whole[phrase].notes[..index].sum(note => note.length)
  }
}

pub spec fn Notice.is_true(
  self,
  whole: [PlayedPhrase],
  printed: Stretch,
  instrument: Instrument,
) -> Bool {
  any it: Placed<PlayedNote> { is_played(it, whole) and @is_about(it, printed, instrument) }
}

// The notices for the stretch of the melody that's printed, with those for flags first.
pub fn all_in(whole: [PlayedPhrase], printed: Stretch, instrument: Instrument) -> List<Notice> {
  // Every notice that would be true is given, and no other.
  claim every notice: Notice {
    result.has(notice) == notice.is_true(whole, printed, instrument)
  }

  // A whole part has none for a note that's cut short.
  claim if printed == retake.whole_melody {
    every notice in result { notice.remark is :too_high | :too_low | :outside_scale }
  }

  Stretch { from, to } = printed
  var flags = List<Notice>(), cuts = List<Notice>()
  lists = whole.map(phrase => phrase.notes[..])
  prove every it: Placed<PlayedNote> { placed.is_in(it, lists) == is_played(it, whole) }
  notes = placed.notes_where(lists, it => it.place.at < to and from < it.place.at + it.note.length)
  for index, it in notes {
    invariant every notice: Notice {
      (flags.has(notice) or cuts.has(notice))
        == any done in 0..index { notice.is_about(notes[done], printed, instrument) }
    }

    sounding = it.note.sounding else continue
    (start, end) = (it.place.at, it.place.at + it.note.length)
    place = Place { ..it.place, at: max(start, from) }
    if sounding > instrument.highest { flags.push(Notice { place, sounding, remark: :too_high }) }
    if sounding < instrument.lowest { flags.push(Notice { place, sounding, remark: :too_low }) }
    if it.note.is_outside_scale {
      flags.push(Notice { place, sounding, remark: :outside_scale })
    }

    if start < from {
      cuts.push(Notice { place, sounding, remark: :began_before(from - start) })
    }

    if to < end {
      cuts.push(Notice { place, sounding, remark: :held_after(end - to) })
    }
  }

  flags + cuts
}

pub fn Notice.text(self, legend: Legend) -> Text {
  claim sheet.can_go_below(result)

  subject = @subject(legend)
  match @remark {
    :too_high => "! {subject} is too high to play (it sounds {pitch.name(@sounding)})."
    :too_low => "! {subject} is too low to play (it sounds {pitch.name(@sounding)})."
    :outside_scale => "? {subject} is outside the scale."
    :began_before(ticks) => "* {subject} began {heading.length_text(ticks)} before the retake."
    :held_after(ticks) => "* {subject} is held {heading.length_text(ticks)} after the retake."
  }
}

// Names the note and its place.
fn Notice.subject(self, legend: Legend) -> Text {
  claim text_lemmas.is_line(result)

  name =
    word.write(Word { sound: :pitch(@sounding), length: ticks_per_beat }, legend.style, legend.key)
  "Phrase {@place.phrase + 1}, {legend.cycle.place(@place.at)}: {name}"
}
