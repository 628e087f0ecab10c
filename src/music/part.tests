import ./entry { Entry }
import ./instrument { Transposition }
import ./played { PlayedNote }
import ./samples { Step, letters, sargam }
import ./style
import ./word
import ./beats
import ./phrase_mark

fn part_for(instrument: Instrument, style: Style) -> Part {
  entry = Entry {
    style: sargam(),
    scale: scale.of("S R2 G3 P D2"),
    home: 60,
    cycle: cycle.of("4+2+2"),
  }

  phrases = entry.read(["G , G/ R/ S | M P", "D. S || , , z", "P. | G' S'(1/3) D(2/3) | P ,"])
  Part {
    phrases,
    cycle: entry.cycle,
    scale: entry.scale,
    home: 60,
    instrument,
    share: :everything,
    style,
  }
}

test "a clarinet's part is written a tone higher" {
  clarinet = Instrument { lowest: 50, highest: 94, transposition: -2 }
  expect part_for(clarinet, letters()).text(["Melody: Opening"]) == """
    Melody: Opening
    Range: D3 to Bb6, sounding
    Home: C4 (your written D4)
    Transposition: -2
    Scale: S R2 G3 P D2
    Cycle: 4+2+2
    Notation: western
    Names: C D E F G A B
    Signs: # = sharp   b = flat   r = rest   ~ = hold
    Beats: :w = 4   :h = 2   :q. = 3/2   :e = 1/2
    Length: 16 beats

    1  [1] F#4:h F#4:e E4:e D4 | G4? A4 | [2] B3 D4 ||
    2  ~:h r [3] A3 | F#5 D5(1/3) B4(2/3) | A4:h ||

    ? Phrase 1, cycle 1, beat 5: G4 is outside the scale.

    """
}

test "a narrow instrument's part has one phrase moved, and one that's reported" {
  expect part_for(Instrument { lowest: 60, highest: 74 }, sargam()).text([]).ends_with("""
    1  [1] G , G/ R/ S | M? P | [2: moved up 1 octave] D S' ||
    2  , , z [3] P.! | G'! S'(1/3) D(2/3) | P , ||

    ? Phrase 1, cycle 1, beat 5: M is outside the scale.
    ! Phrase 3, cycle 2, beat 4: P. is too low to play (it sounds G3).
    ! Phrase 3, cycle 2, beat 5: G' is too high to play (it sounds E5).

    """)
}

test "a part isn't read without its last line, even if that only holds a note" {
  whole = Part {
    ..part_for(Instrument { lowest: 0, highest: 127 }, sargam()),
    cycle: cycle.of("4"),
  }

  entry = Entry { style: whole.style, scale: whole.scale, home: whole.home, cycle: whole.cycle }
  text = Part { ..whole, phrases: entry.read(["S R G P(5)"]) }.text([])
  expect text.ends_with("\n1  [1] S R G P ||\n2  , , , , ||\n")
  expect sheet.read(text.trim_suffix("2  , , , , ||\n")) fails sheet.BadSheet.length
}

test "losing or repeating a line of music is always noticed" (steps: List<Step>) {
  whole = part_for(Instrument { lowest: 48, highest: 84 }, letters())
  text = Part { ..whole, phrases: samples.phrases_of(steps) }.text([])
  lines = text.lines()
  for at, line in lines {
    if line.trim().cut(' ').0.to_int() is none { continue }
    expect try_read((lines[..at] + lines[at + 1..]).join("\n")) is none
    expect try_read((lines[..at + 1] + lines[at..]).join("\n")) is none
    expect try_read(lines[..at].join("\n")) is none
  }
}

test "every part reads back to the music that was entered" (
  steps: List<Step>,
  home: Pitch,
  ends: (Pitch, Pitch),
  transposition: Transposition,
) {
  instrument = Instrument {
    lowest: min(ends.0, ends.1),
    highest: max(ends.0, ends.1),
    transposition,
  }

  for style in samples.styles() {
    for cycle in samples.cycles() {
      check_music(Part {
        ..part_for(instrument, style),
        phrases: samples.phrases_of(steps),
        cycle,
        home,
      })
    }
  }
}

test "a part has the phrases that it's given, and one rest for each of the others" (
  song: samples.Song,
  home: Pitch,
  cycle: Cycle,
) {
  (phrases, passages, instrument) = (song.phrases(), song.passages(), song.instrument())
  for style in samples.styles() {
    text =
      Part { ..part_for(instrument, style), phrases, cycle, home, share: :only(passages) }.text([])
    found = sheet.read(text).phrases
    expect found.size == phrases.size
    for at, phrase in phrases {
      passage = passages.first_where(given => given.from <= at + 1 <= given.to) else {
        rest = PlayedNote { sounding: none, length: phrase.notes.sum(note => note.length) }
        expect found[at].notes == [rest] and text.contains("[{at + 1}: tacet]")
        expect not text.contains("Phrase {at + 1},")
        continue
      }

      octaves = found[at].mark.octaves()
      heard = phrase.notes.map(note => note.offset.map(up => home + up + 12 * octaves))
      expect found[at].mark != :tacet and found[at].notes.map(note => note.sounding) == heard
      expect found[at].notes.map(note => note.length) == phrase.notes.map(note => note.length)
      if passage.octaves is some(chosen) and phrase.span is not none { expect octaves == chosen }
      expect text.count("! Phrase {at + 1},") == heard.count(
        note => note is some(sounding) and not instrument.lowest <= sounding <= instrument.highest
      )
    }
  }
}

test "there's a part in any style, scale and cycle that's accepted" (
  changes: [samples.Restyling; 24],
  swaras: List<scale.Swara>,
  cycle: Cycle,
  steps: List<Step>,
  home: Pitch,
  instrument: Instrument,
) {
  (phrases, scale) = (samples.phrases_of(steps), samples.scale_of(swaras))
  for start in samples.styles() {
    wanted = Part {
      phrases,
      cycle,
      scale,
      home,
      instrument,
      share: :everything,
      style: samples.restyled(start, changes),
    }

    check_music(wanted)
    check_notices(wanted)
  }
}

test "there's a part for the highest, lowest, shortest and longest notes" {
  (home, only_note): (Pitch, Pitch) = (each(0, 127), each(0, 127))
  instrument = Instrument { lowest: only_note, highest: only_note, transposition: each(-48, 48) }
  offsets: List<pitch.Offset> = [-127, -120, -113, 113, 120, 127]
  var phrases = offsets.map(offset => Phrase([phrase.Note { offset, length: 1 }]))
  phrases.push(Phrase([phrase.Note { offset: 0, length: beats.max_ticks - offsets.size }]))
  for start in [sargam(), letters()] {
    style = style.Signs { ..start, durations: [samples.mark(":", "32")] }
    whole = Part { ..part_for(instrument, style), phrases, cycle: cycle.of("32"), home }
    check_music(whole)
    for octaves in [-4, 4] {
      check_music(Part { ..whole, share: :only([share.Passage { from: 1, to: 7, octaves }]) })
    }

    silent = sheet.read(Part { ..whole, share: :only([]) }.text([]))
    expect silent.phrases.map(phrase => phrase.mark) == List.filled(7, phrase_mark.Mark.tacet)
  }
}

test "a Western part's heading and its music give the written home note one name" (
  swaras: List<scale.Swara>,
  drawn: Transposition,
) {
  for home in [0, 1, 59, 60, 61, 62, 63, 64, 65, 66, 67, 68, 69, 70, 126, 127] {
    for transposition in [0, drawn] {
      wanted = Part {
        ..part_for(Instrument { lowest: 0, highest: 127, transposition }, letters()),
        phrases: samples.phrases_of([]),  // This is just the home note.
        scale: samples.scale_of(swaras),
        home,
      }

      in_music = wanted.text([]).trim().cut_last(' ').1 else panic("a part has several words")
      expected = if transposition == 0 {
        Text(in_music)
      } else {
        "{pitch.name(home)} (your written {in_music})"
      }

      for style in [letters(), samples.solfege()] {
        expect Part { ..wanted, style }.text([]).lines()[1] == "Home: {expected}"
      }
    }
  }
}

// This works out what's expected from the spec's words, and not by `arrange`.
fn check_music(wanted: Part) {
  Part { phrases, scale, home, instrument, .. } = wanted
  text = wanted.text([])
  found = sheet.read(text).phrases
  expect found.size == phrases.size

  var unplayable = 0, outside = 0
  for at, phrase in phrases {
    expect found[at].notes.map(note => note.length) == phrase.notes.map(note => note.length)
    heard =
      phrase.notes.map(note => note.offset.map(up => home + up + 12 * found[at].mark.octaves()))
    expect found[at].notes.map(note => note.sounding) == heard
    unplayable += heard.count(
      note => note is some(sounding) and not instrument.lowest <= sounding <= instrument.highest
    )
    outside += heard.count(note => {
      note is some(sounding)
        and scale.swaras.all(swara => (sounding - home - swara.semitones) % 12 != 0)
    })
  }

  expect text.count("\n! ") == unplayable and text.count("!") == 2 * unplayable
  expect text.count("\n? ") == outside and text.count("?") == 2 * outside
}

test "each notice gives its note's phrase, place, name and fault" (
  steps: List<Step>,
  home: Pitch,
  instrument: Instrument,
  cycle: Cycle,
) {
  for style in samples.styles() {
    check_notices(Part {
      ..part_for(instrument, style),
      phrases: samples.phrases_of(steps),
      cycle,
      home,
    })
  }
}

// A notice has to name its note in the player's own notation, so the name is read and not compared.
fn check_notices(wanted: Part) {
  Part { phrases, cycle, scale, home, instrument, share: _, style, retake: _ } = wanted
  text = wanted.text([])
  found = sheet.read(text)
  var notices = text.lines().filter(line => line.get(0) is some('!' | '?')).reversed(), at = 0
  for index, phrase in phrases {
    for note in phrase.notes {
      place = "Phrase {index + 1}, {samples.counted_place(at, cycle.sections.sum())}"
      at += note.length
      sounding = home + (note.offset else continue) + 12 * found.phrases[index].mark.octaves()
      sounds = "(it sounds {pitch.name(sounding)})"
      is_outside = scale.swaras.all(swara => (sounding - home - swara.semitones) % 12 != 0)
      for (is_due, flag, fault) in [
        (sounding > instrument.highest, "!", "is too high to play {sounds}."),
        (sounding < instrument.lowest, "!", "is too low to play {sounds}."),
        (is_outside, "?", Text("is outside the scale.")),
      ] {
        if not is_due { continue }
        line = notices.pop() else "no notice"
        (subject, rest) = line.cut_text(": ")
        (name, said) = (rest else "").cut(' ')
        expect subject == "{flag} {place}" and said == fault
        expect word.read(name, style, found.legend.key)?.sound == :pitch(sounding)
      }
    }
  }

  expect notices == []
}

// A part's lines of music, and its notices.
fn below_heading(text: Str) -> (List<Text>, List<Text>) {
  blocks = text.split_text("\n\n").map(block => block.lines().map(line => Text(line)))
  (blocks[1], blocks.get(2) else [])
}

test "a retake that starts in a held note names it, with its phrase's mark and its notices" {
  usual = part_for(Instrument { lowest: 60, highest: 74 }, sargam())
  entry = Entry { style: usual.style, scale: usual.scale, home: 60, cycle: cycle.of("2") }
  text = Part {
    ..usual,
    phrases: entry.read(["S", "M M(4) M(5) G"]),
    cycle: entry.cycle,
    share: :only([share.Passage { from: 2, to: 2, octaves: 1 }]),
    retake: Retake { first: 3, last: 4, total: 6 },
  }.text([])

  expect text.ends_with("""
    Retake: cycles 3 to 4 of 6
    Length: 4 beats

    3  [2: moved up 1 octave] M'?! , ||
    4  M'?! , ||

    ! Phrase 2, cycle 3, beat 1: M' is too high to play (it sounds F5).
    ? Phrase 2, cycle 3, beat 1: M' is outside the scale.
    ! Phrase 2, cycle 4, beat 1: M' is too high to play (it sounds F5).
    ? Phrase 2, cycle 4, beat 1: M' is outside the scale.
    * Phrase 2, cycle 3, beat 1: M' began 2 beats before the retake.
    * Phrase 2, cycle 4, beat 1: M' is held 3 beats after the retake.

    """)
}

// The notices that account for each beat that a retake's notes lack, when they're compared one by
// one with the whole part's.
fn lost_beats(whole: Sheet, retake: Sheet) -> List<Text> {
  Legend { style, key, cycle } = whole.legend
  from = (retake.start.cycle - 1) * cycle.ticks()
  var printed = retake.phrases.flat_map(phrase => phrase.notes).reversed()
  var lines = List<Text>(), end = 0
  for index, phrase in whole.phrases {
    for note in phrase.notes {
      end += note.length
      if end <= from { continue }
      kept = printed.pop() else return lines
      sounding = note.sounding else continue
      before = max(from - (end - note.length), 0)
      after = note.length - before - kept.length
      place = samples.counted_place(end - note.length + before, cycle.sections.sum())
      name = word.write(word.Word { sound: :pitch(sounding), length: 10_080 }, style, key)
      for (ticks, verb, side) in [(before, "began", "before"), (after, "is held", "after")] {
        if ticks == 0 { continue }
        count = "{beats.text(ticks)} beat{if ticks > 10_080 { "s" } else { "" }}"
        lines.push("* Phrase {index + 1}, {place}: {name} {verb} {count} {side} the retake.")
      }
    }
  }

  lines
}

// Checks a retake against the text of the whole part, and not by `Retake.excerpt`.
fn check_retake(wanted: Part, ends: (u8, u8)) {
  whole = wanted.text([])
  (lines, notices) = below_heading(whole)
  (one, other) = (ends.0 % lines.size + 1, ends.1 % lines.size + 1)
  (first, last) = (min(one, other), max(one, other))
  text = Part { ..wanted, retake: Retake { first, last, total: lines.size } }.text([])
  (own_lines, own_notices) = below_heading(text)
  expect notices.all(line => not line.starts_with("*"))
  expect text.cut_text("\nRetake: ").0 == whole.cut_text("\nLength: ").0

  // The first line has the mark of the phrase that's under way, and then differs by one word at
  // most.
  expect own_lines[1..] == lines[first..last]
  (number, music) = lines[first - 1].cut_text("  [")
  (own_number, own_music) = own_lines[0].cut(']')
  if music is not none and number.trim() == "{first}" {
    expect own_lines[0] == lines[first - 1]
  } else {
    mark = (lines[..first - 1].join("").cut_last('[').1 else "").cut(']').0
    expect own_number.trim() == "{first}  [{mark}"
    expect (own_music else "").words().list()[1..] == lines[first - 1].words().list()[2..]
  }

  // It starts with the note that's sounding there, which has its notices even if it began earlier.
  var at = 0, due = List<Text>()
  from = (first - 1) * wanted.cycle.ticks()
  found = sheet.read(text)
  for index, phrase in sheet.read(whole).phrases {
    for note in phrase.notes {
      if at <= from < at + note.length {
        expect PlayedNote { ..found.phrases[0].notes[0], length: note.length } == note
        began = "Phrase {index + 1}, {samples.counted_place(at, wanted.cycle.sections.sum())}:"
        resumes = "Phrase {index + 1}, cycle {first}, beat 1:"
        if at < from {
          due = notices
            .filter(line => line.contains(began))
            .map(line => line.replace(began, resumes))
        }
      }

      at += note.length
    }
  }

  for cycle in first..=last {
    due.append(notices.filter(line => line.contains(", cycle {cycle},")))
  }

  expect own_notices == due + lost_beats(sheet.read(whole), found)

  for lost in own_lines { expect try_read(text.replace("\n{lost}\n", "\n")) is none }
}

test "a retake has the whole part's lines and notices for its cycles, and tells of each note that it cuts" (
  steps: List<Step>,
  home: Pitch,
  instrument: Instrument,
  ends: (u8, u8),
) {
  for at, cycle in samples.cycles() {
    usual = part_for(instrument, samples.styles()[at])
    check_retake(Part { ..usual, phrases: samples.phrases_of(steps), cycle, home }, ends)
  }
}

test "so does a retake of a scored melody" (song: samples.Song, ends: (u8, u8)) {
  for cycle in samples.cycles() {
    usual = part_for(song.instrument(), letters())
    check_retake(
      Part { ..usual, phrases: song.phrases(), cycle, share: :only(song.passages()) },
      ends,
    )
  }
}
