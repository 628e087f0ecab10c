import unicode
import server/scenarios
import ./music/cycle
import ./music/instrument { Instrument }
import ./music/key { Key }
import ./music/legend { Legend }
import ./music/played { PlayedPhrase }
import ./music/samples
import ./music/scale { Swara }
import ./music/sheet { Sheet }
import ./scenes {
  Studio, dots, enter, furnished_session, ok, sargam, session_with_flute, sign_up, sounds_in,
  studio_with, violin, with_server,
}

with scenarios

test "every part reads back to the same music, even after the session has changed" {
  with_server(() => {
    ann = sign_up("ann")
    session = furnished_session(ann)
    melody = enter(ann, session, "Opening", ["M/ z(7/3)", "S^^"])
    parts = ["clarinet/letters", "clarinet/sargam", "voice/letters", "voice/sargam"].map(
      path => ann.get("{melody}/parts/{path}").body
    )

    _ = ok(ann.put("{session}/home", `{"home":"A3"}`))
    _ = ok(ann.put("{session}/scales/mohanam", `{"notes":"S M2"}`))
    _ = ok(ann.put("{session}/styles/sargam", sargam.replace("1/2", "1/3")))
    for at, text in parts {
      reading = ann.post("/readings", text, :text)
      expect reading.json_at("phrases.0.notes")
        == `[{"sounds":"F4","beats":"1/2","outside_scale":true,"unplayable":false},`
          + `{"sounds":"rest","beats":"7/3","outside_scale":false,"unplayable":false}]`

      is_clarinet = at < 2
      expect reading.int_at("phrases.1.octaves_moved") == if is_clarinet { 0 } else { -1 }
      expect reading.text_at("phrases.1.notes.0.sounds") == if is_clarinet { "C6" } else { "C5" }
    }
  })
}

test "a reading says which phrases are tacet, and a phrase of rests needn't be" {
  with_server(() => {
    ann = sign_up("ann")
    melody = enter(ann, furnished_session(ann), "Opening", ["z", "z"])
    text = ann.get("{melody}/parts/voice/sargam").body.replace("[2]", "[2: tacet]")
    reading = ann.post("/readings", text, :text)
    expect reading.json_at("phrases.0.tacet") == "false"
    expect reading.json_at("phrases.1.tacet") == "true"
    expect reading.int_at("phrases.1.octaves_moved") == 0
  })
}

test "a damaged part is refused, saying where" {
  with_server(() => {
    ann = sign_up("ann")
    melody = enter(ann, furnished_session(ann), "Opening", ["S R"])
    text = ann.get("{melody}/parts/voice/sargam").body
    for (good, bad, code) in [
      ("Names:", "Notes:", "bad_legend"),
      ("1  [1]", "2  [1]", "bad_cycle_number"),
      ("[1]", "[2]", "bad_phrase_mark"),
      ("[1]", "[1: tacet]", "pitch_in_tacet"),
      ("[1] S", "[1] X", "unknown_word"),
      ("[1] S R", "[1] S", "bad_length"),
    ] {
      expect ann.post("/readings", text.replace(good, bad), :text).text_at("error") == code
    }
  })
}

test "a part reads back after an editor has joined its letters and dots" {
  with_server(() => {
    ann = sign_up("ann")
    session = furnished_session(ann)
    _ = ok(ann.put("{session}/styles/dots", dots))
    _ = ok(ann.put("{session}/instruments/violin", violin))
    text = ann.get("{enter(ann, session, "Opening", ["D. S S^ R^"])}/parts/violin/dots").body
    expect text.contains("[1] D\u{323} S S\u{307} R\u{307} |")
    for sent in [text, unicode.nfc(text)] {
      expect sounds_in(ok(ann.post("/readings", sent, :text))) == "A3 C4 C5 D5"
    }
  })
}

test "a part that was changed by hand is flagged by its own range and scale" {
  with_server(() => {
    ann = sign_up("ann")
    melody = enter(ann, session_with_flute(ann), "A", ["S R G P"], cycle: "4")
    text = ann.get("{melody}/parts/flute/letters").body
    changed = text.replace("1  [1] C4 D4 E4 G4 ||", "1  [1] C4 F3 E4?! G4 ||")
    expect sounds_in(ann.post("/readings", changed, :text)) == "C4 F3?! E4 G4"

    no_range = changed.replace("Range: C4 to C7, sounding\n", "")
    expect sounds_in(ann.post("/readings", no_range, :text)) == "C4 F3? E4! G4"
  })
}

test "a transposing instrument's part is flagged by what it sounds" {
  with_server(() => {
    ann = sign_up("ann")
    melody = enter(ann, session_with_flute(ann), "A", ["S R G P"], cycle: "4")
    text = ann.get("{melody}/parts/clarinet/letters").body
    changed = text.replace("1  [1] D4 E4 F#4 A4 ||", "1  [1] E3 D3 F4 A4 ||")
    expect sounds_in(ann.post("/readings", changed, :text)) == "D3 C3! Eb4? G4"
  })
}

test "a changed Scale line flags Western names, and gives syllables other pitches" {
  with_server(() => {
    Studio { ann, melody, .. } = studio_with(["S R G P"])
    for (style, sounds) in [("letters", "C4 D4 E4? G4"), ("sargam", "C4 D4 Eb4 G4")] {
      text = ann.get("{melody}/parts/flute/{style}").body.replace("R2 G3", "R2 G2")
      expect sounds_in(ann.post("/readings", text, :text)) == sounds
    }
  })
}

test "a Range line is read wherever it is among the top lines, but can't be given twice" {
  with_server(() => {
    Studio { ann, melody, .. } = studio_with(["S R G P"])
    (text, line) = (ann.get("{melody}/parts/flute/letters").body, "Range: C4 to C7, sounding\n")
    moved = text.replace(line, "").replace("4 beats\n", "4 beats\nRange: Db4 to Fb4\n")
    expect sounds_in(ann.post("/readings", moved, :text)) == "C4! D4 E4 G4!"

    refusal = ann.post("/readings", text.replace(line, line.repeat(2)), :text)
    expect refusal.status() == 400 and refusal.text_at("error") == "bad_legend"
  })
}

test "a part with several faults is refused for its legend, then its music, then its length" {
  with_server(() => {
    Studio { ann, melody, .. } = studio_with(["S R G P"])
    var text = ann.get("{melody}/parts/flute/letters").body
    for (good, bad, code) in [
      ("Length: 4 beats", "Length: long", "bad_length"),
      ("D4", "X4", "unknown_word"),
      ("Cycle: 4\n", "", "bad_legend"),
    ] {
      text = text.replace(good, bad)
      refusal = ann.post("/readings", text, :text)
      expect refusal.status() == 400 and refusal.text_at("error") == code
    }
  })
}

// The notes are at and around the range's ends, so that both sides of each are tried.
type Near = Int where -12 <= it <= 12
data Scribble { from_top: Bool, by: Near?, has_query: Bool, has_bang: Bool }

fn Scribble.note(self, instrument: Instrument) -> PlayedNote {
  length = beats.ticks_per_beat
  by = @by else return PlayedNote { sounding: none, length }
  end = if @from_top { instrument.highest } else { instrument.lowest }
  PlayedNote { sounding: end + by, length, is_outside_scale: @has_query, is_unplayable: @has_bang }
}

test "a reading flags exactly the notes outside its part's range and scale, whatever is printed" (
  scribbles: [[Scribble; 4]; 2],
  instrument: Instrument,
  swaras: List<Swara>,
  home: pitch.Pitch,
) {
  Instrument { lowest, highest, transposition } = instrument
  (low, high, scale) = (pitch.name(lowest), pitch.name(highest), samples.scale_of(swaras))
  phrases = List.filled_by(2, at => {
    PlayedPhrase { mark: :plays(at), notes: scribbles[at].map(drawn => drawn.note(instrument)) }
  })

  for style in samples.styles() {
    key = Key { kind: style.kind, scale, home, transposition }
    text = Sheet { legend: Legend { style, key, cycle: cycle.of("3") }, phrases }.text([], [])
    for (above, is_understood) in [
      ("Range: {low} to {high}, sounding\n", true),
      ("Range:{low}  to {high} ,sounding \r\n", true),
      ("Range: {low} to {high}\n", true),
      ("Range: {high} to {low}, sounding\n", lowest == highest),
      ("Range: {low} to {high}, written\n", false),
      ("Range: {low} to H7, sounding\n", false),
      ("Range: {low} and up\n", false),
      ("Range:\n", false),
      ("", false),
    ] {
      expected = phrases.map(phrase => phrase.notes.map(note => {
        sounding = note.sounding else return view(note)
        is_out_of_range = sounding < lowest or sounding > highest
        NoteView {
          sounds: pitch.name(sounding),
          beats: "1",
          outside_scale: scale.swaras.all(swara => (sounding - home - swara.semitones) % 12 != 0),
          unplayable: if is_understood { is_out_of_range } else { note.is_unplayable },
        }
      }))

      expect (above, reading_of(above + text).phrases.map(phrase => phrase.notes))
        == (above, expected)
    }
  }
}
