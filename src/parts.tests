import server/scenarios { TestClient, kill, start }
import ./scenes {
  clarinetist, enter, entry_body, furnished_session, hire, ok, sign_up, singer, sounds_in, violin,
  with_server,
}

with scenarios

test "each player gets the same music in their own form, even after a crash" {
  with_server(() => {
    ann = sign_up("ann")
    session = furnished_session(ann)
    (joe, uma) = (hire(ann, session, "joe", clarinetist), hire(ann, session, "uma", singer))
    melody = enter(ann, session, "இளைய நிலா", ["S R G , | P M", "G' P' || S' ,"])
    kill()
    start([])

    sung = uma.get("{melody}/part")
    expect sung.header("content-type") == "text/plain; charset=utf-8"
    expect sung.body == """
      Session: ann's reel
      Melody: இளைய நிலா (revision 1)
      Instrument: voice
      Range: G3 to E5, sounding
      Home: C4
      Transposition: 0
      Scale: S R2 G3 P D2
      Cycle: 4+2+2
      Notation: syllables
      Names: S R G M P D N
      Signs: # = sharp   b = flat   z = rest   , = hold   ' = up   . = down
      Beats: / = 1/2
      Length: 10 beats

      1  [1] S R G , | P M? | [2: moved down 1 octave] G P ||
      2  S ,

      ? Phrase 1, cycle 1, beat 6: M is outside the scale.

      """

    played = joe.get("{melody}/part").body
    expect played.contains("\n1  [1] D4 E4 F#4:h | A4 G4? | [2] F#5 A5 ||\n2  D5:h\n")
    expect ann.get("{melody}/parts/clarinet/letters").body == played
  })
}

test "a player gets only their own part, and needs an instrument for it" {
  with_server(() => {
    ann = sign_up("ann")
    session = furnished_session(ann)
    pia = hire(ann, session, "pia", `{"role":"player"}`)
    melody = enter(ann, session, "Opening", ["S"])
    expect pia.get("{melody}/part").text_at("error") == "no_instrument"
    expect pia.get("{melody}/parts/voice/sargam").status() == 403
    expect ann.get("{melody}/parts/veena/sargam").status() == 404
  })
}

test "a player's instrument and style have to exist, and can't be deleted" {
  with_server(() => {
    ann = sign_up("ann")
    session = furnished_session(ann)
    _ = hire(ann, session, "uma", singer)
    for (name, field) in [("voice", "plays.instrument"), ("sargam", "plays.style")] {
      expect ann.put("{session}/crew/uma", singer.replace(name, "x")).text_at("field") == field
    }

    expect ann.delete("{session}/instruments/voice").status() == 409
    expect ann.delete("{session}/styles/sargam").status() == 409
    expect ann.delete("{session}/instruments/clarinet").status() == 204
  })
}

// Enters S R G P in that scale, at the home note C#4, and returns the melody's path.
fn melody_at_c_sharp(arranger: TestClient, notes: Str) -> Text {
  session = furnished_session(arranger)
  clarinet = `{"lowest":"G3","highest":"C7","transposition":-2}`
  _ = ok(arranger.put("{session}/home", `{"home":"C#4"}`))
  _ = ok(arranger.put("{session}/scales/raga", `{"notes":"NOTES"}`.replace("NOTES", notes)))
  _ = ok(arranger.put("{session}/instruments/violin", violin))
  _ = ok(arranger.put("{session}/instruments/clarinet", clarinet))
  body = entry_body("Opening", ["S R G P"]).replace("mohanam", "raga").replace("4+2+2", "4")
  "{session}/melodies/{ok(arranger.post("{session}/melodies", body)).text_at("id")}"
}

test "a part that's written in D flat calls its home note D flat" {
  with_server(() => {
    ann = sign_up("ann")
    melody = melody_at_c_sharp(ann, "S R2 G3 P D2")
    text = ann.get("{melody}/parts/violin/letters").body
    expect text.contains("[1] Db4 Eb4 F4 Ab4 ||") and text.contains("\nHome: Db4\n")
    for sent in [text, text.replace("Home: Db4", "Home: C#4")] {
      reading = ann.post("/readings", sent, :text)
      expect reading.text_at("home") == "C#4" and sounds_in(reading) == "C#4 Eb4 F4 Ab4"
    }

    expect ann.get("{melody}/parts/violin/sargam").body.contains("\nHome: C#4\n")
  })
}

test "an entry that's fetched in D flat calls its home note D flat" {
  with_server(() => {
    ann = sign_up("ann")
    melody = melody_at_c_sharp(ann, "S R2 G3 P D2")
    fetched = ann.get("{melody}?style=letters")
    expect fetched.text_at("entry.home") == "Db4"
    expect ann.put(melody, fetched.body).status() == 200

    in_syllables = ann.get("{melody}?style=sargam")
    expect in_syllables.json_at("entry.phrases") == `["S R G P ||"]`
    expect in_syllables.text_at("entry.home") == "C#4"
  })
}

test "a clarinet's part that's written in D sharp calls its written home note D sharp" {
  with_server(() => {
    ann = sign_up("ann")
    melody = melody_at_c_sharp(ann, "S R2 G2 M1 P D1 N2")
    played = ann.get("{melody}/parts/clarinet/letters").body
    expect played.contains("[1] D#4 E#4 F#4 A#4 ||")
    expect played.contains("\nHome: C#4 (your written D#4)\n")

    bowed = ann.get("{melody}/parts/violin/letters").body
    expect bowed.contains("[1] C#4 D#4 E4 G#4 ||") and bowed.contains("\nHome: C#4\n")
  })
}
