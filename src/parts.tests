import server/scenarios { TestClient, kill, start }
import ./scenes {
  Studio, clarinetist, enter, furnished_session, hire, melody_at_c_sharp, notes_in, ok,
  session_with_flute, sign_up, singer, sounds_in, studio_with, with_server,
}

with scenarios

test "each player gets the same music in their own form, even after a crash" {
  with_server(() => {
    ann = sign_up("ann")
    session = furnished_session(ann)
    (joe, uma) = (hire(ann, session, "joe", clarinetist), hire(ann, session, "uma", singer))
    melody = enter(ann, session, "இளைய நிலா", ["S R G , | P M", "G^ P^ || S^ ,"])
    kill()
    start([])

    sung = uma.get("{melody}/part")
    expect sung.header("content-type") == "text/plain; charset=utf-8"
    expect sung.body == """
      Session: ann's reel
      Melody: இளைய நிலா (revision 1)
      Instrument: voice
      Range: G3 to E5, sounding
      Home: C4
      Transposition: 0
      Scale: S R2 G3 P D2
      Cycle: 4+2+2
      Notation: syllables
      Names: S R G M P D N
      Signs: # = sharp   b = flat   z = rest   , = hold   ^ = up   . = down
      Beats: / = 1/2
      Length: 10 beats

      1  [1] S R G , | P M? | [2: moved down 1 octave] G P ||
      2  S ,

      ? Phrase 1, cycle 1, beat 6: M is outside the scale.

      """

    played = joe.get("{melody}/part").body
    expect played.contains("\n1  [1] D4 E4 F#4:h | A4 G4? | [2] F#5 A5 ||\n2  D5:h\n")
    expect ann.get("{melody}/parts/clarinet/letters").body == played
  })
}

test "a player gets only their own part, and needs an instrument for it" {
  with_server(() => {
    ann = sign_up("ann")
    session = furnished_session(ann)
    pia = hire(ann, session, "pia", `{"role":"player"}`)
    melody = enter(ann, session, "Opening", ["S"])
    expect pia.get("{melody}/part").text_at("error") == "no_instrument"
    expect pia.get("{melody}/parts/voice/sargam").status() == 403
    expect ann.get("{melody}/parts/veena/sargam").status() == 404
  })
}

test "a part that's written in D flat calls its home note D flat" {
  with_server(() => {
    ann = sign_up("ann")
    melody = melody_at_c_sharp(ann, "S R2 G3 P D2")
    text = ann.get("{melody}/parts/violin/letters").body
    expect text.contains("[1] Db4 Eb4 F4 Ab4 ||") and text.contains("\nHome: Db4\n")
    for sent in [text, text.replace("Home: Db4", "Home: C#4")] {
      reading = ann.post("/readings", sent, :text)
      expect reading.text_at("home") == "C#4" and sounds_in(reading) == "C#4 Eb4 F4 Ab4"
    }

    expect ann.get("{melody}/parts/violin/sargam").body.contains("\nHome: C#4\n")
  })
}

test "a clarinet's part that's written in D sharp calls its written home note D sharp" {
  with_server(() => {
    ann = sign_up("ann")
    melody = melody_at_c_sharp(ann, "S R2 G2 M1 P D1 N2")
    played = ann.get("{melody}/parts/clarinet/letters").body
    expect played.contains("[1] D#4 E#4 F#4 A#4 ||")
    expect played.contains("\nHome: C#4 (your written D#4)\n")

    bowed = ann.get("{melody}/parts/violin/letters").body
    expect bowed.contains("[1] C#4 D#4 E4 G#4 ||") and bowed.contains("\nHome: C#4\n")
  })
}

fn five_cycles() -> Studio {
  studio_with(["S R G P", "G P D S^ D P G R", "S M P. ,", "G R S"])
}

// What a retake has after the top lines that it shares with the whole part.
fn retake_from(client: TestClient, path: Str, cycles: Str) -> Text {
  whole = ok(client.get(path)).body
  text = ok(client.get("{path}?cycles={cycles}")).body
  text.strip_prefix(whole.cut_text("Length: ").0) else panic("the top lines differ")
}

test "a player and a copyist get the same retake" {
  with_server(() => {
    Studio { cy, uma, melody, .. } = five_cycles()
    expect retake_from(uma, "{melody}/part", "2-3") == """
      Retake: cycles 2 to 3 of 5
      Length: 8 beats

      2  [2] G P D S^ ||
      3  D P G R ||

      """

    path = "{melody}/parts/voice/sargam?cycles=2-3"
    expect cy.get(path).body == uma.get("{melody}/part?cycles=2-3").body
    expect uma.get(path).status() == 403
  })
}

test "a retake of one cycle is the same however it's asked for" {
  with_server(() => {
    Studio { cy, melody, .. } = five_cycles()
    for cycles in ["4", "4-4"] {
      expect retake_from(cy, "{melody}/parts/flute/letters", cycles) == """
        Retake: cycle 4 of 5
        Length: 4 beats

        4  [3: moved up 1 octave] C5 F5? G4:h ||

        ? Phrase 3, cycle 4, beat 2: F5 is outside the scale.

        """
    }
  })
}

test "a short last cycle counts, and a retake of every cycle is the whole part with one more line" {
  with_server(() => {
    Studio { cy, melody, .. } = five_cycles()
    path = "{melody}/parts/voice/sargam"
    expect retake_from(cy, path, "5") == "Retake: cycle 5 of 5\nLength: 3 beats\n\n5  [4] G R S\n"

    whole = cy.get(path).body
    expect not whole.contains("Retake") and whole.contains("\nLength: 19 beats\n")
    expect cy.get("{path}?cycles=1-5").body
      == whole.replace("Length:", "Retake: cycles 1 to 5 of 5\nLength:")
  })
}

test "a retake follows the scoring" {
  with_server(() => {
    Studio { ann, melody, .. } = five_cycles()
    passages = `[{"from":1,"to":1,"octaves":1},{"from":3,"to":4,"octaves":0}]`
    _ = ok(ann.put("{melody}/scoring", `{"revision":1,"instruments":{"flute":` + passages + "}}"))
    path = "{melody}/parts/flute/letters"
    expect retake_from(ann, path, "2-4") == """
      Retake: cycles 2 to 4 of 5
      Length: 12 beats

      2  [2: tacet] r:h ~:h ||
      3  ~:h ~:h ||
      4  [3] C4 F4? G3:h! ||

      ? Phrase 3, cycle 4, beat 2: F4 is outside the scale.
      ! Phrase 3, cycle 4, beat 3: G3 is too low to play (it sounds G3).

      """

    expect retake_from(ann, path, "3").ends_with("\n\n3  [2: tacet] r:h ~:h ||\n")
  })
}

test "a retake reads back, even if it starts inside a phrase" {
  with_server(() => {
    Studio { uma, melody, .. } = five_cycles()
    text = uma.get("{melody}/part?cycles=3-4").body
    expect text.contains("\n\n3  [2] D P G R ||\n4  [3] S M? P. , ||\n")

    reading = ok(uma.post("/readings", text, :text))
    expect reading.int_at("phrases.size") == 2 and sounds_in(reading) == "A4 G4 E4 D4"
  })
}

// The path of the voice's part for a melody of one phrase, in cycles of four beats.
fn sung_part(arranger: TestClient, phrase: Text) -> Text {
  melody = enter(arranger, session_with_flute(arranger), "Song", [phrase], cycle: "4")
  "{melody}/parts/voice/sargam"
}

test "a retake tells of a note that's held across either end, and reads back as it's printed" {
  with_server(() => {
    ann = sign_up("ann")
    path = sung_part(ann, "S R G P , , D S^ , , , ,")
    began = "* Phrase 1, cycle 2, beat 1: P began 1 beat before the retake.\n"
    held = "* Phrase 1, cycle 2, beat 4: S^ is held 4 beats after the retake.\n"
    text = ann.get("{path}?cycles=2").body
    expect text.ends_with("\n\n2  [1] P , D S^ ||\n\n{began}{held}")
    expect ann.get("{path}?cycles=2-3").body.ends_with("\n3  , , , , ||\n\n{began}")
    for query in ["?cycles=1-3", ""] {
      expect ann.get("{path}{query}").body.ends_with("\n3  , , , , ||\n")
    }

    reading = ok(ann.post("/readings", text, :text))
    expect sounds_in(reading) == "G4 A4 C5"
    expect notes_in(reading).map(note => note.beats).join(" ") == "2 1 1"
  })
}

test "a note that's cut at both ends has both notices after its others, and a rest has none" {
  with_server(() => {
    ann = sign_up("ann")
    path = sung_part(ann, "S R G G/ M/ , , , , ,/ P/ D S^")
    expect ann.get("{path}?cycles=2").body.ends_with("""
      2  [1] M? , , , ||

      ? Phrase 1, cycle 2, beat 1: M is outside the scale.
      * Phrase 1, cycle 2, beat 1: M began 1/2 beat before the retake.
      * Phrase 1, cycle 2, beat 1: M is held 1/2 beat after the retake.

      """)

    expect ann.get("{path}?cycles=1").body
      .ends_with("\n* Phrase 1, cycle 1, beat 4 + 1/2: M is held 9/2 beats after the retake.\n")

    resting = sung_part(ann, "S R G z , , D S^")
    expect ann.get("{resting}?cycles=1").body.ends_with("\n\n1  [1] S R G z ||\n")
    expect ann.get("{resting}?cycles=2").body.ends_with("\n\n2  [1] z , D S^ ||\n")
  })
}

test "a late retake's notices all count from the start of the melody" {
  with_server(() => {
    Studio { ann, melody, .. } = studio_with(["S(32)", "S. R. G. M. , , P. D. , , , ,"])
    text = ann.get("{melody}/parts/clarinet/letters?cycles=10").body
    expect text.ends_with("""
      Retake: cycle 10 of 11
      Length: 4 beats

      10  [2: moved up 1 octave] G4:h? A4 B4 ||

      ? Phrase 2, cycle 10, beat 1: G4 is outside the scale.
      * Phrase 2, cycle 10, beat 1: G4 began 1 beat before the retake.
      * Phrase 2, cycle 10, beat 4: B4 is held 4 beats after the retake.

      """)

    expect sounds_in(ann.post("/readings", text, :text)) == "F4? G4 A4"
  })
}

test "bad cycles are refused, and only someone who may fetch the part is told how many there are" {
  with_server(() => {
    Studio { cy, uma, melody, .. } = five_cycles()
    (own, named, bo) = ("{melody}/part", "{melody}/parts/voice/sargam", sign_up("bo"))
    for cycles in [
      "0-2", "3-2", "4-6", "6", "2-", "1,3", "two", "99999999999999999999", "", "%2B2",
      "2&cycles=3", "2&cycles=", "%FF",
    ] {
      for reply in [uma.get("{own}?cycles={cycles}"), cy.get("{named}?cycles={cycles}")] {
        expect (cycles, reply.status(), reply.text_at("error")) == (cycles, 400, "bad_cycles")
        expect reply.text_at("message").contains("has 5 cycles")
      }

      expect uma.get("{named}?cycles={cycles}").status() == 403
      expect bo.get("{own}?cycles={cycles}").status() == 404
    }
  })
}

test "a part ignores the rest of its query" {
  with_server(() => {
    Studio { uma, melody, .. } = five_cycles()
    for query in ["", "cycle=2", "x=%FF", "%FF", "x=%"] {
      expect (query, uma.get("{melody}/part?{query}").body)
        == (query, uma.get("{melody}/part").body)
    }
  })
}
