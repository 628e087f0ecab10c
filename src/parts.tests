import server/scenarios { kill, start }
import ./scenes { clarinetist, enter, furnished_session, hire, sign_up, singer, with_server }

with scenarios

test "each player gets the same music in their own form, even after a crash" {
  with_server(() => {
    ann = sign_up("ann")
    session = furnished_session(ann)
    (joe, uma) = (hire(ann, session, "joe", clarinetist), hire(ann, session, "uma", singer))
    melody = enter(ann, session, "இளைய நிலா", ["S R G , | P M", "G' P' || S' ,"])
    kill()
    start([])

    sung = uma.get("{melody}/part")
    expect sung.header("content-type") == "text/plain; charset=utf-8"
    expect sung.body == """
      Session: ann's reel
      Melody: இளைய நிலா (revision 1)
      Instrument: voice
      Range: G3 to E5, sounding
      Home: C4
      Transposition: 0
      Scale: S R2 G3 P D2
      Cycle: 4+2+2
      Notation: syllables
      Names: S R G M P D N
      Signs: # = sharp   b = flat   z = rest   , = hold   ' = up   . = down
      Beats: / = 1/2
      Length: 10 beats

      1  [1] S R G , | P M? | [2: moved down 1 octave] G P ||
      2  S ,

      ? Phrase 1, cycle 1, beat 6: M is outside the scale.

      """

    played = joe.get("{melody}/part").body
    expect played.contains("\n1  [1] D4 E4 F#4:h | A4 G4? | [2] F#5 A5 ||\n2  D5:h\n")
    expect ann.get("{melody}/parts/clarinet/letters").body == played
  })
}

test "a player gets only their own part, and needs an instrument for it" {
  with_server(() => {
    ann = sign_up("ann")
    session = furnished_session(ann)
    pia = hire(ann, session, "pia", `{"role":"player"}`)
    melody = enter(ann, session, "Opening", ["S"])
    expect pia.get("{melody}/part").text_at("error") == "no_instrument"
    expect pia.get("{melody}/parts/voice/sargam").status() == 403
    expect ann.get("{melody}/parts/veena/sargam").status() == 404
  })
}

test "a player's instrument and style have to exist, and can't be deleted" {
  with_server(() => {
    ann = sign_up("ann")
    session = furnished_session(ann)
    _ = hire(ann, session, "uma", singer)
    for (name, field) in [("voice", "plays.instrument"), ("sargam", "plays.style")] {
      expect ann.put("{session}/crew/uma", singer.replace(name, "x")).text_at("field") == field
    }

    expect ann.delete("{session}/instruments/voice").status() == 409
    expect ann.delete("{session}/styles/sargam").status() == 409
    expect ann.delete("{session}/instruments/clarinet").status() == 204
  })
}
