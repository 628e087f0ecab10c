import tasks
import server/scenarios
import ./music/samples
import ./scenes { enter, entry_body, furnished_session, hire, ok, sargam, sign_up, with_server }

with scenarios

test "a copyist enters a melody, and is told of each note outside the scale" {
  with_server(() => {
    ann = sign_up("ann")
    session = furnished_session(ann)
    cy = hire(ann, session, "cy", `{"role":"copyist"}`)
    pia = hire(ann, session, "pia", `{"role":"player"}`)
    body = entry_body("Opening", ["S R G P |", "D/ N/ S'"])
    expect pia.post("{session}/melodies", body).status() == 403

    entered = cy.post("{session}/melodies", body)
    expect entered.status() == 201
    expect entered.json_at("outside_scale") == `[{"phrase":2,"place":"cycle 1, beat 5 + 1/2"}]`
    expect pia.get("{session}/melodies").int_at("melodies.0.notes_outside_scale") == 1

    melody = "{session}/melodies/{entered.text_at("id")}"
    expect ann.delete("{session}/scales/mohanam").status() == 409
    expect [pia, cy, cy].map(who => who.delete(melody).status()) == [403, 204, 404]
    expect ann.delete("{session}/scales/mohanam").status() == 204
  })
}

test "a copyist is shown the phrase and place of each note outside the scale" (
  steps: List<samples.Step>,
  its_scale: Scale,
  its_cycle: cycle.Cycle,
) {
  phrases = samples.phrases_of(steps)
  var expected = List<Flag>(), at = 0
  for index, phrase in phrases {
    for note in phrase.notes {
      if note.offset is some(up)
          and its_scale.swaras.all(swara => (up - swara.semitones) % 12 != 0) {
        place = samples.counted_place(at, its_cycle.sections.sum())
        expected.push(Flag { phrase: index + 1, place })
      }

      at += note.length
    }
  }

  melody = Melody { title: "Opening", scale: "raga", cycle: its_cycle, phrases, revision: 1 }
  expect view("m", melody, its_scale).outside_scale == expected
}

test "an entry that can't be read is refused, saying where" {
  with_server(() => {
    ann = sign_up("ann")
    melodies = "{furnished_session(ann)}/melodies"
    expect ann.post(melodies, entry_body("A", ["S", "R G | P"])).text_at("message")
      == "Phrase 2, word 3: this bar line isn't where the cycle has one."
    expect ann.post(melodies, entry_body("A", ["S"], "nowhere")).text_at("field") == "style"
    expect ann.post(melodies, entry_body("A", ["C4"], "letters")).text_at("field") == "home"
    expect ann.get(melodies).int_at("melodies.size") == 0
  })
}

test "a melody entered in syllables is corrected in Western names" {
  with_server(() => {
    ann = sign_up("ann")
    melody = enter(ann, furnished_session(ann), "Opening", ["S R M , P"])
    fetched = ann.get("{melody}?style=letters")
    expect fetched.json_at("entry.phrases") == `["C4 D4 F4:h? | G4"]`

    corrected = ann.put(melody, fetched.body.replace("F4:h?", "E4:h"))
    expect corrected.int_at("revision") == 2 and corrected.int_at("outside_scale.size") == 0
    expect ann.get("{melody}?style=sargam").json_at("entry.phrases") == `["S R G , | P"]`
  })
}

test "redefining a scale flags notes, and doesn't change them" {
  with_server(() => {
    ann = sign_up("ann")
    session = furnished_session(ann)
    melody = enter(ann, session, "Opening", ["S R G"])
    _ = ok(ann.put("{session}/scales/mohanam", `{"notes":"S R2 G2 P D2"}`))
    expect ann.get("{melody}?style=letters").json_at("entry.phrases") == `["C4 D4 E4?"]`
    expect ann.get("{melody}?style=sargam").json_at("entry.phrases") == `["S R G#?"]`
    expect ann.get("{session}/melodies").int_at("melodies.0.notes_outside_scale") == 1
  })
}

test "a correction is refused if its signs have changed their meaning" {
  with_server(() => {
    ann = sign_up("ann")
    session = furnished_session(ann)
    melody = enter(ann, session, "Opening", ["S R/ G"])
    for (path, redefined) in [
      ("scales/mohanam", Text(`{"notes":"S R2 G2 P D2"}`)),
      ("styles/sargam", sargam.replace("1/2", "1/3")),
    ] {
      fetched = ann.get("{melody}?style=sargam").body
      _ = ok(ann.put("{session}/{path}", redefined))
      expect ann.put(melody, fetched).text_at("error") == "stale"
    }
  })
}

test "naming another scale in a fetched entry doesn't turn a flagged note into another" {
  with_server(() => {
    ann = sign_up("ann")
    session = furnished_session(ann)
    _ = ok(ann.put("{session}/scales/sivaranjani", `{"notes":"S R2 G2 P D2"}`))
    melody = enter(ann, session, "Opening", ["S R Gb"])
    fetched = ann.get("{melody}?style=sargam").body
    corrected = ann.put(melody, fetched.replace("mohanam", "sivaranjani"))
    expect ann.get("{melody}?style=letters").json_at("entry.phrases") == `["C4 D4 Eb4?"]`
    expect corrected.text_at("error") == "stale"
  })
}

test "when two copyists correct a melody at once, the later one is told" {
  with_server(() => {
    ann = sign_up("ann")
    session = furnished_session(ann)
    copyists = [ann, hire(ann, session, "cy", `{"role":"copyist"}`)]
    melody = enter(ann, session, "Opening", ["S R G"])
    fetched = ann.get("{melody}?style=sargam").body
    notes = ["S R P", "S R D"]
    statuses = simulate(only: [], () => {
      tasks.map_index(
        2,
        at => copyists[at].put(melody, fetched.replace("S R G", notes[at])).status(),
      )
    })

    expect statuses.sorted() == [200, 409]
    kept = ann.get("{melody}?style=sargam").text_at("entry.phrases.0")
    expect kept == if statuses[0] == 200 { notes[0] } else { notes[1] }
  })
}

test "when two copyists enter the same title at once, it's entered once" {
  with_server(() => {
    ann = sign_up("ann")
    session = furnished_session(ann)
    copyists = [ann, hire(ann, session, "cy", `{"role":"copyist"}`)]
    bodies = [entry_body("Opening", ["S"]), entry_body("opening ", ["R"])]
    statuses = simulate(only: [], () => {
      tasks.map_index(2, at => copyists[at].post("{session}/melodies", bodies[at]).status())
    })

    expect statuses.sorted() == [201, 409]
  })
}

test "whatever fails, a melody that was acknowledged is kept, and a retry doesn't enter it twice" {
  with_server(() => {
    ann = sign_up("ann")
    session = furnished_session(ann)
    replies =
      simulate(() => tasks.map_index(2, take_number => send_take(ann, session, take_number)))

    saved = ann.get("{session}/melodies")
    for reply in replies {
      if reply.end is :status(201) { expect saved.contains(reply.text_at("id")) }
    }

    for take_number in 0..2 { expect send_take(ann, session, take_number).status() == 201 }
    expect ann.get("{session}/melodies").int_at("melodies.size") == 2
  })
}

test "whatever fails, one of two corrections at most is acknowledged, and that one is kept" {
  with_server(() => {
    ann = sign_up("ann")
    session = furnished_session(ann)
    copyists = [ann, hire(ann, session, "cy", `{"role":"copyist"}`)]
    melody = enter(ann, session, "Opening", ["S R G"])
    fetched = ann.get("{melody}?style=sargam").body
    notes = ["S R P", "S R D"]
    replies = simulate(() => {
      tasks.map_index(2, at => copyists[at].put(melody, fetched.replace("S R G", notes[at])))
    })

    scenarios.power_loss()
    scenarios.start([])
    kept = ann.get("{melody}?style=sargam").text_at("entry.phrases.0")
    expect kept is "S R G" | "S R P" | "S R D"
    for at, reply in replies {
      if reply.end is :status(200) { expect kept == notes[at] }
      if reply.end is :status(409) { expect kept != notes[at] }
    }
  })
}

fn send_take(copyist: scenarios.TestClient, session: Str, number: Int) -> scenarios.Reply {
  copyist.with_header("idempotency-key", "take-{number}")
    .post("{session}/melodies", entry_body("Take {number}", ["S R G"]))
}
