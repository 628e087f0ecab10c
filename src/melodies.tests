import tasks
import server/scenarios
import ./music/samples
import ./scenes {
  dots, enter, entry_body, furnished_session, hire, letters, melody_at_c_sharp, notes_in, ok,
  sargam, session_with_flute, sign_up, violin, with_server,
}

with scenarios

test "a copyist enters a melody, and is told of each note outside the scale" {
  with_server(() => {
    ann = sign_up("ann")
    session = furnished_session(ann)
    cy = hire(ann, session, "cy", `{"role":"copyist"}`)
    pia = hire(ann, session, "pia", `{"role":"player"}`)
    body = entry_body("Opening", ["S R G P |", "D/ N/ S^"])
    expect pia.post("{session}/melodies", body).status() == 403

    entered = cy.post("{session}/melodies", body)
    expect entered.status() == 201
    expect entered.json_at("outside_scale") == `[{"phrase":2,"place":"cycle 1, beat 5 + 1/2"}]`
    expect pia.get("{session}/melodies").int_at("melodies.0.notes_outside_scale") == 1

    melody = "{session}/melodies/{entered.text_at("id")}"
    expect ann.delete("{session}/scales/mohanam").status() == 409
    expect [pia, cy, cy].map(who => who.delete("{melody}?revision=1").status()) == [403, 204, 404]
    expect ann.delete("{session}/scales/mohanam").status() == 204
  })
}

test "a copyist is shown the phrase and place of each note outside the scale" (
  steps: List<samples.Step>,
  its_scale: Scale,
  its_cycle: cycle.Cycle,
) {
  phrases = samples.phrases_of(steps)
  var expected = List<Flag>(), at = 0
  for index, phrase in phrases {
    for note in phrase.notes {
      if note.offset is some(up)
          and its_scale.swaras.all(swara => (up - swara.semitones) % 12 != 0) {
        place = samples.counted_place(at, its_cycle.sections.sum())
        expected.push(Flag { phrase: index + 1, place })
      }

      at += note.length
    }
  }

  melody = Melody { title: "Opening", scale: "raga", cycle: its_cycle, phrases, revision: 1 }
  expect view("m", melody, its_scale).outside_scale == expected
}

test "an entry that can't be read is refused, saying where" {
  with_server(() => {
    ann = sign_up("ann")
    melodies = "{furnished_session(ann)}/melodies"
    expect ann.post(melodies, entry_body("A", ["S", "R G | P"])).text_at("message")
      == "Phrase 2, word 3: this bar line isn't where the cycle has one."
    expect ann.post(melodies, entry_body("A", ["S"], "nowhere")).text_at("field") == "style"
    expect ann.post(melodies, entry_body("A", ["C4"], "letters")).text_at("field") == "home"
    expect ann.get(melodies).int_at("melodies.size") == 0
  })
}

test "a letter with its dot built in is entered as the letter and the dot" {
  with_server(() => {
    ann = sign_up("ann")
    session = furnished_session(ann)
    melodies = "{session}/melodies"
    _ = ok(ann.put("{session}/styles/dots", dots))
    _ = ok(ann.put("{session}/instruments/violin", violin))
    pasted = entry_body("A", ["\u{1e0c} S \u{1e60} \u{1e58}"], "dots", cycle: "4")
    entered = ann.post(melodies, pasted)
    expect entered.status() == 201 and entered.int_at("outside_scale.size") == 0

    parts = "{melodies}/{entered.text_at("id")}/parts/violin"
    expect ann.get("{parts}/letters").body.contains("[1] A3 C4 C5 D5 ||")
    expect ann.get("{parts}/dots").body.contains("[1] D\u{323} S S\u{307} R\u{307} ||")

    flat = ok(ann.post(melodies, entry_body("B", ["G\u{1e03}"], "dots")))
    expect flat.int_at("outside_scale.size") == 1
    expect ann.get("{melodies}/{flat.text_at("id")}/parts/violin/letters").body.contains("[1] Eb5?")

    refusal = ann.post(melodies, entry_body("C", ["\u{1e8a}"], "dots"))
    expect refusal.status() == 400 and refusal.text_at("error") == "unknown_word"
  })
}

test "a name that has its accent built in is read as it's typed" {
  with_server(() => {
    ann = sign_up("ann")
    session = furnished_session(ann)
    french = letters
      .replace(`"C","D","E","F","G","A","B"`, `"do","r\u00e9","mi","fa","sol","la","si"`)
      .replace(`"rest":"r"`, `"rest":"z"`)
    _ = ok(ann.put("{session}/styles/french", french))
    body = entry_body("A", ["do4 r\u{e9}4"], "french").replace(`"cycle"`, `"home":"C4","cycle"`)
    melody = "{session}/melodies/{ok(ann.post("{session}/melodies", body)).text_at("id")}"
    expect ann.get("{melody}?style=letters").json_at("entry.phrases") == `["C4 D4"]`
    expect ann.get("{melody}/parts/voice/french").body.contains("[1] do4 r\u{e9}4")
  })
}

test "a melody entered in syllables is corrected in Western names" {
  with_server(() => {
    ann = sign_up("ann")
    melody = enter(ann, furnished_session(ann), "Opening", ["S R M , P"])
    fetched = ann.get("{melody}?style=letters")
    expect fetched.json_at("entry.phrases") == `["C4 D4 F4:h? | G4"]`

    corrected = ann.put(melody, fetched.body.replace("F4:h?", "E4:h"))
    expect corrected.int_at("revision") == 2 and corrected.int_at("outside_scale.size") == 0
    expect ann.get("{melody}?style=sargam").json_at("entry.phrases") == `["S R G , | P"]`
  })
}

test "an entry that's fetched in D flat calls its home note D flat" {
  with_server(() => {
    ann = sign_up("ann")
    melody = melody_at_c_sharp(ann, "S R2 G3 P D2")
    fetched = ann.get("{melody}?style=letters")
    expect fetched.text_at("entry.home") == "Db4"
    expect ann.put(melody, fetched.body).status() == 200

    in_syllables = ann.get("{melody}?style=sargam")
    expect in_syllables.json_at("entry.phrases") == `["S R G P ||"]`
    expect in_syllables.text_at("entry.home") == "C#4"
  })
}

test "Western names are read against the home note that the copyist had" {
  with_server(() => {
    ann = sign_up("ann")
    session = furnished_session(ann)
    melody = enter(ann, session, "Opening", ["S R G"])
    fetched = ann.get("{melody}?style=letters").body
    expect ann.put("{session}/home", `{"home":"F3"}`).status() == 200
    expect ann.put(melody, fetched).status() == 200
    expect ann.get("{melody}?style=letters").json_at("entry.phrases") == `["F3 G3 A3"]`
  })
}

test "redefining a scale flags notes, and doesn't change them" {
  with_server(() => {
    ann = sign_up("ann")
    session = furnished_session(ann)
    melody = enter(ann, session, "Opening", ["S R G"])
    _ = ok(ann.put("{session}/scales/mohanam", `{"notes":"S R2 G2 P D2"}`))
    expect ann.get("{melody}?style=letters").json_at("entry.phrases") == `["C4 D4 E4?"]`
    expect ann.get("{melody}?style=sargam").json_at("entry.phrases") == `["S R G#?"]`
    expect ann.get("{session}/melodies").int_at("melodies.0.notes_outside_scale") == 1
  })
}

test "a correction can't take another melody's title, but may respell its own" {
  with_server(() => {
    ann = sign_up("ann")
    session = furnished_session(ann)
    melody = enter(ann, session, "A", ["S R G P"], cycle: "4")
    _ = enter(ann, session, "B", ["S"], cycle: "4")
    fetched = ann.get("{melody}?style=sargam").body
    refusal = ann.put(melody, fetched.replace(`"A"`, `" b "`))
    expect refusal.status() == 409 and refusal.text_at("error") == "title_taken"

    corrected = ann.put(melody, fetched.replace(`"A"`, `"a"`))
    expect corrected.status() == 200 and corrected.int_at("revision") == 2
  })
}

test "a correction is refused if its signs have changed their meaning" {
  with_server(() => {
    ann = sign_up("ann")
    session = furnished_session(ann)
    melody = enter(ann, session, "Opening", ["S R/ G"])
    for (path, redefined) in [
      ("scales/mohanam", Text(`{"notes":"S R2 G2 P D2"}`)),
      ("styles/sargam", sargam.replace("1/2", "1/3")),
    ] {
      fetched = ann.get("{melody}?style=sargam").body
      _ = ok(ann.put("{session}/{path}", redefined))
      expect ann.put(melody, fetched).text_at("error") == "stale"
    }
  })
}

test "naming another scale in a fetched entry doesn't turn a flagged note into another" {
  with_server(() => {
    ann = sign_up("ann")
    session = furnished_session(ann)
    _ = ok(ann.put("{session}/scales/sivaranjani", `{"notes":"S R2 G2 P D2"}`))
    melody = enter(ann, session, "Opening", ["S R Gb"])
    fetched = ann.get("{melody}?style=sargam").body
    corrected = ann.put(melody, fetched.replace("mohanam", "sivaranjani"))
    expect ann.get("{melody}?style=letters").json_at("entry.phrases") == `["C4 D4 Eb4?"]`
    expect corrected.text_at("error") == "stale"
  })
}

test "a melody is moved to another scale by fetching it in that scale" {
  with_server(() => {
    ann = sign_up("ann")
    session = furnished_session(ann)
    _ = ok(ann.put("{session}/scales/sivaranjani", `{"notes":"S R2 G2 P D2"}`))
    melody = enter(ann, session, "Opening", ["S Gb G"])
    expect ann.get("{melody}?style=sargam&scale=nowhere").text_at("field") == "scale"

    fetched = ann.get("{melody}?style=sargam&scale=sivaranjani")
    expect fetched.json_at("entry.phrases") == `["S G G#?"]`
    expect ann.put(melody, fetched.body).text_at("scale") == "sivaranjani"
    expect ann.get("{melody}?style=letters").json_at("entry.phrases") == `["C4 Eb4 E4?"]`
  })
}

// What can happen between fetching an entry and sending it back, short of editing its music.
type Meanwhile =
  | nothing
  | redefine_scale
  | redefine_style
  | move_home
  | name_other_scale
  | name_other_style
  | fetch_in_other_scale
  | rename

test "a correction that leaves the music's text alone changes no note" (
  swaras: (List<scale.Swara>, List<scale.Swara>),
) {
  (first, second) = (samples.scale_of(swaras.0), samples.scale_of(swaras.1))
  (first_form, second_form) = (json.encode(ScaleForm.of(first)), json.encode(ScaleForm.of(second)))
  with_server(() => {
    ann = sign_up("ann")
    session = furnished_session(ann)
    _ = ok(ann.put("{session}/scales/other", second_form))
    _ = ok(ann.put("{session}/styles/other", upside_down_sargam))
    _ = ok(ann.put("{session}/instruments/organ", `{"lowest":"C-1","highest":"G9"}`))
    for style in ["sargam", "letters"] {
      for event in Meanwhile.all {
        _ = ok(ann.put("{session}/scales/mohanam", first_form))
        _ = ok(ann.put("{session}/styles/sargam", sargam))
        melody = enter(ann, session, "Opening", ["S Rb R R# Gb G G# M M# P Db D D# Nb N N# S^/"])
        entered = music_of(ann, session, melody)

        var body = ann.get("{melody}?style={style}").body
        match event {
          :nothing => {}
          :redefine_scale => _ = ok(ann.put("{session}/scales/mohanam", second_form))
          :redefine_style => _ = ok(ann.put("{session}/styles/sargam", upside_down_sargam))
          :move_home => _ = ok(ann.put("{session}/home", `{"home":"F3"}`))
          :name_other_scale => body = body.replace("mohanam", "other")
          :name_other_style => body = body.replace(style, "other")
          :fetch_in_other_scale => body = ann.get("{melody}?style={style}&scale=other").body
          :rename => body = body.replace("Opening", "Finale")
        }

        status = ann.put(melody, body).status()
        expect (event, music_of(ann, session, melody)) == (event, entered)
        must_work = event is :nothing | :move_home | :fetch_in_other_scale | :rename
        expect status == 200 or (status == 409 and not must_work)
        _ = ok(ann.delete("{melody}?revision={if status == 200 { 2 } else { 1 }}"))
      }
    }
  })
}

const upside_down_sargam = sargam.replace(`"sharp":"#","flat":"b"`, `"sharp":"b","flat":"#"`)

// The pitch and the length of each note in a one-phrase melody, after setting the home note to C4.
fn music_of(arranger: scenarios.TestClient, session: Str, melody: Str) -> Text {
  _ = ok(arranger.put("{session}/home", `{"home":"C4"}`))
  reading = arranger.post("/readings", arranger.get("{melody}/parts/organ/letters").body, :text)
  notes_in(reading).map(note => "{note.sounds}:{note.beats}").join(" ")
}

test "a correction that's sent to another melody is refused, and still works on its own" {
  with_server(() => {
    ann = sign_up("ann")
    (session, elsewhere) = (session_with_flute(ann), session_with_flute(ann))
    cy = hire(ann, session, "cy", `{"role":"copyist"}`)
    _ = ok(ann.put("{elsewhere}/crew/cy", `{"role":"copyist"}`))
    own = enter(cy, session, "A", ["S R G P"], cycle: "4")
    retitled = cy.get("{own}?style=sargam").body.replace(`"A"`, `"A2"`)
    for place in [session, elsewhere] {
      other = enter(cy, place, "B", ["P D S^ ,"], cycle: "4")
      refusal = cy.put(other, retitled)
      expect refusal.status() == 409 and refusal.text_at("error") == "stale"
      expect cy.get("{other}?style=sargam").json_at("entry.phrases") == `["P D S^ , ||"]`
      expect cy.get("{other}/parts/voice/sargam").body.contains("Melody: B (revision 1)")
    }

    scenarios.kill()
    scenarios.start([])
    corrected = cy.put(own, retitled)
    expect corrected.status() == 200 and corrected.int_at("revision") == 2
  })
}

type Which = Int where 0 <= it < 4
type Errand = send(from: Which, to: Which) | fetch(Which) | enter_again(Which)

// The melodies start alike, so nothing but where a version came from can tell them apart. Two share
// a session, the third's has the same definitions, and the fourth's has no style called letters.
test "a correction changes only the melody that it was fetched from" (errands: [Errand; 8]) {
  with_server(() => {
    ann = sign_up("ann")
    (home, twin, bare) = (furnished_session(ann), furnished_session(ann), furnished_session(ann))
    _ = ok(ann.delete("{bare}/styles/letters"))
    (sessions, styles) = ([home, home, twin, bare], ["sargam", "letters", "sargam", "sargam"])
    var melodies = List.filled_by(4, at => enter(ann, sessions[at], "Cue {at}", ["S"]))
    var fetched = List.filled_by(4, at => ann.get("{melodies[at]}?style={styles[at]}").body)
    var is_current = [true; 4], revisions = [1; 4]
    for errand in errands {
      match errand {
        :fetch(at) => {
          fetched[at] = ann.get("{melodies[at]}?style={styles[at]}").body
          is_current[at] = true
        }
        :enter_again(at) => {
          _ = ok(ann.delete("{melodies[at]}?revision={revisions[at]}"))
          melodies[at] = enter(ann, sessions[at], "Cue {at}", ["S"])
          (is_current[at], revisions[at]) = (false, 1)
        }
        :send(from, to) => {
          before = melodies.map(melody => ok(ann.get("{melody}?style=sargam")).body)
          reply = ann.put(melodies[to], fetched[from].replace("Cue {from}", "Cue {to}"))
          is_due = from == to and is_current[to]
          expect reply.status() == if is_due { 200 } else { 409 }
          if is_due {
            (is_current[to], revisions[to]) = (false, revisions[to] + 1)
          } else {
            expect reply.text_at("error") == "stale"
          }

          for at, melody in melodies {
            expect (ann.get("{melody}?style=sargam").body != before[at]) == (is_due and at == to)
          }
        }
      }
    }
  })
}

test "when two copyists correct a melody at once, the later one is told" {
  with_server(() => {
    ann = sign_up("ann")
    session = furnished_session(ann)
    copyists = [ann, hire(ann, session, "cy", `{"role":"copyist"}`)]
    melody = enter(ann, session, "Opening", ["S R G"])
    fetched = ann.get("{melody}?style=sargam").body
    notes = ["S R P", "S R D"]
    statuses = simulate(only: [], () => {
      tasks.map_index(
        2,
        at => copyists[at].put(melody, fetched.replace("S R G", notes[at])).status(),
      )
    })

    expect statuses.sorted() == [200, 409]
    kept = ann.get("{melody}?style=sargam").text_at("entry.phrases.0")
    expect kept == if statuses[0] == 200 { notes[0] } else { notes[1] }
  })
}

test "when two copyists enter the same title at once, it's entered once" {
  with_server(() => {
    ann = sign_up("ann")
    session = furnished_session(ann)
    copyists = [ann, hire(ann, session, "cy", `{"role":"copyist"}`)]
    bodies = [entry_body("Opening", ["S"]), entry_body("opening ", ["R"])]
    statuses = simulate(only: [], () => {
      tasks.map_index(2, at => copyists[at].post("{session}/melodies", bodies[at]).status())
    })

    expect statuses.sorted() == [201, 409]
  })
}

test "whatever fails, a melody that was acknowledged is kept, and a retry doesn't enter it twice" {
  with_server(() => {
    ann = sign_up("ann")
    session = furnished_session(ann)
    replies =
      simulate(() => tasks.map_index(2, take_number => send_take(ann, session, take_number)))

    saved = ann.get("{session}/melodies")
    for reply in replies {
      if reply.end is :status(201) { expect saved.contains(reply.text_at("id")) }
    }

    for take_number in 0..2 { expect send_take(ann, session, take_number).status() == 201 }
    expect ann.get("{session}/melodies").int_at("melodies.size") == 2
  })
}

test "whatever fails, one of two corrections at most is acknowledged, and that one is kept" {
  with_server(() => {
    ann = sign_up("ann")
    session = furnished_session(ann)
    copyists = [ann, hire(ann, session, "cy", `{"role":"copyist"}`)]
    melody = enter(ann, session, "Opening", ["S R G"])
    fetched = ann.get("{melody}?style=sargam").body
    notes = ["S R P", "S R D"]
    replies = simulate(() => {
      tasks.map_index(2, at => copyists[at].put(melody, fetched.replace("S R G", notes[at])))
    })

    scenarios.power_loss()
    scenarios.start([])
    kept = ann.get("{melody}?style=sargam").text_at("entry.phrases.0")
    expect kept is "S R G" | "S R P" | "S R D"
    for at, reply in replies {
      if reply.end is :status(200) { expect kept == notes[at] }
      if reply.end is :status(409) { expect kept != notes[at] }
    }
  })
}

fn send_take(copyist: scenarios.TestClient, session: Str, number: Int) -> scenarios.Reply {
  copyist.with_header("idempotency-key", "take-{number}")
    .post("{session}/melodies", entry_body("Take {number}", ["S R G"]))
}

test "a deletion doesn't lose a correction that the copyist never saw" {
  with_server(() => {
    ann = sign_up("ann")
    session = furnished_session(ann)
    cy = hire(ann, session, "cy", `{"role":"copyist"}`)
    (pia, outsider) = (hire(ann, session, "pia", `{"role":"player"}`), sign_up("bo"))
    melody = enter(cy, session, "Opening", ["S R G P"])
    _ = ok(ann.put(melody, ann.get("{melody}?style=sargam").body.replace("G P", "G D")))

    for query in ["", "?revision=", "?revision=two", "?revision=2.0"] {
      expect cy.delete("{melody}{query}").status() == 400
    }

    for revision in [1, 3] {
      refusal = cy.delete("{melody}?revision={revision}")
      expect refusal.status() == 409 and refusal.text_at("error") == "stale"
    }

    for revision in 1..=3 {
      expect pia.delete("{melody}?revision={revision}").status() == 403
      expect outsider.delete("{melody}?revision={revision}").status() == 404
    }

    expect cy.get("{session}/melodies").int_at("melodies.0.revision") == 2
    expect [cy, cy].map(who => who.delete("{melody}?revision=2").status()) == [204, 404]
  })
}

type Deed = fetch | correct | delete

test "a copyist changes a melody exactly if they've seen all of its corrections" (
  turns: [(Bool, Deed); 8],
) {
  with_server(() => {
    ann = sign_up("ann")
    session = furnished_session(ann)
    copyists = [ann, hire(ann, session, "cy", `{"role":"copyist"}`)]
    melody = enter(ann, session, "Opening", ["S"])
    var fetched = List.filled(2, ann.get("{melody}?style=sargam").body), seen = [1, 1], latest = 1
    for (is_cy, deed) in turns {
      who = Int(is_cy)
      before = ok(ann.get("{melody}?style=sargam")).body
      reply = match deed {
        :fetch => {
          fetched[who] = before
          seen[who] = copyists[who].get("{session}/melodies").int_at("melodies.0.revision")
          continue
        }
        :correct => copyists[who].put(melody, fetched[who].replace(`"]`, `","R/"]`))
        :delete => copyists[who].delete("{melody}?revision={seen[who]}")
      }

      after = ann.get("{melody}?style=sargam")
      if seen[who] != latest {
        expect reply.status() == 409 and after.body == before
      } else if deed is :delete {
        expect reply.status() == 204 and after.status() == 404
        return
      } else {
        expect reply.status() == 200
        latest += 1
      }
    }
  })
}

test "when a melody is corrected and deleted at once, the later copyist is told" {
  with_server(() => {
    ann = sign_up("ann")
    session = furnished_session(ann)
    cy = hire(ann, session, "cy", `{"role":"copyist"}`)
    melody = enter(ann, session, "Opening", ["S R G"])
    corrected = ann.get("{melody}?style=sargam").body.replace("S R G", "S R P")
    requests = [
      ann.new_request("PUT", melody, corrected),
      cy.new_request("DELETE", "{melody}?revision=1", ""),
    ]

    statuses = simulate(only: [], () => tasks.map_index(2, at => requests[at].send().status()))
    kept = ann.get("{melody}?style=sargam")
    expect (statuses[0], statuses[1], kept.status()) is (200, 409, 200) | (404, 204, 404)
    expect kept.contains("S R P") == (statuses[0] == 200)
  })
}
