import json
import tasks
import server/scenarios { TestClient, kill, start }
import ./music/refit { Refit }
import ./scenes { Studio, enter, ok, sign_up, studio_with, with_server }

with scenarios

const voice_passages = `"voice":[{"from":2,"to":3}]`
const flute_passages = `"flute":[{"from":1,"to":1,"octaves":1},{"from":4,"to":4,"octaves":0}]`
const duet = "{voice_passages},{flute_passages}"

fn body(instruments: Str, revision: Int = 1) -> Text {
  `{"revision":N,"instruments":{ALL}}`.replace("N", "{revision}").replace("ALL", instruments)
}

fn shown(instruments: Str, unplayed: Str, revision: Int = 1) -> Text {
  body(instruments, revision).trim_suffix("}") + `,"unplayed":` + unplayed + "}"
}

fn unscored_studio() -> Studio {
  studio = studio_with(["S R G P", "G P D S^", "D S^ R^ G^", "S M P. ,"])
  _ = ok(studio.ann.put("{studio.session}/instruments/bass", `{"lowest":"E1","highest":"G3"}`))
  studio
}

fn scored_studio() -> Studio {
  studio = unscored_studio()
  reply = studio.ann.put(studio.scoring, body(duet))
  expect reply.status() == 200 and reply.body == shown(duet, "[]")
  studio
}

// A part's music and notices.
fn music(copyist: TestClient, melody: Str, part: Str) -> Text {
  (ok(copyist.get("{melody}/parts/{part}")).body.cut_text("\n\n").1 else "").trim()
}

test "the crew sees a scoring, even after a crash, and only the arranger changes it" {
  with_server(() => {
    Studio { ann, cy, uma, session, scoring: path, .. } = scored_studio()
    expect cy.put(path, body(voice_passages)).status() == 403 and cy.delete(path).status() == 403
    expect sign_up("bo").get(path).status() == 404
    expect uma.get(path).body == shown(duet, "[]")
    kill()
    start([])
    expect uma.get(path).body == shown(duet, "[]")
    expect uma.get("{session}/melodies").int_at("melodies.0.revision") == 1

    expect ann.put(path, body(voice_passages)).body == shown(voice_passages, "[1,4]")
    expect uma.get(path).body == shown(voice_passages, "[1,4]")
    expect [ann, ann].map(who => who.delete(path).status()) == [204, 404]
    expect uma.get(path).status() == 404
  })
}

test "passages are put in order, instruments may share them, and a reply can be sent back" {
  with_server(() => {
    Studio { ann, scoring: path, .. } = scored_studio()
    sent = `"voice":[{"from":3,"to":4},{"from":2,"to":2}],"bass":[{"from":2,"to":4,"octaves":-4}]`
    kept = `"voice":[{"from":2,"to":2},{"from":3,"to":4}],"bass":[{"from":2,"to":4,"octaves":-4}]`
    expect ann.put(path, body(sent)).body == shown(kept, "[1]")
    expect ann.put(path, shown(kept, "[2]")).body == shown(kept, "[1]")
  })
}

test "the arranger can copy a scoring to another melody" {
  with_server(() => {
    Studio { ann, session, scoring: path, .. } = studio_with(["S R G P"])
    other = enter(ann, session, "B", ["P D S^ ,", "G R S ,"], cycle: "4")
    flute = `"flute":[{"from":1,"to":1,"octaves":1}]`
    _ = ok(ann.put("{other}/scoring", body(`"voice":[{"from":1,"to":2}]`)))
    _ = ok(ann.put(path, body(flute)))
    expect ann.put("{other}/scoring", ann.get(path).body).status() == 200
    expect ann.get("{other}/scoring").body == shown(flute, "[2]")
    expect ann.get(path).body == shown(flute, "[]")
  })
}

test "a scoring that's stale or makes no sense is refused, and changes nothing" {
  with_server(() => {
    Studio { ann, scoring: path, .. } = scored_studio()
    for instruments in [
      voice_passages,
      `"voice":[{"from":5,"to":5}]`,
      `"voice":[{"from":0,"to":101}]`,
    ] {
      refusal = ann.put(path, body(instruments, revision: 2))
      expect refusal.status() == 409 and refusal.text_at("error") == "stale"
    }

    for instruments in [
      "",
      `"tuba":[{"from":1,"to":1}]`,
      `"voice":[]`,
      `"voice":[{"from":3,"to":2}]`,
      `"voice":[{"from":4,"to":5}]`,
      `"voice":[{"from":0,"to":1}]`,
      `"voice":[{"from":-9223372036854775808,"to":9223372036854775807}]`,
      `"voice":[{"from":1,"to":2},{"from":2,"to":3}]`,
      `"voice":[{"from":3,"to":3},{"from":1,"to":1},{"from":2,"to":4}]`,
      `"voice":[{"from":1,"to":1}],"voice":[{"from":2,"to":2}]`,
      `"voice":[{"from":1,"to":1,"octaves":5}]`,
      `"voice":[{"from":1,"to":1,"octaves":-5}]`,
      `"voice":[{"from":1,"to":1,"octave":1}]`,
    ] {
      expect (instruments, ann.put(path, body(instruments)).status()) == (instruments, 400)
    }

    expect ann.put(path, body(voice_passages.replace("voice", "v".repeat(20_000)))).status() == 400
    expect ann.get(path).body == shown(duet, "[]")
  })
}

fn with_fifth_phrase(correction: Str) -> Text { correction.replace(`"]`, `","S"]`) }

test "a correction keeps the scoring, and can't change the number of phrases until that's gone" {
  with_server(() => {
    Studio { ann, cy, melody, scoring: path, .. } = unscored_studio()
    fetched = cy.get("{melody}?style=sargam").body
    _ = ok(ann.put(path, body(duet)))
    expect cy.get("{melody}?style=sargam").body == fetched
    expect cy.put(melody, fetched.replace("S R G P", "S R G D")).status() == 200
    expect cy.get(path).body == shown(duet, "[]", revision: 2)
    expect music(cy, melody, "flute/letters").contains("C5 D5 E5 A5")

    expect cy.put(melody, with_fifth_phrase(fetched)).text_at("error") == "stale"
    latest = cy.get("{melody}?style=sargam").body
    for sent in [with_fifth_phrase(latest), latest.replace(`"S R G D ||",`, "")] {
      refusal = cy.put(melody, sent)
      expect refusal.status() == 409 and refusal.text_at("error") == "scored"
      expect refusal.text_at("message").contains("the arranger must remove the scoring first")
      expect cy.get("{melody}?style=sargam").body == latest
    }

    expect ann.delete(path).status() == 204
    expect cy.put(melody, with_fifth_phrase(latest)).status() == 200
    whole = music(cy, melody, "flute/letters")
    expect whole.contains("[4: moved up 1 octave] C5 F5? G4:h ||") and not whole.contains("tacet")
  })
}

test "a scored instrument can't be deleted, until the scoring goes with its melody" {
  with_server(() => {
    Studio { ann, cy, session, melody, scoring: path, .. } = scored_studio()
    expect ann.delete("{session}/instruments/flute").status() == 409
    expect ann.delete("{session}/instruments/bass").status() == 204
    expect cy.delete("{melody}?revision=2").status() == 409 and cy.get(path).status() == 200
    expect cy.delete("{melody}?revision=1").status() == 204 and cy.get(path).status() == 404
    expect ann.put(path, body(duet)).status() == 404
    expect ann.delete("{session}/instruments/flute").status() == 204
  })
}

test "a session that has a scoring can be deleted" {
  with_server(() => {
    Studio { ann, session, scoring: path, .. } = scored_studio()
    expect ann.delete(session).status() == 204 and ann.get(path).status() == 404
  })
}

test "of a scoring and a change that would break it, sent at once, just one is saved" {
  deletes_flute = each(false, true)
  with_server(() => {
    Studio { ann, cy, session, melody, scoring: path, .. } = unscored_studio()
    rival = if deletes_flute {
      ann.new_request("DELETE", "{session}/instruments/flute", "")
    } else {
      cy.new_request("PUT", melody, with_fifth_phrase(cy.get("{melody}?style=sargam").body))
    }

    requests = [ann.new_request("PUT", path, body(duet)), rival]
    statuses = simulate(only: [], () => tasks.map_index(2, at => requests[at].send().status()))
    expect (statuses[0], statuses[1], cy.get(path).status()) is (200, 409, 200)
      or (statuses[0], statuses[1], cy.get(path).status())
        == if deletes_flute { (400, 204, 404) } else { (409, 200, 404) }
  })
}

test "a part has its own phrases in the chosen octaves, is tacet elsewhere, and reads back" {
  with_server(() => {
    Studio { cy, melody, .. } = scored_studio()
    expect music(cy, melody, "flute/letters") == """
      1  [1: moved up 1 octave] C5 D5 E5 G5 ||
      2  [2: tacet] r:h ~:h ||
      3  [3: tacet] r:h ~:h ||
      4  [4] C4 F4? G3:h! ||

      ? Phrase 4, cycle 4, beat 2: F4 is outside the scale.
      ! Phrase 4, cycle 4, beat 3: G3 is too low to play (it sounds G3).
      """

    text = cy.get("{melody}/parts/flute/letters").body
    expect text.contains("\nLength: 16 beats\n")
    reading = cy.post("/readings", text, :text)
    expect reading.json_at("phrases.0.tacet") == "false"
    expect reading.int_at("phrases.0.octaves_moved") == 1
    for at in [1, 2] {
      expect reading.json_at("phrases.{at}")
        == `{"tacet":true,"octaves_moved":0,"notes":`
          + `[{"sounds":"rest","beats":"4","outside_scale":false,"unplayable":false}]}`
    }

    with_pitch = text.replace("[2: tacet] r:h", "[2: tacet] C4:h")
    expect cy.post("/readings", with_pitch, :text).status() == 400
    expect music(cy, melody, "bass/letters")
      == [1, 2, 3, 4].map(number => "{number}  [{number}: tacet] r:h ~:h ||").join("\n")
  })
}

test "a sung line moves as a whole, and a report lists only who has each phrase" {
  with_server(() => {
    Studio { ann, uma, session, melody, .. } = scored_studio()
    for (home, flute, voice) in [
      ("D4", Refit { still_unplayable: [4] }, Refit { newly_moved: [3] }),
      ("F4", Refit { fits_again: [4] }, Refit { newly_moved: [2, 3] }),
      ("Eb4", Refit { still_unplayable: [4] }, Refit { newly_moved: [2, 3] }),
    ] {
      expect uma.get("{session}/fit?home={home}").json_at("melodies.0.instruments")
        == json.object().put("flute", flute).put("voice", voice).finish()
    }

    tried = uma.get("{session}/fit?home=Eb4").body
    expect ann.put("{session}/home", `{"home":"Eb4"}`).body == tried
    expect uma.get("{melody}/part").body.ends_with("""
      1  [1: tacet] z , , , ||
      2  [2: moved down 1 octave] G. P. D. S ||
      3  [3: moved down 1 octave] D. S R G ||
      4  [4: tacet] z , , , ||

      """)

    _ = ok(ann.put("{session}/home", `{"home":"D4"}`))
    expect uma.get("{melody}/part").body
      .contains("[2] G P D S^ ||\n3  [3: moved down 1 octave] D. S R G ||")
  })
}

test "a tacet phrase may cross a bar line, and a phrase of rests isn't moved" {
  with_server(() => {
    Studio { ann, session, .. } = scored_studio()
    melody = enter(ann, session, "Second", ["S R/", "G P D S^", "z/", "P ,"], cycle: "4")
    flute = `"flute":[{"from":1,"to":1,"octaves":1},{"from":3,"to":4,"octaves":1}]`
    expect ann.put("{melody}/scoring", body(flute)).body == shown(flute, "[2]")
    expect music(ann, melody, "flute/sargam") == """
      1  [1: moved up 1 octave] S^ R^/ [2: tacet] z , ,/ ||
      2  , ,/ [3] z/ [4: moved up 1 octave] P^ , ||
      """
  })
}

test "redefining an instrument doesn't overrule a chosen octave" {
  with_server(() => {
    Studio { ann, session, melody, .. } = scored_studio()
    expect ann.put("{session}/instruments/flute", `{"lowest":"G3","highest":"F5"}`).status() == 204
    played = music(ann, melody, "flute/letters")
    expect played.contains("[1: moved up 1 octave] C5 D5 E5 G5! ||")
    expect played.contains("[4] C4 F4? G3:h ||")
  })
}

test "a copyist is still shown a note outside the scale that nobody plays" {
  with_server(() => {
    Studio { ann, cy, session, melody, scoring: path, .. } = scored_studio()
    _ = ok(ann.put(path, body(voice_passages)))
    expect cy.get("{session}/melodies").int_at("melodies.0.notes_outside_scale") == 1
    corrected = cy.put(melody, cy.get("{melody}?style=sargam").body)
    expect corrected.json_at("outside_scale") == `[{"phrase":4,"place":"cycle 4, beat 2"}]`
  })
}
