// Steps that the scenario tests share. They run the real server on a simulated network and disk.
import json { Json }
import server/scenarios { Reply, TestClient, anonymous, as_user }
import ./main

pub fn with_server(scene: fn()) { scenarios.run(main.main, scene) }

pub fn sign_up(name: Str) -> TestClient {
  as_user(name).with_login(anonymous().post("/join", "name={name}&password={name}+password", :form))
}

pub fn ok(reply: Reply) -> Reply {
  expect (reply.status() / 100, reply.body) is (2, _)
  reply
}

// Returns the session's path.
pub fn open_session(arranger: TestClient) -> Text {
  body = `{"title":"NAME's reel","home":"C4"}`.replace("NAME", arranger.name)
  "/sessions/{ok(arranger.post("/sessions", body)).text_at("id")}"
}

// Signs someone up, and puts them in the crew.
pub fn hire(arranger: TestClient, session: Str, name: Str, seat: Str) -> TestClient {
  hired = sign_up(name)
  _ = ok(arranger.put("{session}/crew/{name}", seat))
  hired
}

pub const sargam =
  `{"kind":"syllables","names":["S","R","G","M","P","D","N"],"sharp":"#","flat":"b",`
    + `"rest":"z","hold":",","octaves":{"up":"^","down":"."},"durations":[{"sign":"/","beats":"1/2"}]}`

// Its octave marks are a combining dot above and below.
pub const dots = sargam.replace(`"up":"^","down":"."`, `"up":"\u0307","down":"\u0323"`)

pub const letters =
  `{"kind":"western","names":["C","D","E","F","G","A","B"],"sharp":"#","flat":"b",`
    + `"rest":"r","hold":"~","durations":[{"sign":":h","beats":"2"},{"sign":":e","beats":"1/2"}]}`

// Opens a session in C4, with a scale, two styles and two instruments.
pub fn furnished_session(arranger: TestClient) -> Text {
  session = open_session(arranger)
  furnish(arranger, session)
  session
}

pub fn furnish(arranger: TestClient, session: Str) {
  clarinet = `{"lowest":"D3","highest":"Bb6","transposition":-2}`
  _ = ok(arranger.put("{session}/scales/mohanam", `{"notes":"S R2 G3 P D2"}`))
  _ = ok(arranger.put("{session}/styles/sargam", sargam))
  _ = ok(arranger.put("{session}/styles/letters", letters))
  _ = ok(arranger.put("{session}/instruments/clarinet", clarinet))
  _ = ok(arranger.put("{session}/instruments/voice", `{"lowest":"G3","highest":"E5"}`))
}

// The same with a flute too.
pub fn session_with_flute(arranger: TestClient) -> Text {
  session = furnished_session(arranger)
  _ = ok(arranger.put("{session}/instruments/flute", `{"lowest":"C4","highest":"C7"}`))
  session
}

pub fn entry_body(
  title: Str,
  phrases: List<Text>,
  style: Str = "sargam",
  cycle: Str = "4+2+2",
  scale: Str = "mohanam",
) -> Text {
  json.object()
    .put("title", title)
    .put("scale", scale)
    .put("style", style)
    .put("cycle", cycle)
    .put("phrases", phrases)
    .finish()
}

// Returns the melody's path.
pub fn enter(
  copyist: TestClient,
  session: Str,
  title: Str,
  phrases: List<Text>,
  cycle: Str = "4+2+2",
  scale: Str = "mohanam",
) -> Text {
  body = entry_body(title, phrases, cycle: cycle, scale: scale)
  "{session}/melodies/{ok(copyist.post("{session}/melodies", body)).text_at("id")}"
}

// Enters S R G P in that scale, at the home note C#4, and returns the melody's path.
pub fn melody_at_c_sharp(arranger: TestClient, notes: Str) -> Text {
  session = furnished_session(arranger)
  clarinet = `{"lowest":"G3","highest":"C7","transposition":-2}`
  _ = ok(arranger.put("{session}/home", `{"home":"C#4"}`))
  _ = ok(arranger.put("{session}/scales/raga", `{"notes":"NOTES"}`.replace("NOTES", notes)))
  _ = ok(arranger.put("{session}/instruments/violin", violin))
  _ = ok(arranger.put("{session}/instruments/clarinet", clarinet))
  enter(arranger, session, "Opening", ["S R G P"], cycle: "4", scale: "raga")
}

// Ann arranges the session, Cy copies for it, and Uma sings in it. The rest are paths.
pub data Studio {
  ann: TestClient,
  cy: TestClient,
  uma: TestClient,
  session: Text,
  melody: Text,
  scoring: Text,
}

// The session has a flute, and one melody in cycles of four beats, which isn't scored yet.
pub fn studio_with(phrases: List<Text>) -> Studio {
  ann = sign_up("ann")
  session = session_with_flute(ann)
  (cy, uma) = (hire(ann, session, "cy", `{"role":"copyist"}`), hire(ann, session, "uma", singer))
  melody = enter(cy, session, "Song", phrases, cycle: "4")
  Studio { ann, cy, uma, session, melody, scoring: "{melody}/scoring" }
}

pub data ReadNote is Json { sounds: Text, beats: Text, outside_scale: Bool, unplayable: Bool }

// The first phrase in a reply from /readings.
pub fn notes_in(reading: Reply) -> List<ReadNote> {
  json.decode<List<ReadNote>>(reading.json_at("phrases.0.notes"))
}

// Its pitches, each with ? if it's outside the scale and ! if it's unplayable.
pub fn sounds_in(reading: Reply) -> Text {
  notes_in(reading)
    .map(note => {
      outside = if note.outside_scale { "?" } else { "" }
      "{note.sounds}{outside}{if note.unplayable { "!" } else { "" }}"
    })
    .join(" ")
}

pub const violin = `{"lowest":"G3","highest":"C7"}`
pub const clarinetist = `{"role":"player","plays":{"instrument":"clarinet","style":"letters"}}`
pub const singer = `{"role":"player","plays":{"instrument":"voice","style":"sargam"}}`
pub const solo = `{"revision":1,"instruments":{"voice":[{"from":1,"to":1}]}}`
