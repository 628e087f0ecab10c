// These tests break each rule on purpose, which the routes never do.
import ./music/cycle
import ./music/instrument { Instrument }
import ./music/samples
import ./music/scale
import ./music/share { Passage, Passages }
import ./state { Chair, Melody, Seat, Session }
import ./names

fn open_session(edit state: State, id: Str, arranger: Str) {
  state.sessions.put(id, Private(id, Session { title: "Reel 1", home: 60 }))
  state.seats.put((id, arranger), Private(id, Seat { role: :arranger }))
}

fn seat(edit state: State, member: Str, role: Role) {
  state.seats.put(("s", member), Private("s", Seat { role }))
}

// Ann arranges session "s", Cy copies for it, and Pia plays in it.
fn studio() -> State {
  var state = State {}
  open_session(edit state, "s", "ann")
  seat(edit state, "cy", :copyist)
  seat(edit state, "pia", :player)
  state.scales.put(("s", "raga"), Private("s", scale.of("S P")))
  put_melody(edit state, "m", 1)
  put_melody(edit state, "scored", 1)
  state.instruments.put(("s", "flute"), Private("s", flute))
  put_scoring(edit state, "scored")
  state
}

fn put_scoring(edit state: State, id: Str, name: Str = "flute", to: Int = 1) {
  var instruments = Map<Text, Passages>()
  instruments[name] = [Passage { from: 1, to }]
  state.scorings.put(("s", id), Private("s", Scoring { instruments }))
}

fn put_melody(edit state: State, id: Str, revision: Int, scale: names.Name = "raga") {
  melody = Melody {
    title: "Take {revision}",
    scale,
    cycle: cycle.of("4"),
    phrases: samples.phrases_of([]),
    revision,
  }

  state.melodies.put(("s", id), Private("s", melody))
}

fn is_allowed(user_id: Str, make_edit: fn(edit State)) -> Bool {
  var after = studio(), tx = saved_state.fake_tx(user_id, Moment.epoch())
  make_edit(edit after)
  saved_state.run_rules(studio(), after, edit tx)
  tx.broken_rule is none
}

fn who_may(make_edit: fn(edit State)) -> Text {
  ["ann", "cy", "pia", "stranger", ""].filter(user => is_allowed(user, make_edit)).join(" ")
}

test "only its arranger changes or deletes a session" {
  moved = Private("s", Session { title: "Reel 1", home: 62 })
  expect who_may(state => state.sessions.put("s", moved)) == "ann"
  expect who_may(state => state.remove_session("s")) == "ann"
}

test "only the arranger changes the crew, though anyone may leave" {
  expect who_may(state => seat(edit state, "stranger", :player)) == "ann"
  expect who_may(state => seat(edit state, "pia", :copyist)) == "ann"
  expect who_may(state => state.seats.remove(("s", "pia"))) == "ann pia"
}

test "a session's one arranger is whoever opened it" {
  expect who_may(state => open_session(edit state, "t", "cy")) == "cy"
  expect who_may(state => seat(edit state, "cy", :arranger)) == ""
  expect who_may(state => seat(edit state, "ann", :player)) == ""
  expect who_may(state => state.seats.remove(("s", "ann"))) == ""
}

const flute = Instrument { lowest: 60, highest: 96 }

test "only the arranger defines things" {
  expect who_may(state => state.scales.put(("s", "x"), Private("s", scale.of("S P")))) == "ann"
  expect who_may(state => state.styles.put(("s", "x"), Private("s", samples.sargam()))) == "ann"
  expect who_may(state => state.instruments.put(("s", "x"), Private("s", flute))) == "ann"
  expect who_may(state => state.instruments.put(("s", "x"), Private("t", flute))) == ""
}

test "only the arranger and copyists enter, correct and delete melodies" {
  expect who_may(state => put_melody(edit state, "new", 1)) == "ann cy"
  expect who_may(state => put_melody(edit state, "m", 2)) == "ann cy"
  expect who_may(state => state.melodies.remove(("s", "m"))) == "ann cy"
}

test "only the arranger scores a melody, or removes its scoring" {
  expect who_may(state => put_scoring(edit state, "m")) == "ann"
  expect who_may(state => state.scorings.remove(("s", "scored"))) == "ann"
}

test "a scoring's melody, phrases and instruments exist" {
  expect who_may(state => put_scoring(edit state, "nowhere")) == ""
  expect who_may(state => put_scoring(edit state, "m", to: 2)) == ""
  expect who_may(state => put_scoring(edit state, "m", "tuba")) == ""
}

test "a scoring doesn't outlast its melody, its instruments or its number of phrases" {
  key: RowKey = ("s", "scored")
  expect who_may(state => state.instruments.remove(("s", "flute"))) == ""
  expect who_may(state => state.melodies.remove(key)) == ""
  expect "ann cy" == who_may(state => {
    state.melodies.remove(key)
    state.scorings.remove(key)
  })

  was = opened(studio().melodies.get(key)) else panic("the studio has a scored melody")
  longer = Private("s", Melody { ..was, phrases: was.phrases + was.phrases, revision: 2 })
  expect who_may(state => state.melodies.put(key, longer)) == ""
  expect who_may(state => state.melodies.put(("s", "m"), longer)) == "ann cy"
  expect who_may(state => put_melody(edit state, "scored", 2)) == "ann cy"
}

test "a melody's scale exists" {
  expect who_may(state => put_melody(edit state, "new", 1, "nowhere")) == ""
  expect who_may(state => state.scales.remove(("s", "raga"))) == ""
}

test "a player's instrument exists" {
  lost = Private("s", Seat { role: :player, plays: Chair { instrument: "x", style: "x" } })
  expect who_may(state => state.seats.put(("s", "pia"), lost)) == ""
}

test "a melody changes only by a correction, which is its next revision" {
  expect who_may(state => put_melody(edit state, "m", 3)) == ""
  expect "" == who_may(state => {
    state.sessions.put("s", Private("s", Session { title: "Reel 1", home: 62 }))
    put_melody(edit state, "m", 2)
  })

  expect "" == who_may(state => {
    state.scales.put(("s", "raga"), Private("s", scale.of("S M1")))
    put_melody(edit state, "m", 2)
  })
}

test "a session has at most 100 of each thing" {
  count = each(100, 101)
  expect (count == 100) == is_allowed("ann", state => {
    for id in 1..count { state.instruments.put(("s", "{id}"), Private("s", flute)) }
  })
}

test "a row belongs to its session, and doesn't outlast it" {
  expect who_may(state => state.seats.put(("s", "bo"), Private("t", Seat { role: :player }))) == ""
  expect who_may(state => state.sessions.remove("s")) == ""
}

test "an arranger has at most 50 sessions" {
  expect is_allowed("ann", state => for id in 1..50 { open_session(edit state, "{id}", "ann") })
  expect not is_allowed("ann", state => for id in 1..51 { open_session(edit state, "{id}", "ann") })
}

test "a crew has at most 200 people" {
  expect is_allowed("ann", state => for id in 3..200 { seat(edit state, "{id}", :player) })
  expect not is_allowed("ann", state => for id in 3..201 { seat(edit state, "{id}", :player) })
}

test "a removed member leaves every crew, and their own sessions go with them" {
  (member, sessions, seats) = each(("ann", 0, 0), ("cy", 1, 2))
  var state = studio(), tx = saved_state.fake_tx(member, Moment.epoch())
  state.remove_member(edit tx, member)
  saved_state.run_rules(studio(), state, edit tx)
  expect tx.broken_rule is none
    and state.sessions.size() == sessions
    and state.seats.size() == seats
}
