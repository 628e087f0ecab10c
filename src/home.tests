import tasks
import server/scenarios
import ./scenes {
  Studio, clarinetist, enter, furnished_session, hire, ok, open_session, session_with_flute,
  sign_up, studio_with, with_server,
}

with scenarios

test "a new home note shows which phrases no longer fit, and moves every part" {
  with_server(() => {
    ann = sign_up("ann")
    session = furnished_session(ann)
    joe = hire(ann, session, "joe", clarinetist)
    melody = enter(ann, session, "Opening", ["S R G P", "S^ G^", "P. G^"])
    _ = enter(ann, session, "Drone", ["S"])
    expect joe.get("{session}/fit").int_at("melodies.size") == 0

    tried = joe.get("{session}/fit?home=D4")
    expect tried.int_at("melodies.size") == 1 and tried.text_at("melodies.0.title") == "Opening"
    expect tried.json_at("melodies.0.instruments")
      == `{"voice":{"newly_unplayable":[3],"still_unplayable":[],"newly_moved":[2],"fits_again":[]}}`
    expect joe.put("{session}/home", `{"home":"D4"}`).status() == 403
    expect ann.get(session).text_at("home") == "C4"

    expect ann.put("{session}/home", `{"home":"D4"}`).body == tried.body
    expect joe.get("{melody}/part").body
      .contains("1  [1] E4 F#4 G#4 B4 | [2] E5 G#5 | [3] B3 G#5 ||")
    expect ann.get("{melody}/parts/voice/sargam").body.contains("[3] P. G^! ||")

    back = ann.put("{session}/home", `{"home":"C4"}`)
    expect back.json_at("melodies.0.instruments.voice.fits_again") == "[2,3]"
  })
}

test "a report covers each melody on each instrument, in the order that they were entered" {
  with_server(() => {
    ann = sign_up("ann")
    session = furnished_session(ann)
    _ = enter(ann, session, "Low", ["S", "P."])
    _ = enter(ann, session, "Silent", ["z"])
    _ = enter(ann, session, "High", ["P^"])
    report = ann.put("{session}/home", `{"home":"F#3"}`)
    expect report.int_at("melodies.size") == 2
    expect report.json_at("melodies.0.instruments.voice.newly_moved") == "[1,2]"
    expect report.json_at("melodies.0.instruments.clarinet.newly_moved") == "[2]"
    expect report.json_at("melodies.1.instruments")
      == `{"voice":{"newly_unplayable":[],"still_unplayable":[],"newly_moved":[],"fits_again":[1]}}`
  })
}

test "when the home note is changed twice at once, one report starts where the other ends" {
  with_server(() => {
    ann = sign_up("ann")
    session = furnished_session(ann)
    bodies = [`{"home":"D4"}`, `{"home":"E4"}`]
    replies =
      simulate(only: [], () => tasks.map_index(2, at => ann.put("{session}/home", bodies[at])))
    steps = replies.map(reply => "{reply.text_at("from")}-{reply.text_at("to")}").sorted().join(" ")
    expect (steps, ann.get(session).text_at("home")) is ("C4-D4 D4-E4", "E4")
      | ("C4-E4 E4-D4", "D4")
  })
}

test "a slip in trying a home note is refused, naming the parameter" {
  with_server(() => {
    ann = sign_up("ann")
    session = furnished_session(ann)
    for (query, name) in [
      ("hom=B3", "hom"),
      ("home=B3&form=C4", "form"),
      ("home=", "home"),
      ("from=", "from"),
      ("from=H4", "from"),
    ] {
      refusal = ann.get("{session}/fit?{query}")
      expect (query, refusal.status()) == (query, 400)
      expect refusal.text_at("field") == name and refusal.text_at("message").starts_with("{name}:")
    }

    expect ann.get("{session}/fit").body == `{"from":"C4","to":"C4","melodies":[]}`
  })
}

test "an outsider's slip gets the same refusal whether or not the session exists" {
  with_server(() => {
    (session, bo) = (open_session(sign_up("ann")), sign_up("bo"))
    expect bo.get("{session}/fit?hom=B3").status() == 400
    expect bo.get("/sessions/none/fit?hom=B3").status() == 400
  })
}

// Each is as it's sent, and then as it's meant.
const names: List<(Text, Text)> = [
  ("home", "home"),
  ("%68ome", "home"),
  ("from", "from"),
  ("hom", "hom"),
  ("Home", "Home"),
  ("home+", "home "),
  ("home%5B%5D", "home[]"),
  ("to", "to"),
  ("%FF", "\u{fffd}"),
]

const values: List<(Text, Text?)> = [
  ("=B3", "B3"),
  ("=F%234", "F#4"),
  ("=H4", none),
  ("=", none),
  ("", none),
]

type NameAt = Int where 0 <= it < names.size
type ValueAt = Int where 0 <= it < values.size

test "a trial either uses all of its query, or is refused for a part that it can't use" (
  drawn: [(NameAt, ValueAt)?; 3],
) {
  sent = drawn.filter_map(pick => pick.map(((name, value)) => (names[name], values[value])))
  query = sent.map(((name, value)) => "{name.0}{value.0}").join("&")
  meant = sent.map(((name, value)) => (name.1, value.1))
  unusable = meant.filter(((name, note)) => {
    name is not "home" | "from" or note is none or meant.count(other => other.0 == name) > 1
  })

  with_server(() => {
    ann = sign_up("ann")
    reply = ann.get("{open_session(ann)}/fit?{query}")
    expect (query, reply.status()) == (query, if unusable.is_empty() { 200 } else { 400 })
    if unusable.is_empty() {
      expect reply.text_at("from") == (meant.first_where(it => it.0 == "from")?.1 else "C4")
      expect reply.text_at("to") == (meant.first_where(it => it.0 == "home")?.1 else "C4")
    } else {
      expect unusable.any(it => it.0 == reply.text_at("field"))
    }
  })
}

test "anyone in the crew can ask for a report again" {
  with_server(() => {
    ann = sign_up("ann")
    session = session_with_flute(ann)
    joe = hire(ann, session, "joe", clarinetist)
    _ = enter(ann, session, "A", ["S R G P"], cycle: "4")
    _ = enter(ann, session, "B", ["P D S^ ,"], cycle: "4")
    changed = ann.put("{session}/home", `{"home":"B3"}`)
    expect changed.int_at("melodies.size") == 1 and changed.text_at("melodies.0.title") == "A"
    expect changed.json_at("melodies.0.instruments")
      == `{"flute":{"newly_unplayable":[],"still_unplayable":[],"newly_moved":[1],"fits_again":[]}}`

    for query in ["from=C4", "from=C4&home=B3"] {
      expect joe.get("{session}/fit?{query}").body == changed.body
    }

    expect joe.get("{session}/fit?home=C4").json_at("melodies.0.instruments.flute.fits_again")
      == "[1]"
    expect ann.get(session).text_at("home") == "B3"
    expect sign_up("bo").get("{session}/fit?from=C4").status() == 404
  })
}

test "a report that's asked for again is of the instruments as they are now" {
  with_server(() => {
    Studio { ann, session, .. } = studio_with(["S R G P"])
    changed = ann.put("{session}/home", `{"home":"B3"}`)
    expect changed.json_at("melodies.0.instruments.flute.newly_moved") == "[1]"
    _ = ok(ann.put("{session}/instruments/flute", `{"lowest":"B3","highest":"C7"}`))
    expect ann.get("{session}/fit?from=C4").int_at("melodies.size") == 0
  })
}

test "a report that's too large to be repeated can be asked for again" {
  with_server(() => {
    ann = sign_up("ann")
    session = open_session(ann)
    _ = ok(ann.put("{session}/scales/mohanam", `{"notes":"S R2 G3 P D2"}`))
    _ = ok(ann.put("{session}/styles/sargam", scenes.sargam))
    for n in 0..50 {
      _ = ok(ann.put("{session}/instruments/i{n}", `{"lowest":"C4","highest":"C6"}`))
    }

    for n in 0..100 {
      _ = enter(ann, session, "Cue {n}", List.filled(45, "S R G P"), cycle: "4")
    }

    keyed = ann.with_header("idempotency-key", "lower")
    first = ok(keyed.put("{session}/home", `{"home":"B3"}`)).body
    every_phrase = List.filled_by(45, at => "{at + 1}").join(",")
    expect first.count("\"newly_moved\":[{every_phrase}]") == 50 * 100 and first.size > 1 << 20

    repeat = keyed.put("{session}/home", `{"home":"B3"}`)
    expect repeat.status() == 409 and repeat.text_at("error") == "already_done"
    expect ann.get("{session}/fit?from=C4").body == first
  })
}

type NearHome = Int where 53 <= it <= 67

test "every report that a change of home note gave can be had again, and asking changes nothing" (
  homes: [NearHome; 4],
) {
  with_server(() => {
    ann = sign_up("ann")
    session = session_with_flute(ann)
    joe = hire(ann, session, "joe", clarinetist)
    _ = enter(ann, session, "Opening", ["S R G P", "S^ G^", "P. G^"])
    scored = enter(ann, session, "Solo", ["P. S", "D^"])
    _ = ok(ann.put("{scored}/scoring", scenes.solo))

    var given = List<scenarios.Reply>()
    for home in homes {
      now = pitch.name(home)
      given.push(ok(ann.put("{session}/home", `{"home":"NOTE"}`.replace("NOTE", now))))
      for first in given {
        (from, to) = (first.text_at("from"), first.text_at("to"))
        (from_part, to_part) = ("from={from.percent_encode()}", "home={to.percent_encode()}")
        expect joe.get("{session}/fit?{from_part}&{to_part}").body == first.body
        if from == now { expect joe.get("{session}/fit?{to_part}").body == first.body }
        if to == now {
          expect joe.get("{session}/fit?{from_part}").body == first.body
        }
      }

      expect ann.get(session).text_at("home") == now
    }
  })
}
