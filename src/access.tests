// server/two_worlds would find the routes by itself, but it tries every word in each of the four
// names in a part's path, which is more requests than a test may make. So they're listed here.
import server/scenarios { Reply, TestClient, anonymous }
import ./scenes {
  clarinetist, enter, entry_body, furnish, furnished_session, hire, ok, open_session, sargam,
  sign_up, singer, solo, with_server,
}

with scenarios

// `path` is under the session's, and `least` is the lowest role that may send it.
data Probe { least: Role, method: Text, path: Text, body: Text }

fn probe(least: Role, route: Str, body: Str = "") -> Probe {
  (method, path) = route.cut(' ')
  Probe { least, method, path: path else "", body }
}

// A request for each of a session's routes, in an order in which they all work. Add any new route.
fn probes(melody: Str, correction: Str) -> List<Probe> {
  id = melody.cut_last('/').1 else panic("a melody's path ends with its id")
  [
    probe(:player, "GET"),
    probe(:player, "GET /crew"),
    probe(:player, "GET /definitions"),
    probe(:player, "GET /melodies"),
    probe(:player, "GET /fit?home=G5"),
    probe(:player, "GET /fit?from=G5"),
    probe(:player, "GET /melodies/{id}/part"),
    probe(:player, "GET /melodies/{id}/part?cycles=1"),
    probe(:player, "GET /melodies/{id}/scoring"),
    probe(:arranger, "DELETE /melodies/{id}/scoring"),
    probe(:arranger, "PUT /melodies/{id}/scoring", solo),
    probe(:copyist, "GET /melodies/{id}?style=sargam"),
    probe(:copyist, "GET /melodies/{id}/parts/voice/sargam"),
    probe(:copyist, "GET /melodies/{id}/parts/voice/sargam?cycles=1"),
    probe(:copyist, "PUT /melodies/{id}", correction),
    probe(:copyist, "POST /melodies", entry_body("Finale", ["S"])),
    probe(:copyist, "DELETE /melodies/{id}?revision=2"),
    probe(:arranger, "PUT /home", `{"home":"E4"}`),
    probe(:arranger, "PUT /scales/spare", `{"notes":"S P"}`),
    probe(:arranger, "PUT /styles/spare", sargam),
    probe(:arranger, "PUT /instruments/spare", `{"lowest":"C4","highest":"C5"}`),
    probe(:arranger, "PUT /crew/joe", clarinetist),
    probe(:arranger, "DELETE /scales/spare"),
    probe(:arranger, "DELETE /styles/spare"),
    probe(:arranger, "DELETE /instruments/spare"),
    probe(:arranger, "DELETE /crew/joe"),
    probe(:arranger, "DELETE"),
  ]
}

fn Probe.send(self, client: TestClient, session: Str) -> Reply {
  client.call(@method, "{session}{@path}", @body)
}

test "each route works for the roles that may use it, and refuses the others" {
  role = each(Role.all)
  with_server(() => {
    (ann, _) = (sign_up("ann"), sign_up("joe"))
    session = furnished_session(ann)
    caller = if role is :arranger { ann } else { sign_up("bo") }
    _ = ok(ann.put("{session}/crew/{caller.name}", singer.replace("player", role.name)))
    melody = enter(ann, session, "Opening", ["S R"])
    _ = ok(ann.put("{melody}/scoring", solo))
    for request in probes(melody, ann.get("{melody}?style=sargam").body) {
      status = request.send(caller, session).status()
      is_allowed = role is :arranger or request.least is :player or role == request.least
      expect (request.path, status / 100 == 2, status == 403)
        == (request.path, is_allowed, not is_allowed)
    }
  })
}

// All of a reply but its date and its request's number.
fn seen(reply: Reply) -> Text {
  headers = reply.header_text.lines().filter(line => line.cut(':').0 is not "date" | "x-request-id")
  "{reply.status()}\n{headers.join("\n")}\n{reply.body}"
}

// Bo arranges a session of his own, and Pia, who plays in it, has been dismissed from Ann's.
test "no reply to an outsider depends on what a session holds, or on whether it exists" {
  with_server(() => {
    (ann, bo, _) = (sign_up("ann"), sign_up("bo"), sign_up("joe"))
    (hers, his) = (open_session(ann), furnished_session(bo))
    outsiders = [bo, hire(bo, his, "pia", singer), anonymous()]
    own_melody = enter(bo, his, "Opening", ["S"])
    own_reads = probes(own_melody, "").filter(request => request.method == "GET")
    at_first = replies_to(outsiders, own_reads, his)

    furnish(ann, hers)
    _ = ok(ann.put("{hers}/crew/pia", `{"role":"copyist"}`))
    melody = enter(outsiders[1], hers, "Opening", ["S M P^^"])
    _ = ok(ann.put("{melody}/scoring", solo))
    _ = ok(ann.delete("{hers}/crew/pia"))
    requests = probes(melody, ann.get("{melody}?style=sargam").body)
    by_id = requests.filter(request => request.path.starts_with("/melodies/"))
    absent = by_id.map(request => Probe {
      ..request,
      path: request.path.replace("/melodies/", "/melodies/0"),
    })

    no_session = replies_to(outsiders, requests, "/sessions/none")
    no_melody = replies_to(outsiders, absent, his)

    // Ann changes her session by each route in turn, and last of all deletes it.
    for step in [requests[0]] + requests.filter(request => request.method != "GET") {
      _ = ok(step.send(ann, hers))
      expect replies_to(outsiders, requests, hers) == no_session
      expect replies_to(outsiders, by_id, his) == no_melody
      expect replies_to(outsiders, own_reads, his) == at_first
    }
  })
}

fn replies_to(clients: [TestClient], requests: [Probe], session: Str) -> List<Text> {
  clients.flat_map(client => {
    requests.map(request => seen(request.send(client, session))) + [seen(client.get("/sessions"))]
  })
}

test "a dismissed copyist who repeats an entry isn't shown the melody again" {
  with_server(() => {
    ann = sign_up("ann")
    session = furnished_session(ann)
    cy = hire(ann, session, "cy", `{"role":"copyist"}`).with_header("idempotency-key", "take-1")
    body = entry_body("Opening", ["S M"])
    _ = ok(cy.post("{session}/melodies", body))
    _ = ok(ann.delete("{session}/crew/cy"))
    expect cy.post("{session}/melodies", body).status() == 404
  })
}

type Loss = demoted | dismissed | session_deleted

test "a repeated write shows its first reply only to someone who may still make that write" {
  loss = each(Loss.all)
  with_server(() => {
    (ann, _) = (sign_up("ann"), sign_up("joe"))
    session = furnished_session(ann)
    cy = hire(ann, session, "cy", `{"role":"copyist"}`)
    melody = enter(ann, session, "Opening", ["S R"])
    _ = ok(ann.put("{melody}/scoring", solo))

    // Only an arranger's writes go further than a copyist's, and an arranger can't be dismissed.
    caller = if loss is :session_deleted { ann } else { cy }
    writes = probes(melody, ann.get("{melody}?style=sargam").body).filter(request => {
      request.method != "GET"
        and request.path != ""
        and (loss is :session_deleted or request.least is :copyist)
    })

    keyed = List.filled_by(writes.size, at => caller.with_header("idempotency-key", "write-{at}"))
    first = List.filled_by(writes.size, at => ok(writes[at].send(keyed[at], session)))
    for at, request in writes {
      expect ok(request.send(keyed[at], session)).body == first[at].body
    }

    _ = ok(match loss {
      :demoted => ann.put("{session}/crew/cy", singer)
      :dismissed => ann.delete("{session}/crew/cy")
      :session_deleted => ann.delete(session)
    })

    // A reply with no body has nothing to show.
    for at, request in writes {
      if first[at].body.is_empty() { continue }
      expect seen(request.send(keyed[at], session)) == seen(request.send(caller, session))
    }
  })
}

test "a definition can be deleted while another session uses one of the same name" {
  with_server(() => {
    (ann, bo) = (sign_up("ann"), sign_up("bo"))
    (hers, his) = (furnished_session(ann), furnished_session(bo))
    _ = hire(ann, hers, "uma", singer)
    _ = enter(ann, hers, "Opening", ["S"])
    for path in ["scales/mohanam", "styles/sargam", "instruments/voice"] {
      expect ann.delete("{hers}/{path}").status() == 409
        and bo.delete("{his}/{path}").status() == 204
    }
  })
}
