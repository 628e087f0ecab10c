import server/scenarios { kill, start }
import ./scenes { open_session, sign_up, with_server }

with scenarios

test "a session is made once for each idempotency key, and survives a crash" {
  with_server(() => {
    ann = sign_up("ann")
    session = open_session(ann.with_header("idempotency-key", "k"))
    kill()
    start([])
    expect open_session(ann.with_header("idempotency-key", "k")) == session
    expect ann.get("/sessions").int_at("sessions.size") == 1
    expect ann.get(session).text_at("home") == "C4"
      and ann.get(session).text_at("role") == "arranger"
  })
}

test "opening a session again gets the first reply even once it's deleted, and opens none" {
  with_server(() => {
    ann = sign_up("ann")
    keyed = ann.with_header("idempotency-key", "k")
    session = open_session(keyed)
    expect ann.delete(session).status() == 204
    expect open_session(keyed) == session
    expect ann.get("/sessions").int_at("sessions.size") == 0
  })
}

test "a session is hidden from strangers, and gone once it's deleted" {
  with_server(() => {
    (ann, bo) = (sign_up("ann"), sign_up("bo"))
    session = open_session(ann)
    expect bo.get(session).status() == 404 and bo.delete(session).status() == 404
    expect ann.delete(session).status() == 204
    expect ann.get(session).status() == 404
  })
}
