import json
import server/saved_state
import server/scenarios { Reply, anonymous, as_user, day, kill, start, wait }
import ./crew
import ./main
import ./sessions
import ./scenes { hire, ok, open_session, sign_up, with_server }

with scenarios

fn send_login(path: Str, name: Str) -> Reply {
  anonymous()
    .post(path, json.object().put("name", name).put("password", "a long password").finish())
}

test "an email address is refused at sign-up, and makes no account" {
  with_server(() => {
    for name in ["joe@example.com", "joe@home"] {
      refusal = send_login("/join", name)
      expect refusal.status() == 400 and refusal.text_at("message").contains("plain name")
      expect send_login("/login", name).status() == 401
    }

    ann = sign_up("ann")
    session = open_session(ann)
    for name in ["joe", "@joe", "@joe@home"] {
      expect hire(ann, session, name, `{"role":"player"}`).get(session).status() == 200
    }
  })
}

test "a repeat of signing up is told that the name is taken, and one of logging in gets a new token" {
  with_server(() => {
    body = `{"name":"ann","password":"a long password"}`
    joining = anonymous().with_header("idempotency-key", "join")
    _ = ok(joining.post("/join", body))
    repeat = joining.post("/join", body)
    expect repeat.status() == 409 and repeat.text_at("error") == "taken"

    logging_in = anonymous().with_header("idempotency-key", "login")
    (first, second) = (ok(logging_in.post("/login", body)), ok(logging_in.post("/login", body)))
    expect first.text_at("token") != second.text_at("token")
  })
}

test "an old login needs the password to delete the account" {
  with_server(() => {
    ann = sign_up("ann")
    wait(day)
    expect ann.delete("/me").status() == 403
    expect ann.call("DELETE", "/me", `{"password":"ann password"}`).status() == 204
  })
}

test "deleting an account gives up its seats, and deletes its own sessions" {
  with_server(() => {
    ann = sign_up("ann")
    session = open_session(ann)
    cy = hire(ann, session, "cy", `{"role":"copyist"}`)
    pia = hire(ann, session, "pia", `{"role":"player"}`)
    _ = ok(cy.delete("/me"))
    expect pia.get("{session}/crew").int_at("crew.size") == 2

    _ = ok(ann.delete("/me"))
    wait(1m)
    expect pia.get("/sessions").int_at("sessions.size") == 0
  })
}

// With ANY_NAME=yes, this is a server that signs up every name that the library allows.
fn either_server() -> u8 {
  if Env.get("ANY_NAME") == "yes" {
    serve_any_name() catch _ { return 1 }
  } else {
    main.main()
  }
}

fn serve_any_name() -> u8 {
  with saved_state.Store = database.open() {
    http.serve(
      "127.0.0.1",
      scenarios.port,
      http.Config {},
      request => members.identify_caller(request, database.members()),
      http.coded_errors,
      add_lax_routes,
      store: database.upkeep(),
    )
  }

  0
}

fn add_lax_routes(edit router: http.Router<Text>) {
  router.write(
    "POST /join",
    (_: Anyone<NoLimit>, request: Request) => members.sign_up_by_name(request, database),
  )
  members.on_removed(edit router, database, State.remove_member)
  sessions.add_routes(edit router)
  crew.add_routes(edit router)
}

// These make addresses, and names that are awkward in a path.
const pieces: List<Text> = ["@", "joe", ".com", "é", "ச", ".", "/", "%2F", "?", "\\", ";", " "]
type Piece = Int where 0 <= it < 12

test "a name is refused exactly if it couldn't be added, and an account that has it still logs in" (
  picks: [Piece?; 4],
) {
  name = picks.filter_map(pick => pick.map(at => pieces[at])).join("")
  scenarios.run(either_server, settings: ["ANY_NAME=yes"], () => {
    ann = sign_up("ann")
    seat = "{open_session(ann)}/crew/{name.percent_encode()}"
    has_account = send_login("/join", name).status() == 200
    can_be_added = ann.put(seat, `{"role":"player"}`).status() == 200

    kill()
    start(["ANY_NAME=no"])
    if has_account {
      expect send_login("/join", name).status() == if can_be_added { 409 } else { 400 }
      _ = ok(as_user("joe").with_login(ok(send_login("/login", name))).delete("/me"))
    }

    expect send_login("/join", name).status() == if can_be_added { 200 } else { 400 }
    expect (ann.put(seat, `{"role":"player"}`).status() == 200) == can_be_added
  })
}
