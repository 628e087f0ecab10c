// Steps that the scenario tests share. They run the real server on a simulated network and disk.
import server/scenarios { Reply, TestClient, anonymous, as_user }
import ./main

pub fn with_server(scene: fn()) { scenarios.run(main.main, scene) }

pub fn sign_up(name: Str) -> TestClient {
  as_user(name).with_login(anonymous().post("/join", "name={name}&password={name}+password", :form))
}

pub fn ok(reply: Reply) -> Reply {
  expect (reply.status() / 100, reply.body) is (2, _)
  reply
}

// Returns the session's path.
pub fn open_session(arranger: TestClient) -> Text {
  body = `{"title":"NAME's reel","home":"C4"}`.replace("NAME", arranger.name)
  "/sessions/{ok(arranger.post("/sessions", body)).text_at("id")}"
}

// Signs someone up, and puts them in the crew.
pub fn hire(arranger: TestClient, session: Str, name: Str, seat: Str) -> TestClient {
  hired = sign_up(name)
  _ = ok(arranger.put("{session}/crew/{name}", seat))
  hired
}
