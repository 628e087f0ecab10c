import json
import server/scenarios { Reply, anonymous }
import ./scenes { hire, open_session, sign_up, with_server }

with scenarios

fn send_login(path: Str, name: Str) -> Reply {
  anonymous()
    .post(path, json.object().put("name", name).put("password", "a long password").finish())
}

test "an email address is refused at sign-up, and makes no account" {
  with_server(() => {
    for name in ["joe@example.com", "joe@home"] {
      refusal = send_login("/join", name)
      expect refusal.status() == 400 and refusal.text_at("message").contains("plain name")
      expect send_login("/login", name).status() == 401
    }

    ann = sign_up("ann")
    session = open_session(ann)
    for name in ["joe", "@joe"] {
      expect hire(ann, session, name, `{"role":"player"}`).get(session).status() == 200
    }
  })
}
