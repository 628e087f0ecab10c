// The routes for recording sessions.
import json { Json }
import server/http { Created, Reply, Request, Response, SignedIn }
import server/private_rows { Private }
import server/verbs { Verbs }
import ./names { Title }
import ./state { database, Session }

pub fn add_routes(edit router: http.Router<Text>) { router.write("POST /sessions", create) }

data NewSession is Json { title: Title }
data SessionView is Json { id: Text, title: Text }

fn create(caller: SignedIn<Text>, request: Request, new: NewSession) -> Response {
  database.write(request, caller, (state, tx) => {
    id = tx.new_id()
    state.sessions.insert((tx.user_id, id), Private(id, Session { title: new.title }))
    Created(SessionView { id, title: new.title }).respond()
  })
}
