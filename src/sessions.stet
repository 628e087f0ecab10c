// The routes for recording sessions.
import json { Json }
import server/http { Created, Reply, Request, Response, SignedIn }
import server/private_rows { Private }
import server/verbs { Verbs }
import ./access { Viewer }
import ./music/pitch { PitchName }
import ./names { Title }
import ./state { database, Role, Seat, Session, State }

pub fn add_routes(edit router: http.Router<Text>) {
  router.write("POST /sessions", create)
  router.read("GET /sessions", list)
  router.read("GET /sessions/:session", show)
  router.write("DELETE /sessions/:session", delete)
}

data NewSession is Json { title: Title, home: PitchName }

// `role` is the caller's.
data SessionView is Json { id: Text, title: Text, home: Text, role: Role }

fn view(state: State, viewer: Viewer) -> SessionView {
  Session { title, home } = viewer.session(state)
  SessionView { id: viewer.session_id(), title, home: pitch.name(home), role: viewer.seat.role }
}

fn create(caller: SignedIn<Text>, request: Request, new: NewSession) -> Response {
  database.write(request, caller, (state, tx) => {
    id = tx.new_id()
    state.sessions.insert(id, Private(id, Session {
      title: new.title,
      home: pitch.named(new.home),
    }))

    state.seats.insert((id, tx.user_id), Private(id, Seat { role: :arranger }))
    Created(view(state, access.writer_for(state, tx, id, :look))).respond()
  })
}

data Wanted is http.Query { from: Text = "" }
data SessionPage { sessions: List<SessionView>, next: Text? }
SessionPage is Json { writes_null = true }

fn list(caller: SignedIn<Text>, request: Request, wanted: Wanted) -> SessionPage {
  database.read(request, state => {
    seats = state.seats.all_with_key(it => it.member, caller.id)
    page = seats.page(wanted.from, 100, ((id, _), _) => {
      view(state, access.viewer_for(state, caller, id, :look))
    })

    SessionPage { sessions: page.items, next: page.next }
  })
}

fn show(caller: SignedIn<Text>, request: Request, session: Str) -> SessionView {
  database.read(request, state => view(state, access.viewer_for(state, caller, session, :look)))
}

fn delete(caller: SignedIn<Text>, request: Request, session: Str) -> Response {
  database.write(request, caller, (state, tx) => {
    _ = access.writer_for(state, tx, session, :arrange)
    state.remove_session(session)
    http.empty(204)
  })
}
