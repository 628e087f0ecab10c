// Who may do what. Handlers look inside rows only through a Viewer, and don't test roles
// themselves.
import error
import server/http
import server/private_rows { Private, Reader }
import server/saved_state { Tx }
import ./music/scale { Scale }
import ./state { database, Melody, Role, RowKey, Rows, Seat, Session, State }

pub type Action = look | transcribe | arrange

table may(role: Role, action: Action) -> Bool {
  :arranger | _           => true
  :copyist  | :transcribe => true
  _         | :look       => true
  _         | _           => false
}

// Someone in a session's crew. The fields are private, so a handler can't read another session.
pub check Viewer { reader: Reader, pub readonly member_id: Text, pub readonly seat: Seat }

// Someone outside the crew gets 404, as if the session didn't exist.
pub fn viewer_for(
  state: State,
  caller: http.SignedIn<Text>,
  session: Str,
  action: Action,
) -> Viewer {
  claim if succeeds { state.seats.has((result.reader.owner, caller.id)) }

  // An outsider's refusal is the same whatever is stored, and whatever they asked to do.
  claim if not state.seats.has((session, caller.id)) {
    fails refusal and identical(refusal, error.not_found())
  }

  admit(state, caller.id, session, action)
}

// The same inside a change, for the member that it's made for.
pub fn writer_for(state: State, tx: Tx, session: Str, action: Action) -> Viewer {
  claim if succeeds { state.seats.has((result.reader.owner, tx.user_id)) }
  claim if not state.seats.has((session, tx.user_id)) {
    fails refusal and identical(refusal, error.not_found())
  }

  admit(state, tx.user_id, session, action)
}

// A request that repeats an idempotency key is sent the first reply, and its change isn't run. So a
// write whose reply shows anything of the session calls this before its change, too.
pub fn permit_repeat(caller: http.SignedIn<Text>, session: Str, action: Action) {
  _ = viewer_for(database.state(), caller, session, action)
}

fn admit(state: State, member_id: Str, session: Str, action: Action) -> Viewer {
  // The Viewer is for the session that was asked for, and their role is enough for the action.
  claim if succeeds {
    result.reader.owner == session and match action {
      :look => true
      :transcribe => result.seat.role is not :player
      :arrange => result.seat.role is :arranger
    }
  }

  reader = private_rows.read_as(session)
  stored = error.found(state.seats.get((session, member_id)))
  seat: Seat = error.found(stored.read(reader))
  if not state.sessions.has(session) { panic("a seat's session exists") }
  permit(seat.role, action)
  Viewer { reader, member_id, seat }
}

fn permit(role: Role, action: Action) {
  if not may(role, action) {
    fail error.forbidden("Your role in this session doesn't allow that.", code: "not_allowed")
  }
}

// Anyone may leave a crew.
pub fn Viewer.permit_removal(self, member_id: Str) {
  if member_id != @member_id { permit(@seat.role, :arrange) }
}

pub fn Viewer.session_id(self) -> Str { @reader.owner }

pub fn Viewer.key(self, name: Str) -> RowKey { (@session_id(), name) }

pub fn Viewer.open<T: Copy>(self, stored: Private<T>) -> T {
  stored.read(@reader) else panic("a row was looked up under another session's id")
}

pub fn Viewer.own<T>(self, take row: T) -> Private<T> { Private(@session_id(), row) }

pub fn Viewer.session(self, state: State) -> Session {
  @open(state.sessions.get(@session_id()) else panic("a seat's session exists"))
}

pub fn Viewer.find<T: Copy + Owned>(self, rows: Rows<T>, name: Str) -> T? {
  @open(try rows.get(@key(name)))
}

// Finds a row that one of the request's fields names, or else fails with 400.
pub fn Viewer.defined<T: Copy + Owned>(self, rows: Rows<T>, name: Str, field: Str) -> T {
  error.check_field(field, @find(rows, name), "isn't defined")
}

// The session's rows in that table, by name.
pub fn Viewer.all<T: Copy + Owned>(self, rows: Rows<T>) -> Map<Text, T> {
  // None is left out, and none comes from another session.
  claim every name: Text { identical(result.get(name), @find(rows, name)) }

  var found = Map<Text, T>()
  for row in rows.all().under(@session_id()) {
    invariant every name: Text {
      if found.has(name) {
        identical(found.get(name), @find(rows, name))
      } else {
        rows.has(@key(name)) == _rest.rows_left().has(@key(name))
      }
    }

    found[row.key().1] = @open(row.value())
  }

  found
}

pub fn Viewer.melody(self, state: State, id: Str) -> Melody {
  error.found(@find(state.melodies, id))
}

pub fn Viewer.scale_of(self, state: State, melody: Melody) -> Scale {
  @find(state.scales, melody.scale) else panic("a melody's scale exists")
}
