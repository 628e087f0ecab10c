// The routes for who is in a session.
import error
import json { Json }
import server/http { Request, Response, SignedIn, WithSlashes }
import server/members { Members }
import server/verbs { Verbs }
import ./access
import ./state { Chair, database, Role, Seat }

pub fn add_routes(edit router: http.Router<Text>) {
  router.read("GET /sessions/:session/crew", list)
  router.write("PUT /sessions/:session/crew/:name*", put)
  router.write("DELETE /sessions/:session/crew/:name*", remove)
}

data NewSeat is Json { role: Role, plays: Chair? }
data SeatView is Json { name: Text, role: Role, plays: Chair? }
data Crew is Json { crew: List<SeatView> }

fn view(name: Str, seat: Seat) -> SeatView { SeatView { name, role: seat.role, plays: seat.plays } }

fn list(caller: SignedIn<Text>, request: Request, session: Str) -> Crew {
  accounts = database.members()
  database.read(request, state => {
    viewer = access.viewer_for(state, caller, session, :look)
    var crew = List<SeatView>()
    for row in state.seats.all().under(session) {
      // A deleted account's seats are removed shortly after the account is.
      member = accounts.get(row.key().1) else continue
      crew.push(view(member.name, viewer.open(row.value())))
    }

    Crew { crew }
  })
}

fn put(
  caller: SignedIn<Text>,
  request: Request,
  session: Str,
  name: WithSlashes,
  new: NewSeat,
) -> Response {
  access.permit_repeat(caller, session, :arrange)
  database.write(request, caller, (state, tx) => {
    viewer = access.writer_for(state, tx, session, :arrange)
    member = account_named(tx.members, name.text)
    is_arranger =
      state.seats.get(viewer.key(member.id)) is some(row) and viewer.open(row).role is :arranger
    if (new.role is :arranger) != is_arranger { fail one_arranger() }

    if new.plays is some(chair) {
      _ = viewer.defined(state.instruments, chair.instrument, field: "plays.instrument")
      _ = viewer.defined(state.styles, chair.style, field: "plays.style")
    }

    seat = Seat { role: new.role, plays: new.plays }
    state.seats.put(viewer.key(member.id), viewer.own(seat))
    http.json_of(200, view(member.name, seat))
  })
}

fn remove(caller: SignedIn<Text>, request: Request, session: Str, name: WithSlashes) -> Response {
  database.write(request, caller, (state, tx) => {
    viewer = access.writer_for(state, tx, session, :look)
    member = account_named(tx.members, name.text)
    viewer.permit_removal(member.id)

    seat = viewer.open(error.found(state.seats.get(viewer.key(member.id))))
    if seat.role is :arranger { fail one_arranger() }
    state.seats.remove(viewer.key(member.id))
    http.empty(204)
  })
}

fn account_named(accounts: Members, name: Str) -> members.Member {
  accounts.by_name(name) else fail error.new(404, "No account has that name.", code: "no_account")
}

fn one_arranger() -> error.Error {
  error.conflict("A session's one arranger is whoever opened it.", code: "one_arranger")
}
