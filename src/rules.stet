// The rules that every change to the stored data has to pass, whichever route made it. Routes
// refuse for themselves, except where a rule has a message, which the client gets with a 409.
import server/private_rows { Private }
import server/saved_state { Tx }
import ./state { Chair, Role, Rows, State }

pub fn enforce(before: State, after: State, edit tx: Tx) {
  // A new table won't compile until it's listed here.
  State { sessions: _, seats: _, scales: _, styles: _, instruments: _, melodies: _ } = after
  enforce_roles(before, after, edit tx)
  enforce_ownership(before, after, edit tx)
  enforce_quotas(before, after, edit tx)

  user = copy tx.user_id
  enforce_rows(before.scales, after.scales, id => arranges(before, after, id, user), edit tx)
  enforce_rows(before.styles, after.styles, id => arranges(before, after, id, user), edit tx)
  enforce_rows(
    before.instruments,
    after.instruments,
    id => arranges(before, after, id, user),
    edit tx,
  )

  enforce_rows(
    before.melodies,
    after.melodies,
    id => role_of(before, id, user) is some(:arranger | :copyist),
    edit tx,
  )
  enforce_melodies(before, after, edit tx)
  enforce_chairs(before, after, edit tx)
}

fn enforce_melodies(before: State, after: State, edit tx: Tx) {
  has_scale = after.melodies.all_changes(before.melodies, ((id, _), _, row) => {
    melody = opened(row) else return true
    after.scales.has((id, melody.scale))
  })

  tx.guard_rule("a melody's scale exists", has_scale)

  keeps_scale = after.scales.all_changes(before.scales, ((id, name), _, row) => {
    row is not none
      or not after.melodies.all().under(id).values().any(it => opened(it)?.scale == name)
  })

  tx.guard_rule("a scale that's in use stays", keeps_scale, message: "A melody uses that scale.")

  // So nothing that the arranger redefines can rewrite a note on the way.
  is_only_change = after.sessions.all_changes(before.sessions, (_, _, _) => false)
    and after.scales.all_changes(before.scales, (_, _, _) => false)
    and after.styles.all_changes(before.styles, (_, _, _) => false)
    and after.instruments.all_changes(before.instruments, (_, _, _) => false)
  is_correction = after.melodies.all_changes(before.melodies, (_, earlier, row) => {
    (some(was), some(now)) = (opened(earlier), opened(row)) else return true
    is_only_change and now.revision == was.revision + 1
  })

  tx.guard_rule("a melody changes only by a correction, which is its next revision", is_correction)
}

fn enforce_chairs(before: State, after: State, edit tx: Tx) {
  is_defined = after.seats.all_changes(before.seats, ((id, _), _, row) => {
    chair = opened(row)?.plays else return true
    after.instruments.has((id, chair.instrument)) and after.styles.has((id, chair.style))
  })

  tx.guard_rule("a player's instrument and style exist", is_defined)

  keeps_instrument = after.instruments.all_changes(before.instruments, ((id, name), _, row) => {
    row is not none or not chairs(after, id).any(chair => chair.instrument == name)
  })

  tx.guard_rule(
    "an instrument that's in use stays",
    keeps_instrument,
    message: "Someone plays that instrument.",
  )

  keeps_style = after.styles.all_changes(before.styles, ((id, name), _, row) => {
    row is not none or not chairs(after, id).any(chair => chair.style == name)
  })

  tx.guard_rule("a style that's in use stays", keeps_style, message: "Someone reads that style.")
}

fn chairs(state: State, id: Str) -> List<Chair> {
  state.seats.all().under(id).values().filter_map(row => opened(row)?.plays)
}

fn opened<T: Copy>(row: Private<T>?) -> T? {
  stored = try row
  try stored.read(private_rows.read_as(stored.owner))
}

// The rules for each table of things that a session has. `may_change` is given the session's id.
fn enforce_rows<T: Copy + Owned + Equal>(
  earlier: Rows<T>,
  rows: Rows<T>,
  may_change: fn(Str) -> Bool,
  edit tx: Tx,
) {
  by_role = rows.all_changes(earlier, ((id, _), _, _) => may_change(id))
  tx.guard_rule("a session's rows are changed only by a role that may", by_role)

  is_owned = rows.all_changes(earlier, ((id, _), _, row) => is_owned_by(row, id))
  tx.guard_rule("a row belongs to the session that it's kept under", is_owned)

  tx.guard_rule(
    "a session has at most 100 of each thing",
    rows.all_changes(earlier, ((id, _), _, _) => rows.count_under(id) <= 100),
    message: "A session has at most 100 of those.",
  )
}

fn enforce_roles(before: State, after: State, edit tx: Tx) {
  user = copy tx.user_id
  by_arranger =
    after.sessions.all_changes(before.sessions, (id, _, _) => arranges(before, after, id, user))
  tx.guard_rule("only its arranger changes a session", by_arranger)

  crew_by_arranger = after.seats.all_changes(before.seats, ((id, member), _, seat) => {
    arranges(before, after, id, user) or (member == user and seat is none)
  })

  tx.guard_rule("only the arranger changes the crew, though anyone may leave", crew_by_arranger)

  arranger_stays = after.seats.all_changes(before.seats, ((id, member), _, _) => {
    if not after.sessions.has(id) { return true }
    is_arranger = if before.sessions.has(id) {
      role_of(before, id, member) == :arranger
    } else {
      member == user
    }

    is_arranger == (role_of(after, id, member) == :arranger)
  })

  tx.guard_rule("a session's one arranger is whoever opened it", arranger_stays)
}

// Whether the user arranged the session before this change, or opens it in this change.
fn arranges(before: State, after: State, id: Str, user: Str) -> Bool {
  if before.sessions.has(id) { return role_of(before, id, user) == :arranger }
  after.sessions.has(id) and role_of(after, id, user) == :arranger
}

fn role_of(state: State, id: Str, member: Str) -> Role? {
  opened(state.seats.get((id, member)))?.role
}

// A row's owner decides who can read it.
fn enforce_ownership(before: State, after: State, edit tx: Tx) {
  is_owned = after.sessions.all_changes(before.sessions, (id, _, row) => is_owned_by(row, id))
    and after.seats.all_changes(before.seats, ((id, _), _, row) => is_owned_by(row, id))
  tx.guard_rule("a row belongs to the session that it's kept under", is_owned)

  nothing_left = after.sessions.all_changes(before.sessions, (id, _, row) => {
    row is not none or after.rows_in(id) == 0
  })

  tx.guard_rule("a deleted session leaves nothing behind", nothing_left)
}

fn is_owned_by<T>(row: Private<T>?, id: Str) -> Bool { row is none or row?.owner == id }

fn enforce_quotas(before: State, after: State, edit tx: Tx) {
  tx.guard_rule(
    "an arranger has at most 50 sessions",
    after.seats.count_by(it => it.arranger, tx.user_id) <= 50,
    message: "You can arrange at most 50 sessions.",
  )
  tx.guard_rule(
    "a crew has at most 200 people",
    after.seats.all_changes(before.seats, ((id, _), _, _) => after.seats.count_under(id) <= 200),
    message: "A crew has at most 200 people.",
  )
}
