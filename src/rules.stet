// The rules that every change to the stored data has to pass, whichever route made it. Routes
// refuse for themselves, except where a rule has a message, which the client gets with a 409.
// Each rule without a message is also proved, for every route and job.
part of state

pub State is saved_state.Stored {
  keeps_members = true

  // A helper's `proved require` only reaches the routes if this function has one of its own.
  fn rules(before: State, after: State, edit tx: Tx) {
    // A new table won't compile until it's listed here.
    State { sessions, seats: _, scales, styles, instruments, melodies, scorings } = after
    enforce_roles(before, after, edit tx)
    enforce_ownership(before, after, edit tx)

    nothing_left = sessions.all_changes(before.sessions, (id, _, row) => {
      row is not none or after.rows_in(id) == 0
    })

    kept_nothing_left = tx.keeps_rule("a deleted session leaves nothing behind", nothing_left)
    proved require kept_nothing_left
    enforce_quotas(before, after, edit tx)

    user = copy tx.user_id
    enforce_rows(before.scales, scales, id => arranges(before, after, id, user), edit tx)
    enforce_rows(before.styles, styles, id => arranges(before, after, id, user), edit tx)
    enforce_rows(before.instruments, instruments, id => arranges(before, after, id, user), edit tx)
    enforce_rows(before.melodies, melodies, id => transcribes(before, id, user), edit tx)
    enforce_rows(before.scorings, scorings, id => transcribes(before, id, user), edit tx)

    enforce_melodies(before, after, edit tx)
    enforce_scorings(before, after, edit tx)
    enforce_chairs(before, after, edit tx)

    // This is only proved, and never run. It's what `Part.text` needs in order to read back.
    if not tx.skips_proof {
      proved require saves_only_writable_music(before, after)
    }
  }
}

spec fn saves_only_writable_music(before: State, after: State) -> Bool {
  every key: RowKey {
    (melody, its_scale) = (after.melodies.row(key), after.scales.row(key))
    (identical(melody, before.melodies.row(key))
        or if opened(melody) is some(saved) { entry.is_melody(saved.phrases) })
      and (identical(its_scale, before.scales.row(key))
        or if opened(its_scale) is some(saved) { saved.is_valid() })
  }
}

fn enforce_melodies(before: State, after: State, edit tx: Tx) {
  has_scale = after.melodies.all_changes(before.melodies, ((id, _), _, row) => {
    melody = opened(row) else return true
    after.scales.has((id, melody.scale))
  })

  kept_has_scale = tx.keeps_rule("a melody's scale exists", has_scale)
  proved require kept_has_scale

  keeps_scale = after.scales.all_changes(before.scales, ((id, name), _, row) => {
    row is not none
      or not after.melodies.all().under(id).values().any(it => opened(it)?.scale == name)
  })

  tx.guard_rule("a scale that's in use stays", keeps_scale, message: "A melody uses that scale.")

  // So nothing that the arranger redefines can rewrite a note on the way.
  is_only_change = after.sessions.all_changes(before.sessions, (_, _, _) => false)
    and after.scales.all_changes(before.scales, (_, _, _) => false)
    and after.styles.all_changes(before.styles, (_, _, _) => false)
    and after.instruments.all_changes(before.instruments, (_, _, _) => false)
  is_correction = after.melodies.all_changes(before.melodies, (_, earlier, row) => {
    (some(was), some(now)) = (opened(earlier), opened(row)) else return true
    is_only_change and now.revision == was.revision + 1
  })

  kept_is_correction = tx.keeps_rule(
    "a melody changes only by a correction, which is its next revision",
    is_correction,
  )
  proved require kept_is_correction
}

fn enforce_scorings(before: State, after: State, edit tx: Tx) {
  user = copy tx.user_id
  by_arranger = after.scorings.all_changes(before.scorings, (key, _, row) => {
    arranges(before, after, key.0, user) or (row is none and not after.melodies.has(key))
  })

  kept_by_arranger = tx.keeps_rule(
    "only the arranger changes a scoring, unless it goes with its melody",
    by_arranger,
  )
  proved require kept_by_arranger

  is_defined = after.scorings.all_changes(before.scorings, (key, _, row) => {
    scored = opened(row) else return true
    melody = opened(after.melodies.get(key)) else return false
    scored.fits(melody.phrases.size)
      and scored.instruments.all((name, _) => after.instruments.has((key.0, name)))
  })

  kept_is_defined = tx.keeps_rule("a scoring's melody, phrases and instruments exist", is_defined)
  proved require kept_is_defined

  has_phrases = after.melodies.all_changes(before.melodies, (key, earlier, row) => {
    earlier is none
      or not after.scorings.has(key)
      or opened(row)?.phrases.size == opened(earlier)?.phrases.size
  })

  kept_has_phrases = tx.keeps_rule("a scored melody keeps its number of phrases", has_phrases)
  proved require kept_has_phrases

  keeps_instrument = after.instruments.all_changes(before.instruments, ((id, name), _, row) => {
    row is not none or not after.scorings.all()
      .under(id)
      .values()
      .any(it => { opened(it) is some(scored) and scored.instruments.has(name) })
  })

  tx.guard_rule(
    "an instrument that's scored stays",
    keeps_instrument,
    message: "A scoring names that instrument.",
  )
}

fn enforce_chairs(before: State, after: State, edit tx: Tx) {
  is_defined = after.seats.all_changes(before.seats, ((id, _), _, row) => {
    chair = opened(row)?.plays else return true
    after.instruments.has((id, chair.instrument)) and after.styles.has((id, chair.style))
  })

  kept_is_defined = tx.keeps_rule("a player's instrument and style exist", is_defined)
  proved require kept_is_defined

  keeps_instrument = after.instruments.all_changes(before.instruments, ((id, name), _, row) => {
    row is not none or not chairs(after, id).any(chair => chair.instrument == name)
  })

  tx.guard_rule(
    "an instrument that's in use stays",
    keeps_instrument,
    message: "Someone plays that instrument.",
  )

  keeps_style = after.styles.all_changes(before.styles, ((id, name), _, row) => {
    row is not none or not chairs(after, id).any(chair => chair.style == name)
  })

  tx.guard_rule("a style that's in use stays", keeps_style, message: "Someone reads that style.")
}

fn chairs(state: State, id: Str) -> List<Chair> {
  state.seats.all().under(id).values().filter_map(row => opened(row)?.plays)
}

fn opened<T: Copy>(row: Private<T>?) -> T? {
  stored = try row
  try stored.read(private_rows.read_as(stored.owner))
}

// The rules for each table of things that a session has. `may_change` is given the session's id.
fn enforce_rows<T: Copy + Owned + Equal>(
  earlier: Rows<T>,
  rows: Rows<T>,
  may_change: fn(Str) -> Bool,
  edit tx: Tx,
) {
  by_role = rows.all_changes(earlier, ((id, _), _, _) => may_change(id))
  kept_by_role = tx.keeps_rule("a session's rows are changed only by a role that may", by_role)
  proved require kept_by_role

  is_owned = rows.all_changes(earlier, ((id, _), _, row) => is_owned_by(row, id))
  kept_is_owned = tx.keeps_rule("a row belongs to the session that it's kept under", is_owned)
  proved require kept_is_owned

  tx.guard_rule(
    "a session has at most 100 of each thing",
    rows.all_changes(earlier, ((id, _), _, _) => rows.count_under(id) <= 100),
    message: "A session has at most 100 of those.",
  )
}

fn enforce_roles(before: State, after: State, edit tx: Tx) {
  user = copy tx.user_id
  by_arranger =
    after.sessions.all_changes(before.sessions, (id, _, _) => arranges(before, after, id, user))
  kept_by_arranger = tx.keeps_rule("only its arranger changes a session", by_arranger)
  proved require kept_by_arranger

  crew_by_arranger = after.seats.all_changes(before.seats, ((id, member), _, seat) => {
    arranges(before, after, id, user) or (member == user and seat is none)
  })

  kept_crew_by_arranger =
    tx.keeps_rule("only the arranger changes the crew, though anyone may leave", crew_by_arranger)
  proved require kept_crew_by_arranger

  arranger_stays = after.seats.all_changes(before.seats, ((id, member), _, _) => {
    if not after.sessions.has(id) { return true }
    is_arranger = if before.sessions.has(id) {
      role_of(before, id, member) == :arranger
    } else {
      member == user
    }

    is_arranger == (role_of(after, id, member) == :arranger)
  })

  kept_arranger_stays =
    tx.keeps_rule("a session's one arranger is whoever opened it", arranger_stays)
  proved require kept_arranger_stays
}

// Whether the user arranged the session before this change, or opens it in this change.
fn arranges(before: State, after: State, id: Str, user: Str) -> Bool {
  if before.sessions.has(id) { return role_of(before, id, user) == :arranger }
  after.sessions.has(id) and role_of(after, id, user) == :arranger
}

fn transcribes(state: State, id: Str, user: Str) -> Bool {
  role_of(state, id, user) is some(:arranger | :copyist)
}

fn role_of(state: State, id: Str, member: Str) -> Role? {
  opened(state.seats.get((id, member)))?.role
}

// A row's owner decides who can read it.
fn enforce_ownership(before: State, after: State, edit tx: Tx) {
  is_owned = after.sessions.all_changes(before.sessions, (id, _, row) => is_owned_by(row, id))
    and after.seats.all_changes(before.seats, ((id, _), _, row) => is_owned_by(row, id))
  kept_is_owned = tx.keeps_rule("a row belongs to the session that it's kept under", is_owned)
  proved require kept_is_owned
}

fn is_owned_by<T>(row: Private<T>?, id: Str) -> Bool { row is none or row?.owner == id }

fn enforce_quotas(before: State, after: State, edit tx: Tx) {
  tx.guard_rule(
    "an arranger has at most 50 sessions",
    after.seats.count_by(it => it.arranger, tx.user_id) <= 50,
    message: "You can arrange at most 50 sessions.",
  )
  tx.guard_rule(
    "a crew has at most 200 people",
    after.seats.all_changes(before.seats, ((id, _), _, _) => after.seats.count_under(id) <= 200),
    message: "A crew has at most 200 people.",
  )
}
