// The stored data. Each row belongs to one session, and can only be read through access.stet.
part rules

import json { Json }
import server/private_rows { Private }
import server/saved_state { Tx }
import server/store
import ./music/cycle { Cycle }
import ./music/entry
import ./music/instrument { Instrument }
import ./music/phrase { Phrase }
import ./music/pitch { Pitch }
import ./music/scale { Scale }
import ./music/scoring { Scoring }
import ./music/style { Style }
import ./names { Name, Title }

// One recording session. It isn't a login, which the server library calls a session too.
pub data Session { title: Title, home: Pitch }

// The scale decides which notes are flagged and how they're spelled. It has no say in their
// pitches.
pub data Melody { title: Title, scale: Name, cycle: Cycle, phrases: List<Phrase>, revision: Int }

pub type Role = arranger | copyist | player
pub Role is Json

// What someone plays, and the style that they read it in.
pub data Chair is Json { instrument: Name, style: Name }

// One member's place in a session's crew.
pub data Seat { role: Role, plays: Chair? = none }

pub data SeatIndexes { member: store.Index<Text>, arranger: store.Index<Text> }

pub SeatIndexes is store.Indexes<RowKey, Private<Seat>> {
  fn add_keys(edit self, key: RowKey, stored: Private<Seat>) {
    @member.add(key.1)
    if stored.read_for_index(@arranger).role is :arranger { @arranger.add(key.1) }
  }
}

// A session's id, and then the row's own id or name.
pub type RowKey = (Text, Text)

pub type Rows<T: Copy + Owned> = store.Table<RowKey, Private<T>>

pub type State {
  pub sessions: store.Table<Text, Private<Session>> = store.Table(),
  pub seats: store.Table<RowKey, Private<Seat>, store.InMemory, SeatIndexes> = store.Table(),
  pub scales: Rows<Scale> = store.Table(),
  pub styles: Rows<Style> = store.Table(),
  pub instruments: Rows<Instrument> = store.Table(),
  pub melodies: Rows<Melody> = store.Table(),
  pub scorings: Rows<Scoring> = store.Table(),  // Each has its melody's key.
}

pub State is store.Tables

pub const database = saved_state.Database<State>.new()

pub fn State.remove_session(edit self, id: Str) {
  require @sessions.has(id)

  // A new table won't compile until it's listed here.
  State { sessions: _, seats: _, scales: _, styles: _, instruments: _, melodies: _, scorings: _ } =
    self
  @sessions.remove(id)
  _ = @seats.remove_range(:under(id))
  _ = @scales.remove_range(:under(id))
  _ = @styles.remove_range(:under(id))
  _ = @instruments.remove_range(:under(id))
  _ = @melodies.remove_range(:under(id))
  _ = @scorings.remove_range(:under(id))
}

pub fn State.rows_in(self, id: Str) -> Int {
  State { sessions: _, seats, scales, styles, instruments, melodies, scorings } = self
  seats.count_under(id)
    + scales.count_under(id)
    + styles.count_under(id)
    + instruments.count_under(id)
    + melodies.count_under(id)
    + scorings.count_under(id)
}

// Deletes the sessions that a removed member arranged, and takes them out of the others. The
// library calls it as that member.
pub fn State.remove_member(edit self, edit tx: Tx, _member_id: Str) {
  spec user = (old tx).user_id
  claim @only_lost_sessions_of(user, old self)
  claim every id: Text {
    if role_of(old self, id, user) == :arranger { @sessions.row(id) is none }
  }

  arranged = @seats.all_with_key(it => it.arranger, tx.user_id).keys()
  prove every key in arranged { key.1 == user and role_of(self, key.0, user) == :arranger }
  prove every id: Text {
    if role_of(self, id, user) == :arranger { arranged.has((id, user)) }
  }

  for done, key in arranged {
    invariant @only_lost_sessions_of(user, old self)
    invariant every at in 0..done { @sessions.row(arranged[at].0) is none }

    @remove_session(key.0)
  }

  seated = @seats.all_with_key(it => it.member, tx.user_id).keys()
  prove every key in seated { key.1 == user }
  for key in seated {
    invariant @only_lost_sessions_of(user, old self)

    @seats.remove(key)
  }
}

// Nothing has changed, except that the user's seats and the sessions that they arranged may be
// gone.
spec fn State.only_lost_sessions_of(self, user: Str, before: State) -> Bool {
  (every id: Text {
    identical(@sessions.row(id), before.sessions.row(id))
      or (@sessions.row(id) is none and before.is_arranged_by(user, id))
  })
    and (every key: RowKey {
      identical(@seats.row(key), before.seats.row(key))
        or (@seats.row(key) is none and (key.1 == user or before.is_arranged_by(user, key.0)))
    })
    and only_lost_rows_of(@scales, before.scales, user, before)
    and only_lost_rows_of(@styles, before.styles, user, before)
    and only_lost_rows_of(@instruments, before.instruments, user, before)
    and only_lost_rows_of(@melodies, before.melodies, user, before)
    and only_lost_rows_of(@scorings, before.scorings, user, before)
}

spec fn only_lost_rows_of<T: Copy + Owned>(
  rows: Rows<T>,
  earlier: Rows<T>,
  user: Str,
  before: State,
) -> Bool {
  every key: RowKey {
    identical(rows.row(key), earlier.row(key))
      or (rows.row(key) is none and before.is_arranged_by(user, key.0))
  }
}

spec fn State.is_arranged_by(self, user: Str, id: Str) -> Bool {
  @sessions.row(id) is not none and role_of(self, id, user) == :arranger
}
