// The stored data. Each row belongs to one session, and can only be read through access.stet.
import json { Json }
import server/private_rows { Private }
import server/saved_state { Tx }
import server/store
import ./music/cycle { Cycle }
import ./music/instrument { Instrument }
import ./music/phrase { Phrase }
import ./music/pitch { Pitch }
import ./music/scale { Scale }
import ./music/style { Style }
import ./names { Name, Title }
import ./rules

// One recording session. It isn't a login, which the server library calls a session too.
pub data Session { title: Title, home: Pitch }

// The scale decides which notes are flagged and how they're spelled. It has no say in their
// pitches.
pub data Melody { title: Title, scale: Name, cycle: Cycle, phrases: List<Phrase>, revision: Int }

pub type Role = arranger | copyist | player
pub Role is Json

// What someone plays, and the style that they read it in.
pub data Chair is Json { instrument: Name, style: Name }

// One member's place in a session's crew.
pub data Seat { role: Role, plays: Chair? = none }

pub data SeatIndexes { member: store.Index<Text>, arranger: store.Index<Text> }

pub SeatIndexes is store.Indexes<Key, Private<Seat>> {
  fn add_keys(edit self, key: Key, stored: Private<Seat>) {
    @member.add(key.1)
    if stored.read_for_index(@arranger).role is :arranger { @arranger.add(key.1) }
  }
}

// A session's id, and then the row's own id or name.
pub type Key = (Text, Text)

pub type Rows<T: Copy + Owned> = store.Table<Key, Private<T>>

pub type State {
  pub sessions: store.Table<Text, Private<Session>> = store.Table(),
  pub seats: store.Table<Key, Private<Seat>, store.InMemory, SeatIndexes> = store.Table(),
  pub scales: Rows<Scale> = store.Table(),
  pub styles: Rows<Style> = store.Table(),
  pub instruments: Rows<Instrument> = store.Table(),
  pub melodies: Rows<Melody> = store.Table(),
}

pub State is store.Tables

pub const database = saved_state.Database<State>.new()

pub fn State.remove_session(edit self, id: Str) {
  // A new table won't compile until it's listed here.
  State { sessions: _, seats: _, scales: _, styles: _, instruments: _, melodies: _ } = self
  @sessions.remove(id)
  _ = @seats.remove_range(:under(id))
  _ = @scales.remove_range(:under(id))
  _ = @styles.remove_range(:under(id))
  _ = @instruments.remove_range(:under(id))
  _ = @melodies.remove_range(:under(id))
}

pub fn State.rows_in(self, id: Str) -> Int {
  State { sessions: _, seats, scales, styles, instruments, melodies } = self
  seats.count_under(id)
    + scales.count_under(id)
    + styles.count_under(id)
    + instruments.count_under(id)
    + melodies.count_under(id)
}

// Deletes the sessions that a removed member arranged, and takes them out of the others. The
// library calls it as that member.
pub fn State.remove_member(edit self, edit tx: Tx, _member_id: Str) {
  for (id, _) in @seats.all_with_key(it => it.arranger, tx.user_id).keys() { @remove_session(id) }
  for key in @seats.all_with_key(it => it.member, tx.user_id).keys() { @seats.remove(key) }
}

pub State is saved_state.Stored {
  keeps_members = true

  fn rules(before: State, after: State, edit tx: Tx) { rules.enforce(before, after, edit tx) }
}
