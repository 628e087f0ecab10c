// The stored data, and the rules that every change to it follows.
import server/private_rows { Private }
import server/saved_state { Tx }
import server/store
import ./names { Title }

// One recording session. It isn't a login, which the server library calls a session too.
pub data Session { title: Title }

pub type State {
  // By arranger and id.
  pub sessions: store.Table<(Text, Text), Private<Session>> = store.Table(),
}

pub State is store.Tables

pub const database = saved_state.Database<State>.new()

// Deletes a removed member's sessions. The library calls it as that member.
pub fn State.remove_member(edit self, edit tx: Tx, _member_id: Str) {
  State { sessions: _ } = self  // A new table won't compile until it's listed here.
  _ = @sessions.remove_range(:under(tx.user_id))
}

pub State is saved_state.Stored {
  keeps_members = true

  fn rules(before: State, after: State, edit tx: Tx) {
    State { sessions } = after  // A new table won't compile until it's listed here.
    only_own = sessions.all_changes(before.sessions, ((owner, _), _, _) => owner == tx.user_id)
    tx.guard_rule("only its arranger changes a session", only_own)
  }
}
