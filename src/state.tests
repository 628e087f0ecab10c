// These tests break each rule in `State.rules` on purpose, which the routes never do.

test "only its arranger changes a session" {
  user_id = each("ann", "bo")
  var after = State {}, tx = saved_state.fake_tx(user_id, Moment.epoch())
  after.sessions.insert(("ann", "s"), Private("s", Session { title: "Reel 1" }))
  saved_state.run_rules(State {}, after, edit tx)
  expect (tx.broken_rule is none) == (user_id == "ann")
}
