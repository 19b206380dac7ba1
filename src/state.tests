// These tests break the rules in `State.rules` on purpose, which the commands never do.

// Returns whether the rules allow this edit, after east has made the first commit.
fn is_allowed(make_edit: fn(edit State) fails Rejection) -> Bool {
  var before = State()
  before.join("east", 0)
  _ = before.certify(Origin { replica: "east", id: 1 }, Transaction(0, writes: ["a"]))

  var after = copy before, tx = saved_state.fake_tx("", Moment.epoch())
  make_edit(edit after)
  saved_state.run_rules(before, after, edit tx)
  tx.broken_rule is none
}

test "history can't be trimmed until every member has acknowledged it" {
  expect is_allowed(state => state.acknowledge("east", 1))
  expect not is_allowed(state => state.history.trim(1))
}
