// The first tests break the rules in `State.rules` on purpose, which the commands never do.

// Returns whether the rules allow this edit, after east has made the first commit.
fn is_allowed(make_edit: fn(edit State) fails Rejection) -> Bool {
  var before = State()
  before.join("east", 0)
  _ = before.certify(Origin { replica: "east", id: 1 }, Transaction(0, writes: ["a"]))

  var after = copy before, tx = saved_state.fake_tx("", Moment.epoch())
  make_edit(edit after)
  saved_state.run_rules(before, after, edit tx)
  tx.broken_rule is none
}

test "history can't be trimmed until every member has acknowledged it" {
  expect is_allowed(state => state.acknowledge("east", 1))
  expect not is_allowed(state => state.history.trim(1))
}

test "a commit or a verdict can't be dropped" {
  expect is_allowed(state => state.sweep(9))
  expect not is_allowed(state => { state.history = History() })
  expect not is_allowed(state => { state.verdicts = Verdicts() })
}

test "a repeat gets its verdict when there's no room, and a new id is left unused" {
  var state = State()
  state.join("east", 0)
  (first, second) = (Origin { replica: "east", id: 1 }, Origin { replica: "east", id: 2 })
  expect state.certify(first, Transaction(0)) == :committed(1)
  expect state.certify(first, Transaction(0), is_full: true) == :committed(1)
  expect state.certify(second, Transaction(0), is_full: true) fails :full
  expect state.certify(second, Transaction(1)) == :committed(2)
}
