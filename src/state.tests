// The first tests break the rules in `State.rules` on purpose, which the commands never do.
import ./key

const now = Moment.epoch()

// Returns whether the rules allow this edit, after east has made the first commit.
fn is_allowed(make_edit: fn(edit State) fails Rejection) -> Bool {
  var before = State()
  before.join("east", 0)
  _ = before.certify(Origin { replica: "east", id: 1 }, Transaction(0, writes: ["a"]), now)

  var after = copy before, tx = saved_state.fake_tx("", Moment.epoch())
  make_edit(edit after)
  saved_state.run_rules(before, after, edit tx)
  tx.broken_rule is none
}

test "history can't be trimmed until every member has acknowledged it" {
  expect is_allowed(state => state.acknowledge("east", 1))
  expect not is_allowed(state => state.history.trim(1))
}

test "a commit or a verdict can't be dropped" {
  expect is_allowed(state => state.sweep(9, now))
  expect not is_allowed(state => { state.history = History() })
  expect not is_allowed(state => { state.verdicts = Verdicts() })
}

test "a repeat gets its verdict when there's no room, and a new id is left unused" {
  var state = State()
  state.join("east", 0)
  (first, second) = (Origin { replica: "east", id: 1 }, Origin { replica: "east", id: 2 })
  expect state.certify(first, Transaction(0), now) == :decided(:committed(1))
  expect state.certify(first, Transaction(0), now, is_full: true) == :decided(:committed(1))
  expect state.certify(second, Transaction(0), now, is_full: true) fails :full
  expect state.certify(second, Transaction(1), now) == :decided(:committed(2))
}

fn just(it: Key) -> KeySet { KeySet([key.range_of(it)]) }

fn wanting(it: key.Key) -> Wanted { Wanted { keys: just(it), duration: 1s } }

test "with no room, a reservation still repeats, and what would be blocked is told that it's full" {
  var state = State()
  state.join("east", 0)
  (first, second) = (Origin { replica: "east", id: 1 }, Origin { replica: "east", id: 2 })
  expect state.reserve(first, wanting("a"), now) == :answered(:reserved(0))
  expect state.reserve(first, wanting("a"), now, is_full: true) == :answered(:reserved(0))
  expect state.reserve(first, wanting("b"), now, is_full: true) fails :id_reused
  expect state.reserve(second, wanting("a"), now, is_full: true) fails :full
  expect state.certify(second, Transaction(0, writes: ["a"]), now, is_full: true) fails :full
  expect state.certify(second, Transaction(0, writes: ["a"]), now) == :blocked(first)
}

test "a reservation excuses its transaction from no check, and any verdict ends it" {
  var state = State()
  state.join("east", 0)
  (first, second) = (Origin { replica: "east", id: 1 }, Origin { replica: "east", id: 2 })
  (slow, next) = (Origin { replica: "east", id: 3 }, Origin { replica: "east", id: 4 })
  for origin in [first, second] {
    _ = state.certify(origin, Transaction(0, writes: ["a"]), now)
  }

  state.acknowledge("east", 1)
  expect state.reserve(slow, wanting("a"), now) == :answered(:reserved(2))
  expect state.certify(next, Transaction(2, writes: ["a"]), now) == :blocked(slow)

  (snapshot, verdict) = each(
    (0, Verdict.too_old(1)),
    (1, Verdict.conflict(history.Conflict { number: 2, origin: second, key: "a" })),
    (2, Verdict.committed(3)),
    (3, Verdict.too_new(2)),
  )
  expect state.certify(slow, Transaction(snapshot, reads: ["a"]), now) == :decided(verdict)
  expect state.certify(next, Transaction(2, writes: ["a"]), now) is :decided(:committed(_))
}

test "with no room, only keys that a reservation already has can be added to it" {
  var state = State()
  state.join("east", 0)
  (first, second) = (Origin { replica: "east", id: 1 }, Origin { replica: "east", id: 2 })
  expect state.extend(first, just("a"), now, is_full: true) fails :not_reserved
  expect state.reserve(first, wanting("a"), now) == :answered(:reserved(0))
  expect state.reserve(second, wanting("z"), now) == :answered(:reserved(0))

  expect state.extend(first, just("a"), now, is_full: true) == :answered(:reserved(0))
  expect state.extend(first, just("b"), now, is_full: true) fails :full
  expect state.extend(first, just("z"), now, is_full: true) fails :full
  expect state.extend(first, just("z"), now) == :answered(:blocked(second))
  expect state.extend(second, just("b"), now) == :answered(:reserved(0))
}

test "the position moves only as far as an added key's last write, and the job commits from there" {
  var state = State()
  state.join("east", 0)
  job = Origin { replica: "east", id: 9 }
  expect state.reserve(job, wanting("a"), now) == :answered(:reserved(0))
  for i, written in ["b", "b", "c"] {
    _ = state.certify(Origin { replica: "east", id: i + 1 }, Transaction(0, writes: [written]), now)
  }

  expect state.extend(job, just("d"), now) == :answered(:reserved(0))
  for added in ["b", "b", "d", "e"] {
    expect state.extend(job, just(added), now) == :answered(:reserved(2))
  }

  transaction = Transaction(each(1, 2), reads: ["a", "b"], writes: ["b"])
  answer = state.certify(job, transaction, now)
  expect if transaction.snapshot == 2 {
    answer == :decided(:committed(4))
  } else {
    answer is :decided(:conflict(_))
  }
}
