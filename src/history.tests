// Returns a history with one commit for each key, which wrote just that key.
fn history_of(keys: [Key]) -> History {
  var history = History()
  for key in keys { _ = history.submit(Transaction(0, writes: [key])) }

  history
}

// Returns the verdict in brief, such as "committed 3" or "conflict 2 a".
fn History.submit(edit self, transaction: Transaction) -> Text {
  match @certify(Origin { replica: "east", id: 1 }, transaction) {
    :committed(number) => "committed {number}"
    :conflict(conflict) => "conflict {conflict.number} {conflict.key}"
    :too_old(floor) => "too_old {floor}"
    :too_new(head) => "too_new {head}"
  }
}

test "a read is stale only if its key was written after the snapshot" {
  var history = history_of(["a", "b", "c"])
  expect history.submit(Transaction(1, reads: ["a", "b"])) == "conflict 2 b"
  expect history.submit(Transaction(2, reads: ["a", "b", "d"])) == "committed 4"
}

test "of two transactions that each read what the other writes, only the first commits" {
  var history = History()
  expect history.submit(Transaction(0, reads: ["a"], writes: ["b"])) == "committed 1"
  expect history.submit(Transaction(0, reads: ["b"], writes: ["a"])) == "conflict 1 b"

  // The rejected write leaves no trace.
  expect history.submit(Transaction(0, reads: ["a"])) == "committed 2"
}

test "a key can be written again without being read" {
  var history = history_of(["a"])
  expect history.submit(Transaction(0, writes: ["a"])) == "committed 2"
  expect history.submit(Transaction(1, reads: ["a"])) == "conflict 2 a"
}

test "a new key makes a range stale, from its start up to its end" {
  // Many older keys in the range make the search go by age, and many newer ones outside it by key.
  (older, newer) = each((9, 0), (0, 9))
  (key, is_inside) = each(("a", false), ("b", true), ("bz", true), ("c", false), ("ca", false))
  var history = History()
  _ = history.submit(Transaction(0, writes: List.filled_by(older, i => Key("b{i}"))))
  _ = history.submit(Transaction(1, writes: List.filled_by(newer, i => Key("z{i}")) + [Key(key)]))

  verdict = history.submit(Transaction(1, ranges: [KeyRange { start: "b", end: "c" }]))
  expect verdict == if is_inside { "conflict 2 {key}" } else { "committed 3" }
}

test "a range may be open at either end" {
  var history = history_of(["m"])
  expect history.submit(Transaction(0, ranges: [KeyRange {}])) == "conflict 1 m"
  expect history.submit(Transaction(0, ranges: [KeyRange { start: "m" }])) == "conflict 1 m"
  expect history.submit(Transaction(0, ranges: [KeyRange { end: "n" }])) == "conflict 1 m"
  expect history.submit(Transaction(0, ranges: [KeyRange { end: "m" }])) == "committed 2"
}

test "a commit waits only for the latest one that wrote any of its keys" {
  var history = history_of(["a", "b", "a", "c"])
  _ = history.submit(Transaction(4, reads: ["c"], writes: ["a", "b", "d"]))
  expect history.page_after(0).commits.map(((_, commit)) => commit.after) == [0, 0, 1, 0, 3]
}

fn numbers_in(page: Page) -> List<Int> { page.commits.map(((number, _)) => Int(number)) }

test "a page ends at either limit, but has room for one commit of any size" {
  history = history_of(["aa", "bb", "cc", "dd"])
  expect numbers_in(history.page_after(1)) == [2, 3, 4]
  expect numbers_in(history.page_after(1, PageLimits { commits: 2 })) == [2, 3]
  expect numbers_in(history.page_after(0, PageLimits { bytes: 20 })) == [1, 2]
  expect numbers_in(history.page_after(0, PageLimits { bytes: 1 })) == [1]
  expect history.page_after(4).commits.is_empty()
  expect history.page_after(5) fails :too_new
}

test "a page has at most 1,000 commits, or about 256 KB of keys and payloads" {
  (transaction, count) = each(
    (Transaction(0), 1_000),
    (Transaction(0, writes: [Key("k".repeat(1_016))]), 256),
    (Transaction(0, payload: "x".repeat(1_024)), 256),
  )
  var history = History()
  for _ in 0..=count { _ = history.submit(transaction) }

  page = history.page_after(0)
  expect page.commits.size == count and page.head == count + 1
}

test "a snapshot at the floor is still checked, and an older one is refused" {
  var history = history_of(["a", "b", "c"])
  history.trim(2)
  expect history.submit(Transaction(1, writes: ["z"])) == "too_old 2"
  expect history.submit(Transaction(2, reads: ["c"])) == "conflict 3 c"
  expect history.submit(Transaction(2, reads: ["b"], writes: ["a"])) == "committed 4"
  expect history.page_after(2).commits.map(((_, commit)) => commit.after) == [0, 2]
  expect history.page_after(1) fails :too_old
}

test "sweeping goes in batches, and spares a key that was written again after the floor" {
  var history = history_of(["a", "b", "c", "a"])
  expect not history.has_rows_to_sweep()
  history.trim(3)

  history.sweep(2)
  expect history.commits.all().keys() == [3, 4] and history.has_rows_to_sweep()
  history.sweep(2)
  expect history.commits.all().keys() == [4] and history.last_writes.all().keys() == ["a"]
  expect not history.has_rows_to_sweep()
  expect history.submit(Transaction(3, reads: ["a"])) == "conflict 4 a"
}

// Returns whether the rule allows this edit, with two commits of which the first is trimmed.
fn is_allowed(make_edit: fn(edit History)) -> Bool {
  var before = history_of(["a", "b"])
  before.trim(1)
  var after = copy before
  make_edit(edit after)
  after.keeps_commits_of(before)
}

test "a commit can't be changed, or removed until it's trimmed" {
  expect is_allowed(it => it.commits.remove(1))
  expect not is_allowed(it => it.commits.remove(2))
  expect not is_allowed(it => _ = it.commits.update(2, commit => { commit.payload = "x" }))
  expect not is_allowed(it => _ = it.commits.update(1, commit => { commit.payload = "x" }))
  expect not is_allowed(it => { it.head = 1 })
  expect not is_allowed(it => { it.floor = 0 })
}

test "ranges are quiet from their last write, whatever else has been written since" {
  // Many older keys in the range make the search go by age, and many newer ones outside it by key.
  (older, newer) = each((9, 0), (0, 9))
  var history = History()
  _ = history.submit(Transaction(0, writes: List.filled_by(older, i => Key("b{i}"))))
  for key in ["bz", "b", "x"] { _ = history.submit(Transaction(0, writes: [key])) }

  _ = history.submit(Transaction(0, writes: List.filled_by(newer, i => Key("a{i}")) + [Key("c")]))

  range = KeyRange { start: "b", end: "c" }
  expect history.quiet_from(1, [range]) == 3
  expect history.quiet_from(4, [range]) == 4
  expect history.quiet_from(1, [range, KeyRange { start: "x" }]) == 4
  expect history.quiet_from(1, [KeyRange { start: "d", end: "x" }]) == 1
}

test "a write that's trimmed doesn't count against a range, whether or not it has been swept" {
  var history = history_of(["a", "b", "c"])
  history.trim(2)
  history.sweep(each(0, 9))
  expect history.quiet_from(0, [KeyRange { end: "c" }]) == 0
  expect history.quiet_from(0, [KeyRange {}]) == 3
}
