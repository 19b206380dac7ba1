// The commits in their one order, and the decision whether a transaction may join them.
import server/store
import ./disk_size
import ./key { is_covered, Key, KeyRange }
import ./rejection { Rejection }
import ./tally { Tally }
import ./transaction { Origin, Position, Transaction }

pub data Commit {
  origin: Origin,
  after: Position,  // It can be applied once this commit and all those before it have been.
  writes: List<Key>,
  payload: Text?,
}

// Consecutive commits with their numbers, and the latest commit at the time.
pub data Page { commits: List<(Position, Commit)>, head: Position }

// About how many bytes its keys and payload take in a reply.
fn Commit.size_in_reply(self) -> Int { @writes.sum(key => key.size + 8) + (@payload?.size else 0) }

// A page ends once it has this many commits, or their sizes add up to this many bytes.
pub data PageLimits { commits: Size = 1_000, bytes: Size = 256 << 10 }

pub data PageSize { commits: Size, bytes: Int }

// A commit after a transaction's snapshot, and a key that it wrote and the transaction read.
pub data Conflict { number: Position, origin: Origin, key: Key }

pub type Verdict =
  | committed(number: Position)
  | conflict(Conflict)
  | too_old(floor: Position)  // The commits just after the snapshot have been trimmed.
  | too_new(head: Position)   // The snapshot includes commits that were never made here.

data WriteIndexes { number: store.Index<Position> }

WriteIndexes is store.Indexes<Key, Position> {
  fn add_keys(edit self, _key: Key, number: Position) { @number.add(number) }
}

pub type History {
  pub readonly floor: Position = 0,  // The commits up to here have been trimmed.
  pub readonly head: Position = 0,   // the latest commit
  pub readonly commits: store.Table<Position, Commit> = store.Table(),

  // The latest commit that wrote each key.
  last_writes: store.Table<Key, Position, store.InMemory, WriteIndexes> = store.Table(),

  pub readonly tally: Tally = Tally(),
}

pub History is store.Tables

pub fn History.new() -> History { History {} }

// Whether this commit is retained, and wrote the key.
pub spec fn History.wrote(self, number: Position, key: Key) -> Bool {
  number > @floor and @commits.row(number) is some(commit) and commit.writes.has(key)
}

// The retained commits have no gaps, their hints are safe, and `last_writes` agrees with them.
pub spec fn History.is_valid(self) -> Bool {
  @floor <= @head
    and @has_no_gaps()
    and @has_safe_hints()
    and @has_every_write()
    and @has_only_real_writes()
}

spec fn History.has_no_gaps(self) -> Bool {
  every number: Position {
    if number > @floor { (@commits.row(number) is not none) == (number <= @head) }
  }
}

// Of two commits that write the same key, the later always waits for the earlier.
spec fn History.has_safe_hints(self) -> Bool {
  every earlier: Position, later: Position, key: Key {
    if earlier < later and @wrote(earlier, key) and @wrote(later, key) {
      @commits.row(later) is some(commit) and commit.after >= earlier
    }
  }
}

spec fn History.has_every_write(self) -> Bool {
  every number: Position, key: Key {
    if @wrote(number, key) { @last_writes.row(key) is some(last) and last >= number }
  }
}

spec fn History.has_only_real_writes(self) -> Bool {
  every key: Key {
    if @last_writes.row(key) is some(last) and last > @floor { @wrote(last, key) }
  }
}

// Whether the transaction deserves this verdict. It can't deserve verdicts of two kinds.
pub spec fn History.is_right(self, verdict: Verdict, transaction: Transaction) -> Bool {
  is_retained = @floor <= transaction.snapshot <= @head
  match verdict {
    :too_old(floor) => transaction.snapshot < @floor and floor == @floor
    :too_new(head) => transaction.snapshot > @head and head == @head
    :conflict(conflict) => is_retained
      and @makes_stale(conflict.number, conflict.key, transaction)
      and @commits.row(conflict.number)?.origin == conflict.origin
    :committed(_) => is_retained
      and every number: Position, key: Key { not @makes_stale(number, key, transaction) }
  }
}

// Whether this commit came after the transaction's snapshot, and wrote this key, which it read.
spec fn History.makes_stale(self, number: Position, key: Key, transaction: Transaction) -> Bool {
  number > transaction.snapshot and @wrote(number, key) and transaction.has_read(key)
}

spec fn History.is_written_since(self, key: Key, snapshot: Position) -> Bool {
  @last_writes.row(key) is some(last) and last > snapshot
}

spec fn History.is_quiet_since(self, range: KeyRange, snapshot: Position) -> Bool {
  every key: Key { not (range.has(key) and @is_written_since(key, snapshot)) }
}

// Whether a change has only added commits at the head, and removed them below the floor.
pub fn History.keeps_commits_of(self, before: History) -> Bool {
  @floor >= before.floor
    and @head >= before.head
    and @commits.all_changes(before.commits, (number, _, commit) => {
      if commit is none { number <= @floor } else { number > before.head }
    })
}

// Whether a replica could carry on from this position.
pub fn History.retains(self, position: Position) -> Bool { @floor <= position <= @head }

pub fn History.check_retained(self, position: Position) {
  if position < @floor { fail Rejection.too_old }
  if position > @head { fail Rejection.too_new }
}

// ## Certifying

pub fn History.certify(edit self, origin: Origin, transaction: Transaction) -> Verdict {
  spec was = old self
  claim if was.is_valid() { @is_valid() }

  claim if was.is_valid() { was.is_right(result, transaction) }

  // A commit takes the next number, and any other verdict leaves no trace.
  claim if result is :committed(number) {
    number == was.head + 1 and @has_appended(was, origin, transaction)
  } else {
    identical(self, was)
  }

  // It waits for no more than it has to, and never for itself or a later commit.
  claim if was.is_valid()
      and result is :committed(number)
      and @commits.row(number) is some(commit) {
    commit.after < number and was.is_last_to_write(commit.after, transaction.writes)
  }

  if @verdict_against(transaction) is some(verdict) { return verdict }
  @append(origin, transaction)
  :committed(@head)
}

// Returns why the transaction can't commit, or none if it can.
pub fn History.verdict_against(self, transaction: Transaction) -> Verdict? {
  if transaction.snapshot < @floor { return :too_old(@floor) }
  if transaction.snapshot > @head { return :too_new(@head) }
  :conflict(@conflict_at(try @find_stale_read(transaction)))
}

// Returns a key that the transaction read, and that has been written since its snapshot.
fn History.find_stale_read(self, transaction: Transaction) -> Key? {
  claim if result is some(key) {
    transaction.has_read(key) and @is_written_since(key, transaction.snapshot)
  } else {
    every key: Key {
      not (transaction.has_read(key) and @is_written_since(key, transaction.snapshot))
    }
  }

  for key in transaction.reads {
    if @last_writes.get(key) is some(number) and number > transaction.snapshot { return key }
  }

  for range in transaction.ranges {
    if @find_write_in(range, transaction.snapshot, :first_key).first_key is some(key) { return key }
  }

  none
}

type Goal = first_key | latest_commit

// Only the goal's field is filled in, since copying keys would triple the time to find the latest
// commit. If the range hasn't been written, there's no key and the commit is the snapshot.
data Found { first_key: Key? = none, latest_commit: Position }

// Searches the writes in the range since the snapshot. It looks through the keys in the range or
// those written since, whichever are fewer, so that a wide range is cheap with a recent snapshot,
// and an old snapshot with a narrow range.
fn History.find_write_in(self, range: KeyRange, snapshot: Position, goal: Goal) -> Found {
  claim if goal is :latest_commit {
    @is_write_in(range, snapshot, result.latest_commit)
      and @is_quiet_since(range, result.latest_commit)
  } else if result.first_key is some(key) {
    range.has(key) and @is_written_since(key, snapshot)
  } else {
    @is_quiet_since(range, snapshot)
  }

  var latest = snapshot
  if @is_quicker_by_key(range, snapshot) {
    for row in @last_writes.all().from(range.start).before(range.end) {
      invariant @is_latest_so_far(range, snapshot, latest, _rest.rows_left())
      invariant goal is :latest_commit or latest == snapshot

      number = row.value()
      if number <= latest { continue }
      if goal is :first_key {
        return Found { first_key: row.key(), latest_commit: snapshot }
      }

      latest = number
    }
  } else {
    for row in @last_writes.all_by(it => it.number).after(snapshot) {
      invariant @is_latest_so_far(range, snapshot, latest, _rest.rows_left())
      invariant goal is :latest_commit or latest == snapshot

      if not range.has(row.key()) { continue }
      if goal is :first_key {
        return Found { first_key: row.key(), latest_commit: snapshot }
      }

      latest = max(latest, row.value())
    }
  }

  Found { latest_commit: latest }
}

// Whether this is the snapshot, or a later commit that was the last to write some key in the range.
spec fn History.is_write_in(self, range: KeyRange, snapshot: Position, number: Position) -> Bool {
  number == snapshot
    or (number > snapshot and any key: Key { range.has(key) and @last_writes.row(key) == number })
}

// Whether a search has the range's latest write since the snapshot, apart from the rows left.
spec fn History.is_latest_so_far(
  self,
  range: KeyRange,
  snapshot: Position,
  latest: Position,
  rows_left: SpecMap<Key, Position>,
) -> Bool {
  @is_write_in(range, snapshot, latest) and every key: Key {
    if range.has(key) and @is_written_since(key, latest) { rows_left.get(key) is not none }
  }
}

// Whether the range has no more keys than have been written since the snapshot.
fn History.is_quicker_by_key(self, range: KeyRange, snapshot: Position) -> Bool {
  in_range = @last_writes.all().from(range.start).before(range.end).count()
  in_range <= @last_writes.all_by(it => it.number).after(snapshot).count()
}

fn History.conflict_at(self, key: Key) -> Conflict {
  number = @last_writes.get(key) else panic("a stale key has been written")
  origin = @commits.read(number, commit => commit.origin) else panic("its commit is retained")
  Conflict { number, origin, key }
}

// Whether this is the latest commit to write any of the keys, or the floor if no retained one did.
spec fn History.is_last_to_write(self, number: Position, keys: [Key]) -> Bool {
  (number == @floor or any key in keys { @wrote(number, key) })
    and every later: Position, key: Key {
      if later > number and keys.has(key) { not @wrote(later, key) }
    }
}

// Whether this is `was` with one more commit, which has the transaction's writes and payload.
pub spec fn History.has_appended(
  self,
  was: History,
  origin: Origin,
  transaction: Transaction,
) -> Bool {
  @floor == was.floor
    and @head == was.head + 1
    and @commits.differs_only_at(was.commits, @head)
    and @commits.row(@head) is some(commit)
    and commit.origin == origin
    and commit.writes == transaction.writes
    and commit.payload == transaction.payload
}

fn History.append(edit self, origin: Origin, transaction: Transaction) {
  claim @has_appended(old self, origin, transaction)
  claim if (old self).is_valid() { @is_valid() }
  claim if (old self).is_valid() and @commits.row(@head) is some(commit) {
    commit.after < @head and (old self).is_last_to_write(commit.after, transaction.writes)
  }

  after = @last_write_of(transaction.writes)
  @head += 1
  commit = Commit { origin, after, writes: transaction.writes, payload: transaction.payload }
  var added = disk_size.of_commit(commit), removed = 0
  @commits.insert(@head, commit)

  for done, key in transaction.writes {
    invariant every other: Key {
      @last_writes.row(other)
        == if transaction.writes[..done].has(other) { @head } else { (old @last_writes).row(other) }
    }

    // `put` doesn't say whether it replaced a row. The table's size does, with no second lookup.
    rows_before = @last_writes.size()
    @last_writes.put(key, @head)
    has_replaced_row = @last_writes.size() == rows_before
    added += disk_size.of_last_write(key)
    if has_replaced_row { removed += disk_size.of_last_write(key) }
  }

  @tally.count(added, removed)
}

// Returns the latest commit that wrote any of the keys, or the floor if no retained one did. Every
// member has applied the floor already, so waiting for it delays nobody.
fn History.last_write_of(self, keys: [Key]) -> Position {
  claim result >= @floor and every key in keys { not @is_written_since(key, result) }
  claim result == @floor or any key in keys { @last_writes.row(key) == result }

  var latest = @floor
  for key in keys {
    if @last_writes.get(key) is some(number) { latest = max(latest, number) }
  }

  latest
}

// Returns the first position, from this one on, after which no retained commit wrote in the ranges.
pub fn History.quiet_from(self, position: Position, ranges: [KeyRange]) -> Position {
  claim result >= position
  claim if @is_valid() {
    every number: Position, key: Key {
      if @wrote(number, key) and is_covered(ranges, key) { number <= result }
    }
  }

  claim if @is_valid() and result != position {
    any key: Key { @wrote(result, key) and is_covered(ranges, key) }
  }

  // Trimmed writes mustn't count, or a sweep would change the answer.
  start = max(position, @floor)
  var latest = start
  for range in ranges {
    latest = @find_write_in(range, latest, :latest_commit).latest_commit
  }

  if latest > start { latest } else { position }
}

// ## Fetching

pub fn History.page_after(self, position: Position, limits: PageLimits = PageLimits {}) -> Page {
  claim if position < @floor {
    fails :too_old
  } else if position > @head {
    fails :too_new
  } else {
    succeeds and result.head == @head
  }

  // It has the next commits in order, with none skipped, and it's empty only if there are none.
  claim if succeeds {
    every i, (number, commit) in result.commits {
      number == position + 1 + i and @commits.row(number) == commit
    }
  }

  claim if succeeds and limits.commits > 0 and limits.bytes > 0 {
    result.commits.is_empty() == (position == @head)
  }

  count = @measure_page(position, limits).commits
  var commits = List<(Position, Commit)>()
  while commits.size < count {
    number = position + commits.size + 1
    prove if @is_valid() { @commits.row(number) is not none }  // So a member can always fetch.
    commit = @commits.get(number) else panic("the retained history has no gaps")
    commits.push((number, commit))
  }

  Page { commits, head: @head }
}

// Finds where a page ends, without copying its commits.
pub fn History.measure_page(
  self,
  position: Position,
  limits: PageLimits = PageLimits {},
) -> PageSize {
  claim if position < @floor {
    fails :too_old
  } else if position > @head {
    fails :too_new
  } else {
    succeeds and position + result.commits <= @head
  }

  claim if succeeds and limits.commits > 0 and limits.bytes > 0 {
    (result.commits == 0) == (position == @head)
  }

  @check_retained(position)

  var commits: Size = 0, bytes = 0
  while commits < @head - position and commits < limits.commits and bytes < limits.bytes {
    commits += 1
    size = @commits.read(position + commits, commit => commit.size_in_reply())
    bytes += size else panic("the retained history has no gaps")
  }

  PageSize { commits, bytes }
}

// ## Trimming

// Gives up the commits through this position. Their rows stay until they are swept.
pub fn History.trim(edit self, through: Position) {
  require @floor <= through <= @head
  claim if (old self).is_valid() { @is_valid() }
  claim @floor == through

  @floor = through
}

pub fn History.has_rows_to_sweep(self) -> Bool {
  not @trimmed_commits(1).is_empty() or not @trimmed_writes(1).is_empty()
}

// Removes up to `limit` trimmed rows from each table.
pub fn History.sweep(edit self, limit: Size) {
  claim if (old self).is_valid() { @is_valid() }
  claim every number: Position {
    @commits.row(number) == (old @commits).row(number)
      or (number <= @floor and @commits.row(number) is none)
  }

  numbers = @trimmed_commits(limit)
  removed = numbers.sum(number => {
    @commits.read(number, disk_size.of_commit) else panic("the commit has a row")
  })

  @tally.count(removed: removed)
  for number in numbers { @commits.remove(number) }

  keys = @trimmed_writes(limit)
  @tally.count(removed: keys.sum(key => disk_size.of_last_write(key)))
  for key in keys { @last_writes.remove(key) }
}

fn History.trimmed_commits(self, limit: Size) -> List<Position> {
  claim every number in result { number <= @floor }

  @commits.all().through(@floor).limit(limit).keys()
}

fn History.trimmed_writes(self, limit: Size) -> List<Key> {
  claim every key in result { not @is_written_since(key, @floor) }

  @last_writes.all_by(it => it.number).through(@floor).limit(limit).keys()
}

// ## Size on disk

pub fn History.recount(edit self) {
  var size = 0
  for row in @commits.all() { size += row.read(disk_size.of_commit) }
  for row in @last_writes.all() { size += disk_size.of_last_write(row.key()) }
  @tally.reset(size)
}
