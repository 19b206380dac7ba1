// The commits in their one order, and the decision whether a transaction may join them.
import server/store
import ./key { Key, KeyRange }
import ./rejection { Rejection }
import ./transaction { Origin, Position, Transaction }

pub data Commit {
  origin: Origin,
  after: Position,  // It can be applied once this commit and all those before it have been.
  writes: List<Key>,
  payload: Text?,
}

// Consecutive commits with their numbers, and the latest commit at the time.
pub data Page { commits: List<(Position, Commit)>, head: Position }

// About how many bytes its keys and payload take in a reply.
fn Commit.size(self) -> Int { @writes.sum(key => key.size + 8) + (@payload?.size else 0) }

// A page ends once it has this many commits, or their sizes add up to this many bytes.
pub data PageLimits { commits: Size = 1_000, bytes: Size = 256 << 10 }

// A commit after a transaction's snapshot, and a key that it wrote and the transaction read.
pub data Conflict { number: Position, origin: Origin, key: Key }

pub type Verdict =
  | committed(number: Position)
  | conflict(Conflict)
  | too_old(floor: Position)  // The commits just after the snapshot have been trimmed.
  | too_new(head: Position)   // The snapshot includes commits that were never made here.

data WriteIndexes { number: store.Index<Position> }

WriteIndexes is store.Indexes<Key, Position> {
  fn add_keys(edit self, _key: Key, number: Position) { @number.add(number) }
}

pub type History {
  pub readonly floor: Position = 0,  // The commits up to here have been trimmed.
  pub readonly head: Position = 0,   // the latest commit
  pub readonly commits: store.Table<Position, Commit> = store.Table(),

  // The latest commit that wrote each key.
  last_writes: store.Table<Key, Position, store.InMemory, WriteIndexes> = store.Table(),
}

pub History is store.Tables

pub fn History.new() -> History { History {} }

// Fails unless a replica could carry on from this position.
pub fn History.check_retained(self, position: Position) {
  if position < @floor { fail Rejection.too_old }
  if position > @head { fail Rejection.too_new }
}

// ## Certifying

pub fn History.certify(edit self, origin: Origin, transaction: Transaction) -> Verdict {
  if transaction.snapshot < @floor { return :too_old(@floor) }
  if transaction.snapshot > @head { return :too_new(@head) }
  if @find_stale_read(transaction) is some(key) { return :conflict(@conflict_at(key)) }
  @append(origin, transaction)
  :committed(@head)
}

// Returns a key that the transaction read, and that has been written since its snapshot.
fn History.find_stale_read(self, transaction: Transaction) -> Key? {
  for key in transaction.reads {
    if @last_writes.get(key) is some(number) and number > transaction.snapshot { return key }
  }

  for range in transaction.ranges {
    if @find_write_in(range, transaction.snapshot) is some(key) { return key }
  }

  none
}

// Returns a key in the range that has been written since the snapshot. It looks through the keys in
// the range or those written since, whichever are fewer, so that a wide range is cheap with a
// recent snapshot, and an old snapshot with a narrow range.
fn History.find_write_in(self, range: KeyRange, snapshot: Position) -> Key? {
  in_range = @last_writes.all().from(range.start).before(range.end).count()
  written_since = @last_writes.all_by(it => it.number).after(snapshot).count()
  if in_range <= written_since {
    for row in @last_writes.all().from(range.start).before(range.end) {
      if row.value() > snapshot { return row.key() }
    }
  } else {
    for row in @last_writes.all_by(it => it.number).after(snapshot) {
      if range.has(row.key()) { return row.key() }
    }
  }

  none
}

fn History.conflict_at(self, key: Key) -> Conflict {
  number = @last_writes.get(key) else panic("a stale key has been written")
  origin = @commits.read(number, commit => commit.origin) else panic("its commit is retained")
  Conflict { number, origin, key }
}

fn History.append(edit self, origin: Origin, transaction: Transaction) {
  after = @last_write_of(transaction.writes)
  @head += 1
  @commits.insert(@head, Commit {
    origin,
    after,
    writes: transaction.writes,
    payload: transaction.payload,
  })

  for key in transaction.writes { @last_writes.put(key, @head) }
}

// Returns the latest commit that wrote any of the keys, or the floor if no retained one did. Every
// member has applied the floor already, so waiting for it delays nobody.
fn History.last_write_of(self, keys: [Key]) -> Position {
  var latest = @floor
  for key in keys {
    if @last_writes.get(key) is some(number) { latest = max(latest, number) }
  }

  latest
}

// ## Fetching

pub fn History.page_after(self, position: Position, limits: PageLimits = PageLimits {}) -> Page {
  @check_retained(position)

  var commits = List<(Position, Commit)>(), bytes = 0
  while position + commits.size < @head and commits.size < limits.commits and bytes < limits.bytes {
    number = position + commits.size + 1
    commit = @commits.get(number) else panic("the retained history has no gaps")
    bytes += commit.size()
    commits.push((number, commit))
  }

  Page { commits, head: @head }
}

// ## Trimming

// Gives up the commits through this position. Their rows stay until they are swept.
pub fn History.trim(edit self, through: Position) {
  require @floor <= through <= @head

  @floor = through
}

pub fn History.has_rows_to_sweep(self) -> Bool {
  not @trimmed_commits(1).is_empty() or not @trimmed_writes(1).is_empty()
}

// Removes up to `limit` trimmed rows from each table.
pub fn History.sweep(edit self, limit: Size) {
  for number in @trimmed_commits(limit) { @commits.remove(number) }
  for key in @trimmed_writes(limit) { @last_writes.remove(key) }
}

fn History.trimmed_commits(self, limit: Size) -> List<Position> {
  @commits.all().through(@floor).limit(limit).keys()
}

fn History.trimmed_writes(self, limit: Size) -> List<Key> {
  @last_writes.all_by(it => it.number).through(@floor).limit(limit).keys()
}
