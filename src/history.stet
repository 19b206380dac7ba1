// The commits in their one order, and the decision whether a transaction may join them.
import server/store
import ./transaction { Key, Position, Transaction }

pub data Commit { writes: List<Key>, payload: Text? }

// A commit after a transaction's snapshot, and a key that it wrote and the transaction read.
pub data Conflict { number: Position, key: Key }

pub type Verdict =
  | committed(number: Position)
  | conflict(Conflict)
  | too_new(head: Position)  // The snapshot includes commits that were never made here.

pub type History {
  pub readonly head: Position = 0,  // the latest commit
  pub readonly commits: store.Table<Position, Commit> = store.Table(),

  // The latest commit that wrote each key.
  last_writes: store.Table<Key, Position> = store.Table(),
}

pub History is store.Tables

pub fn History.new() -> History { History {} }

pub fn History.certify(edit self, transaction: Transaction) -> Verdict {
  if transaction.snapshot > @head { return :too_new(@head) }
  if @find_stale_read(transaction) is some(key) { return :conflict(@conflict_at(key)) }
  @append(transaction)
  :committed(@head)
}

// Returns a key that the transaction read, and that has been written since its snapshot.
fn History.find_stale_read(self, transaction: Transaction) -> Key? {
  for key in transaction.reads {
    if @last_writes.get(key) is some(number) and number > transaction.snapshot { return key }
  }

  none
}

fn History.conflict_at(self, key: Key) -> Conflict {
  number = @last_writes.get(key) else panic("a stale key has been written")
  Conflict { number, key }
}

fn History.append(edit self, transaction: Transaction) {
  @head += 1
  @commits.insert(@head, Commit { writes: transaction.writes, payload: transaction.payload })
  for key in transaction.writes { @last_writes.put(key, @head) }
}
