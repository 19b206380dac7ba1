// The commits in their one order, and the decision whether a transaction may join them.
import server/store
import ./transaction { Key, Position, Transaction }

pub data Commit { writes: List<Key>, payload: Text? }

pub type Verdict =
  | committed(number: Position)
  | too_new(head: Position)  // The snapshot includes commits that were never made here.

pub type History {
  pub readonly head: Position = 0,  // the latest commit
  pub readonly commits: store.Table<Position, Commit> = store.Table(),
}

pub History is store.Tables

pub fn History.new() -> History { History {} }

pub fn History.certify(edit self, transaction: Transaction) -> Verdict {
  if transaction.snapshot > @head { return :too_new(@head) }
  @append(transaction)
  :committed(@head)
}

fn History.append(edit self, transaction: Transaction) {
  @head += 1
  @commits.insert(@head, Commit { writes: transaction.writes, payload: transaction.payload })
}
