// What a replica submits to be certified.

const max_key_size = 1_024

// A place in the order of commits. The first commit is 1, and 0 is the time before it.
pub type Position = Int where 0 <= it

// Keys are compared byte by byte.
pub type Key = Text where 1 <= it.size <= max_key_size

pub type Transaction {
  pub readonly snapshot: Position,
  pub readonly reads: List<Key>,
  pub readonly writes: List<Key>,
  pub readonly payload: Text?,  // This is passed on to the replicas, and never looked into.
}

// The keys may come in any order, and more than once.
pub fn Transaction.new(
  snapshot: Position,
  take reads: List<Key> = [],
  take writes: List<Key> = [],
  take payload: Text? = none,
) -> Transaction {
  Transaction { snapshot, reads: sorted_once(reads), writes: sorted_once(writes), payload }
}

fn sorted_once(take keys: List<Key>) -> List<Key> {
  keys.sort()
  keys.dedup()
  keys
}

expect Transaction(0, writes: ["b", "a", "b"]).writes == ["a", "b"]
