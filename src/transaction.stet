// What a replica submits to be certified.
import sha256
import ./key { Key, KeyRange }

// A place in the order of commits. The first commit is 1, and 0 is the time before it.
pub type Position = Int where 0 <= it

// A transaction is known by its replica's name, and an id that the replica chooses.
pub type TransactionId = Int where 1 <= it
pub data Origin { replica: Text, id: TransactionId }
pub Origin is Ordered

pub type Fingerprint = [u8; 32]

pub type Transaction {
  pub readonly snapshot: Position,
  pub readonly reads: List<Key>,
  pub readonly ranges: List<KeyRange>,  // It also read all that was in these.
  pub readonly writes: List<Key>,
  pub readonly payload: Text?,  // This is passed on to the replicas, and never looked into.
}

// The keys and ranges may come in any order, and more than once. Merging the ranges means that no
// transaction, however many it lists, costs more than one pass over the keys in the history.
pub fn Transaction.new(
  snapshot: Position,
  take reads: List<Key> = [],
  ranges: [KeyRange] = [],
  take writes: List<Key> = [],
  take payload: Text? = none,
) -> Transaction {
  // Nothing that the replica listed is lost, and nothing is added.
  claim every it: Key {
    result.has_read(it) == ((old reads).has(it) or key.is_covered(ranges, it))
  }

  claim every it: Key { result.writes.has(it) == (old writes).has(it) }
  claim result.snapshot == snapshot and result.payload == old payload

  Transaction {
    snapshot,
    reads: sorted_once(reads),
    ranges: key.merge(ranges),
    writes: sorted_once(writes),
    payload,
  }
}

pub spec fn Transaction.has_read(self, it: Key) -> Bool {
  @reads.has(it) or key.is_covered(@ranges, it)
}

// Tells a repeat of a transaction from another one under the same id. Fingerprints are saved, so a
// change to how they're made would turn away the repeats that span an upgrade.
pub fn Transaction.fingerprint(self) -> Fingerprint { sha256.sha256(@spelling()) }

fn Transaction.spelling(self) -> Text {
  // No part of the transaction is left out.
  claim result
    == signed_decimal(@snapshot)
      + @reads.flat_map(read => " READ " + read.bytes)
      + @ranges.flat_map(range => " RANGE " + range.start.bytes + " " + (range.end else "").bytes)
      + @writes.flat_map(write => " WRITE " + write.bytes)
      + if @payload is some(payload) { " DATA " + payload.bytes } else { [] }

  var text = "{@snapshot}"
  for read in @reads { text.add(" READ {read}") }
  for range in @ranges { text.add(" RANGE {range.start} {range.end else ""}") }
  for write in @writes { text.add(" WRITE {write}") }
  if @payload is some(payload) { text.add(" DATA {payload}") }
  text
}

fn sorted_once(take keys: List<Key>) -> List<Key> {
  claim every it: Key { result.has(it) == (old keys).has(it) }

  keys.sort()
  keys.dedup()
  keys
}
