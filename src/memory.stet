// How many bytes of memory a request may take, and whether the server has that many to spare. The
// amounts come from measurements.
import server/config
import ./history { PageSize }
import ./key { KeySet }
import ./spans { SpansSize }
import ./transaction { Transaction }

// New transactions are turned away while this much memory is still free. If they could use it all,
// a replica that's behind couldn't fetch, and so could never let the history be trimmed.
const kept_for_fetching = 32 << 20

// While a transaction is being saved, the store takes up to this much for each key that it writes.
pub const per_write = 512

// The same for each range of a reservation, which has copies of its replica's name too.
pub fn per_range(replica: Str) -> Int { 512 + 8 * replica.size }

// A range that an EXTEND replaces takes as much again, and this for each byte of its bounds.
const per_replaced_byte = 6

// A page and its reply take up to this much, for each commit and each byte of keys and payloads.
const per_fetched_commit = 1_024
const per_fetched_byte = 12

pub fn to_certify(transaction: Transaction) -> Int { per_write * transaction.writes.size }

pub fn to_reserve(replica: Str, keys: KeySet) -> Int { per_range(replica) * keys.ranges.size }

pub fn to_replace(replica: Str, replaced: SpansSize) -> Int {
  per_range(replica) * replaced.count + per_replaced_byte * replaced.bytes
}

pub fn to_fetch(page: PageSize) -> Int {
  page.commits * per_fetched_commit + page.bytes * per_fetched_byte
}

// Whether a change could take this much, and still leave enough to answer fetches.
pub fn can_spare(bytes: Int) -> Bool { config.has_memory_for_growth(bytes + kept_for_fetching) }
