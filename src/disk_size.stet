// How many bytes each kind of row counts for on the disk. That's never less than a rewrite of the
// log takes for it, which room.tests checks. README.md has a rounded copy of these sizes.
import ./history { Commit, Verdict }
import ./key { Key }
import ./transaction { Origin }

// These were measured. Each is the most that the store takes, apart from names, keys and payloads.
const per_commit = 96
const per_key_in_commit = 4
const per_last_write = 12
const per_verdict = 96
const per_conflict = 48
const per_span = 64

// This one includes its replica's name, as if that were the longest.
pub const per_reservation = 320

pub fn of_commit(commit: Commit) -> Int {
  writes = commit.writes.sum(key => per_key_in_commit + key.size)
  per_commit + commit.origin.replica.size + writes + (commit.payload?.size else 0)
}

// A long key's length takes more bytes too.
pub fn of_last_write(key: Key) -> Int { per_last_write + key.size + key.size / 32 }

pub fn of_verdict(origin: Origin, verdict: Verdict) -> Int {
  size = per_verdict + origin.replica.size
  :conflict(conflict) = verdict else return size
  size + per_conflict + conflict.origin.replica.size + conflict.key.size
}

pub fn of_span(start: Str, end: Text?, holder: Origin) -> Int {
  per_span + start.size + (end?.size else 0) + holder.replica.size
}
