// Keeps count of how much of the disk some rows take, since the store doesn't say. Whatever puts or
// removes a row gives a size for it, which is never less than a rewrite of the log takes for it.
import server/store

// The bytes of all the rows that have been put, and of those since removed or replaced.
pub data Tally { added: Int = 0, removed: Int = 0 }

pub Tally is store.Row

pub fn Tally.size(self) -> Int { @added - @removed }

pub fn Tally.plus(self, other: Tally) -> Tally {
  Tally { added: @added + other.added, removed: @removed + other.removed }
}

// This changes nothing if the tally is right already, so then there's nothing to save.
pub fn Tally.correct(edit self, size: Int) { @added += size - @size() }
