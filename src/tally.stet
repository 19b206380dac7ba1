// Keeps count of how much of the disk some rows take, since the store doesn't say. Whatever puts or
// removes a row tells the tally its size, from disk_size.stet.
import server/store

// The bytes of all the rows that have been put, and of those since removed or replaced.
pub data Totals { added: Int = 0, removed: Int = 0 }

pub fn Totals.size(self) -> Int { @added - @removed }

pub fn Totals.plus(self, other: Totals) -> Totals {
  Totals { added: @added + other.added, removed: @removed + other.removed }
}

// It has one row, which is rolled back with a change but isn't saved. If it were, older data
// couldn't be opened without a write, and so not on a full disk.
pub type Tally { rows: store.Table<Int, Totals, store.Unsaved> = store.Table() }

pub Tally is store.Tables

pub fn Tally.new() -> Tally { Tally {} }

// It isn't after a start, and counts nothing until it has been reset.
pub fn Tally.is_set(self) -> Bool { @rows.has(0) }

pub fn Tally.totals(self) -> Totals { @rows.get(0) else Totals {} }

pub fn Tally.count(edit self, added: Int = 0, removed: Int = 0) {
  _ = @rows.update(0, totals => { totals = totals.plus(Totals { added, removed }) })
}

pub fn Tally.reset(edit self, size: Int) { @rows.put(0, Totals { added: size }) }
