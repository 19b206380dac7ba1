// Keeps count of how much of the disk some rows take, since the store doesn't say. Whatever puts or
// removes a row tells the tally its size, from disk_size.stet.
import server/store

// `added` is the bytes of the rows that were there when they were counted, and of all those put
// since. `removed` is the bytes of those since removed or replaced. Neither ever goes down, so two
// readings show how much a change has added.
pub data Totals { added: Int = 0, removed: Int = 0 }

pub fn Totals.size(self) -> Int { @added - @removed }

pub fn Totals.plus(self, other: Totals) -> Totals {
  Totals { added: @added + other.added, removed: @removed + other.removed }
}

// It has one row, which is rolled back with a change but isn't saved. If it were, older data
// couldn't be opened without a write, and so not on a full disk.
pub type Tally { rows: store.Table<Int, Totals, store.Unsaved> = store.Table() }

pub Tally is store.Tables

pub fn Tally.new() -> Tally { Tally {} }

// A tally isn't set after a start, and counts nothing until `reset` is called.
pub fn Tally.is_set(self) -> Bool { @rows.has(0) }

pub fn Tally.totals(self) -> Totals { @rows.get(0) else Totals {} }

pub fn Tally.count(edit self, added: Int = 0, removed: Int = 0) {
  _ = @rows.update(0, totals => { totals = totals.plus(Totals { added, removed }) })
}

pub fn Tally.reset(edit self, size: Int) { @rows.put(0, Totals { added: size }) }
