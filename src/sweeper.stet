// Frees the rows of trimmed history, forgotten verdicts and ended reservations, and then their
// space on the disk. Trimming, forgetting and ending only move a mark, so they're quick however
// much they cover, and no verdict depends on how many rows this has freed.
import tasks
import server/config
import server/rules
import server/saved_state
import server/slots
import ./space { Space }
import ./state { database, State }

const pause = 1s
const batch_size = 2_000  // Transactions wait while a batch is removed.
pub const max_wait_for_room = 30s

// Runs until it's canceled.
pub fn run() {
  count_rows()
  while tasks.sleep(pause) is :woke {
    count_rows()
    sweep_all() catch e {
      if not tasks.is_canceled() { Log.line("can't remove trimmed history: {e}") }
    }
  }
}

fn sweep_all() {
  while database.state().needs_sweep(Clock.now()) and not tasks.is_canceled() { sweep_batch() }
}

fn sweep_batch() {
  claim before State.sweep {
    saved_state.Tx.allow_when_full called and keep_room returned _
  }

  keep_room()
  database.change(rules.no_caller(), (state, tx) => {
    tx.allow_when_full()
    state.sweep(batch_size, Clock.now())
  })
}

// The store would refuse this while memory is short, so sweeping mustn't wait for it.
fn count_rows() {
  if database.state().is_counted() or not config.has_memory_for_growth() { return }
  database.change(rules.no_caller(), (state, tx) => {
    tx.allow_when_full()
    state.recount()
  }) catch e {
    if not tasks.is_canceled() { Log.line("can't count the saved rows: {e}") }
  }
}

// ## Making room on the disk

// A disk that can't be measured counts as full.
pub fn measure_disk() -> Space {
  space.measure(database.upload_folder().path) catch e {
    Log.line("can't measure the disk: {e}")
    Space { free: 0, log: 0, rewritten: 0 }
  }
}

fn size_of_rows() -> Int { database.state().totals().size() }

// Call this before a change that adds no rows. That goes ahead even if no room could be made.
pub fn keep_room() {
  if not measure_disk().can_append(0, size_of_rows()) { _ = shrink_log(0) }
}

// Sweeps and rewrites as much as it takes for rows of this size to fit. Returns false if what's
// still needed leaves no room for them, or if it's taking too long.
pub fn make_room(bytes: Int, deadline: MonotonicTime) -> Bool {
  slots.run_when_free("making room", () => 1, deadline - Clock.monotonic(), () => {
    while Clock.monotonic() < deadline {
      if measure_disk().can_hold(size_of_rows() + bytes) { return shrink_log(bytes) }
      if not database.state().needs_sweep(Clock.now()) { break }
      sweep_batch()
    }

    false
  }) else false
}

// Rewrites the log if rows of this size can't be added to it. Returns whether they now can.
fn shrink_log(bytes: Int) -> Bool {
  slots.run_when_free("rewriting", () => 1, max_wait_for_room, () => {
    (disk, size) = (measure_disk(), size_of_rows())
    if disk.can_append(bytes, size + bytes) { return true }
    if not disk.can_shrink(size) { return false }
    database.erase_removed_data() catch e {
      Log.line("can't rewrite the log: {e}")
      return false
    }

    true
  }) else false
}
