// Saves a change if there's room for it, and makes room on the disk if there isn't. Every change
// goes through here. memory.stet and space.stet do the arithmetic.
import tasks
import server/config
import server/rules
import server/saved_state
import server/slots
import ./memory
import ./rejection { Rejection }
import ./space { Space }
import ./state { database, State }

const max_wait = 30s
const sweep_batch_size = 2_000  // Transactions wait while a batch is removed.

// ## Changes that may add rows

type Attempt<T> = saved(T) | needs_room(bytes: Int)

// `decide` is told the time, and whether memory is too full. The disk is checked afterward, so a
// request that adds nothing gets its answer however full that is.
pub fn save_if_room<T: Copy + Owned>(
  memory_for_saving: Int,
  decide: pure fn(edit State, Moment, Bool) -> T fails Rejection uses nothing,
) -> T {
  deadline = Clock.monotonic() + max_wait
  loop {
    is_full = not memory.can_spare(memory_for_saving)
    disk = measure_disk()
    attempt: Attempt<T> = database.change(rules.no_caller(), (state, tx) => {
      // This may come before `count_rows`, and rows mustn't be added without a count to check.
      if not is_full { state.count_rows_once() }
      added_before = state.totals().added
      answer = decide(edit state, Clock.now(), is_full)
      totals = state.totals()
      (added, size) = (totals.added - added_before, totals.size())
      if added == 0 or (disk.can_hold(size) and disk.can_append(added, size)) {
        return :saved(answer)
      }

      tx.rollback()
      :needs_room(added)
    })

    match attempt {
      :saved(answer) => return answer
      :needs_room(bytes) => if not sweep_and_rewrite_to_fit(bytes, deadline) { fail Rejection.full }
    }
  }
}

// ## Changes that free rows
// These are what lets a full server make room, so they have to work when it's full.

// Saves a JOIN, an ACK, a LEAVE, a FORGET or a RELEASE.
pub fn save_progress(apply: pure fn(edit State) fails Rejection uses nothing) {
  claim if succeeds { saved_state.Tx.allow_when_full called }
  claim before saved_state.Database.change { rewrite_if_low returned _ }

  rewrite_if_low()
  change_even_if_full(apply)
}

pub fn sweep_batch() {
  claim before State.sweep {
    saved_state.Tx.allow_when_full called and rewrite_if_low returned _
  }

  rewrite_if_low()
  change_even_if_full(state => state.sweep(sweep_batch_size, Clock.now()))
}

// This may use the room that the store keeps in reserve.
fn change_even_if_full<E: Copy>(apply: fn(edit State) fails E) {
  database.change(rules.no_caller(), (state, tx) => {
    tx.allow_when_full()
    apply(edit state)
  })
}

// ## Measuring

// The rows' size isn't saved, so it has to be counted after a start. Until then it reads as 0. The
// store would refuse the count while memory is short, and sweeping mustn't wait for it, so then
// this leaves it for a later call.
pub fn count_rows() {
  if database.state().is_counted() or not config.has_memory_for_growth() { return }
  change_even_if_full(state => state.count_rows_once())
}

fn size_of_rows() -> Int { database.state().totals().size() }

// A disk that can't be measured counts as full.
fn measure_disk() -> Space {
  space.measure(database.upload_folder().path) catch e {
    Log.line("can't measure the disk: {e}")
    Space { free: 0, log: 0, rewritten: 0 }
  }
}

// ## Making room on the disk
// Sweeping removes rows, but only a rewrite of the log gives their space back.

// Returns false if what's still needed leaves no room for new rows of this size, or if it's taking
// too long.
fn sweep_and_rewrite_to_fit(bytes: Int, deadline: MonotonicTime) -> Bool {
  slots.run_when_free("making room", () => 1, deadline - Clock.monotonic(), () => {
    while Clock.monotonic() < deadline {
      if measure_disk().can_hold(size_of_rows() + bytes) { return rewrite_to_fit(bytes) }
      if not database.state().needs_sweep(Clock.now()) { break }
      sweep_batch()
    }

    false
  }) else false
}

// Even a change that adds no rows makes the log longer, and mustn't use up the room to rewrite it.
// The change goes ahead whether or not this helps.
fn rewrite_if_low() {
  if not measure_disk().can_append(0, size_of_rows()) { _ = rewrite_to_fit(0) }
}

// Rewrites the log if new rows of this size can't be added to it. Returns whether they now can.
fn rewrite_to_fit(bytes: Int) -> Bool {
  slots.run_when_free("rewriting", () => 1, max_wait, () => {
    (disk, size) = (measure_disk(), size_of_rows())
    if disk.can_append(bytes, size + bytes) { return true }
    if not disk.can_shrink(size) { return false }
    database.erase_removed_data() catch e {
      Log.line("can't rewrite the log: {e}")
      return false
    }

    true
  }) else false
}
