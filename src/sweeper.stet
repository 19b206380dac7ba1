// Frees the rows of trimmed history, forgotten verdicts and ended reservations. Trimming,
// forgetting and ending only move a mark, so they're quick however much they cover, and no reply
// depends on how many rows this has freed.
import tasks
import server/rules
import server/saved_state
import ./state { database, State }

const pause = 1s
const batch_size = 2_000  // Transactions wait while a batch is removed.

// Runs until it's canceled.
pub fn run() {
  while not recount() {
    if tasks.sleep(pause) is not :woke { return }
  }

  while tasks.sleep(pause) is :woke {
    sweep_all() catch e {
      if not tasks.is_canceled() { Log.line("can't remove trimmed history: {e}") }
    }
  }
}

fn sweep_all() {
  claim before State.sweep { saved_state.Tx.allow_when_full called }

  while database.state().needs_sweep(Clock.now()) and not tasks.is_canceled() {
    database.change(rules.no_caller(), (state, tx) => {
      tx.allow_when_full()
      state.sweep(batch_size, Clock.now())
    })
  }
}

// Returns whether that was saved.
fn recount() -> Bool {
  database.change(rules.no_caller(), (state, tx) => {
    tx.allow_when_full()
    state.recount()
  }) catch e {
    if not tasks.is_canceled() { Log.line("can't count the saved rows: {e}") }
    return false
  }

  true
}
