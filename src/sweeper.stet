// Removes the rows of trimmed history, forgotten verdicts and ended reservations, in the
// background. Trimming, forgetting and ending only move a mark, so they're quick however much they
// cover, and whether a transaction commits never depends on how many rows this has removed.
import tasks
import ./room
import ./state { database }

const pause = 1s

// Runs until it's canceled.
pub fn run() {
  try_to_count_rows()
  while tasks.sleep(pause) is :woke {
    try_to_count_rows()
    sweep_all() catch e {
      if not tasks.is_canceled() { Log.line("can't remove trimmed history: {e}") }
    }
  }
}

fn try_to_count_rows() {
  room.count_rows() catch e {
    if not tasks.is_canceled() { Log.line("can't count the saved rows: {e}") }
  }
}

fn sweep_all() {
  while database.state().needs_sweep(Clock.now()) and not tasks.is_canceled() { room.sweep_batch() }
}
