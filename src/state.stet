// All that the certifier saves, and the rules that every change to it has to follow.
import server/saved_state
import server/store
import ./history { History, Verdict }
import ./rejection { Rejection }
import ./transaction { Origin, Position, Transaction, TransactionId }
import ./verdicts { Verdicts }

pub type State {
  pub readonly history: History = History(),
  pub readonly verdicts: Verdicts = Verdicts(),

  // The replicas that history is kept for. Each needs only the commits after its position.
  pub readonly members: store.Table<Text, Position> = store.Table(),
}

pub State is store.Tables

pub fn State.new() -> State { State {} }

pub const database = saved_state.Database<State>.new()

pub State is saved_state.Stored {
  // This runs after every change, and nothing is saved if a rule is broken.
  fn rules(before: State, after: State, edit tx: saved_state.Tx) {
    commits_are_fixed = after.history.commits.all_changes(
      before.history.commits,
      (number, _, commit) => {
        if commit is none { number <= after.history.floor } else { number > before.history.head }
      },
    )
    tx.guard_rule("a commit stays as it is until it's trimmed", commits_are_fixed)

    verdicts_are_fixed = after.verdicts.given.all_changes(
      before.verdicts.given,
      (origin, old_row, new_row) => {
        old_row is none or (new_row is none and after.verdicts.is_forgotten(origin))
      },
    )
    tx.guard_rule("a verdict stays as it is until it's forgotten", verdicts_are_fixed)

    members_can_catch_up = after.members.all()
      .values()
      .all(position => { after.history.floor <= position <= after.history.head })
    tx.guard_rule("history that a member needs is never trimmed", members_can_catch_up)
  }
}

// ## Transactions

// A repeat gets its verdict even if the server is full, or the replica has left.
pub fn State.certify(
  edit self,
  origin: Origin,
  transaction: Transaction,
  is_full: Bool = false,
) -> Verdict {
  fingerprint = transaction.fingerprint()
  if @verdicts.recall(origin, fingerprint) is some(verdict) { return verdict }
  if not @members.has(origin.replica) { fail Rejection.not_joined }
  if is_full { fail Rejection.full }

  verdict = @history.certify(origin, transaction)
  @verdicts.remember(origin, fingerprint, verdict)
  verdict
}

pub fn State.forget(edit self, replica: Str, through: TransactionId) {
  @verdicts.forget(replica, through)
}

// ## Members

// A member may join again, as after a restart or a restore, and that can move its position back.
pub fn State.join(edit self, replica: Str, position: Position) {
  @history.check_retained(position)
  @members.put(replica, position)
  @trim()
}

// An acknowledgment that arrives after a later one changes nothing.
pub fn State.acknowledge(edit self, replica: Str, position: Position) {
  current = @members.get(replica) else fail Rejection.not_joined
  if position > current { @join(replica, position) }
}

// Its verdicts stay, or it could join again and commit a transaction for a second time.
pub fn State.leave(edit self, replica: Str) {
  @members.remove(replica)
  @trim()
}

// With no members nothing is trimmed, so the last to leave can come back.
fn State.trim(edit self) {
  if @members.all().values().min() is some(slowest) { @history.trim(slowest) }
}

// ## Sweeping

pub fn State.has_rows_to_sweep(self) -> Bool {
  @history.has_rows_to_sweep() or @verdicts.has_rows_to_sweep()
}

pub fn State.sweep(edit self, limit: Size) {
  @history.sweep(limit)
  @verdicts.sweep(limit)
}
