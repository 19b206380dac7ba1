// All that the certifier saves, and the rules that every change to it has to follow.
import server/saved_state
import server/store
import ./history { History, Verdict }
import ./rejection { Rejection }
import ./transaction { Origin, Position, Transaction, TransactionId }
import ./verdicts { Verdicts }

pub type State {
  pub readonly history: History = History(),
  pub readonly verdicts: Verdicts = Verdicts(),

  // The replicas that history is kept for. Each needs only the commits after its position.
  pub readonly members: store.Table<Text, Position> = store.Table(),
}

pub State is store.Tables

pub fn State.new() -> State { State {} }

pub const database = saved_state.Database<State>.new()

pub State is saved_state.Stored {
  // This runs after every change, and nothing is saved if a rule is broken. The `proved require`
  // lines show that no request can break one.
  fn rules(before: State, after: State, edit tx: saved_state.Tx) {
    keeps_commits = after.history.keeps_commits_of(before.history)
    tx.guard_rule("a commit stays as it is until it's trimmed", keeps_commits)

    keeps_verdicts = after.verdicts.keeps_verdicts_of(before.verdicts)
    tx.guard_rule("a verdict stays as it is until it's forgotten", keeps_verdicts)

    members_can_catch_up =
      after.members.all().values().all(position => after.history.retains(position))
    tx.guard_rule("history that a member needs is never trimmed", members_can_catch_up)

    if not tx.skips_proof {
      proved require if before.is_valid() { after.is_valid() }
      proved require if before.is_valid() { keeps_commits }
      proved require if before.is_valid() { keeps_verdicts }
      proved require if before.is_valid() { members_can_catch_up }
    }
  }
}

spec fn State.is_valid(self) -> Bool {
  @history.is_valid() and every replica: Text {
    if @members.row(replica) is some(position) { @history.floor <= position <= @history.head }
  }
}

pub proof fn new_state_is_valid() { claim State {}.is_valid() }

// ## Transactions

// A repeat gets its verdict even if the server is full, or the replica has left.
pub fn State.certify(
  edit self,
  origin: Origin,
  transaction: Transaction,
  is_full: Bool = false,
) -> Verdict {
  spec was = old self

  // A verdict is remembered, and asking again gets it back and changes nothing.
  claim if succeeds {
    @verdicts.given.row(origin) is some(given)
      and given.verdict == result
      and given.fingerprint == transaction.fingerprint()
  }

  claim if was.verdicts.given.row(origin) is some(given)
      and given.fingerprint == transaction.fingerprint()
      and not was.verdicts.is_forgotten(origin) {
    succeeds and result == given.verdict
  }

  // A member's new transaction gets the right verdict, if there's room for it.
  spec is_new = was.verdicts.given.row(origin) is none and not was.verdicts.is_forgotten(origin)
  claim if is_new {
    succeeds == (was.members.row(origin.replica) is not none and not is_full)
  }

  claim if is_new and succeeds and was.is_valid() { was.history.is_right(result, transaction) }

  claim if is_new and succeeds and result is :committed(number) {
    number == @history.head and @history.has_appended(was.history, origin, transaction)
  } else {
    identical(@history, was.history)
  }

  // An id that has been used or forgotten changes nothing, so no transaction commits twice.
  claim if not is_new { identical(self, was) }

  fingerprint = transaction.fingerprint()
  if @verdicts.recall(origin, fingerprint) is some(verdict) { return verdict }
  if not @members.has(origin.replica) { fail Rejection.not_joined }
  if is_full { fail Rejection.full }

  verdict = @history.certify(origin, transaction)
  @verdicts.remember(origin, fingerprint, verdict)
  verdict
}

pub fn State.forget(edit self, replica: Str, through: TransactionId) {
  @verdicts.forget(replica, through)
}

// ## Members

// A member may join again, as after a restart or a restore, and that can move its position back.
pub fn State.join(edit self, replica: Str, position: Position) {
  @history.check_retained(position)
  @members.put(replica, position)
  @trim()
}

// An acknowledgment that arrives after a later one changes nothing.
pub fn State.acknowledge(edit self, replica: Str, position: Position) {
  current = @members.get(replica) else fail Rejection.not_joined
  if position > current { @join(replica, position) }
}

// Its verdicts stay, or it could join again and commit a transaction for a second time.
pub fn State.leave(edit self, replica: Str) {
  @members.remove(replica)
  @trim()
}

// With no members nothing is trimmed, so the last to leave can come back.
fn State.trim(edit self) {
  claim @history.floor >= old @history.floor and @history.head == old @history.head
  claim identical(@history.commits, old @history.commits)

  if @members.all().values().min() is some(slowest) { @history.trim(slowest) }
}

// ## Sweeping

pub fn State.has_rows_to_sweep(self) -> Bool {
  @history.has_rows_to_sweep() or @verdicts.has_rows_to_sweep()
}

pub fn State.sweep(edit self, limit: Size) {
  @history.sweep(limit)
  @verdicts.sweep(limit)
}
