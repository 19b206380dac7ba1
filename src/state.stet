// All that the certifier saves, and the rules that every change to it has to follow.
import server/saved_state
import server/store
import ./history { History, Verdict }
import ./transaction { Origin, Transaction, TransactionId }
import ./verdicts { Verdicts }

pub type State {
  pub readonly history: History = History(),
  pub readonly verdicts: Verdicts = Verdicts(),
}

pub State is store.Tables

pub const database = saved_state.Database<State>.new()

pub State is saved_state.Stored {
  // This runs after every change, and nothing is saved if a rule is broken.
  fn rules(before: State, after: State, edit tx: saved_state.Tx) {
    commits_are_fixed = after.history.commits.all_old_rows(before.history.commits, _ => false)
    tx.guard_rule("a commit is never changed", commits_are_fixed)

    verdicts_are_fixed = after.verdicts.given.all_old_rows(before.verdicts.given, _ => false)
    tx.guard_rule("a verdict is never changed", verdicts_are_fixed)
  }
}

pub fn State.certify(edit self, origin: Origin, transaction: Transaction) -> Verdict {
  fingerprint = transaction.fingerprint()
  if @verdicts.recall(origin, fingerprint) is some(verdict) { return verdict }

  verdict = @history.certify(origin, transaction)
  @verdicts.remember(origin, fingerprint, verdict)
  verdict
}

pub fn State.forget(edit self, replica: Str, through: TransactionId) {
  @verdicts.forget(replica, through)
}
