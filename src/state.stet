// All that the certifier saves, and the rules that every change to it has to follow.
import server/saved_state
import server/store
import ./history { History, Verdict }
import ./key { Key, KeySet }
import ./rejection { Rejection }
import ./reservations { Reservations, ReserveStep, Wanted }
import ./tally { Tally, Totals }
import ./transaction { Origin, Position, Transaction, TransactionId }
import ./verdicts { Verdicts }

pub type State {
  pub readonly history: History = History(),
  pub readonly verdicts: Verdicts = Verdicts(),
  pub readonly reservations: Reservations = Reservations(),

  // The replicas that history is kept for. Each needs only the commits after its position.
  pub readonly members: store.Table<Text, Position> = store.Table(),
}

pub State is store.Tables

pub fn State.new() -> State { State {} }

pub const database = saved_state.Database<State>.new()

pub State is saved_state.Stored {
  // This runs after every change, and nothing is saved if a rule is broken. The `proved require`
  // lines show that no request can break one.
  fn rules(before: State, after: State, edit tx: saved_state.Tx) {
    keeps_commits = after.history.keeps_commits_of(before.history)
    tx.guard_rule("a commit stays as it is until it's trimmed", keeps_commits)

    keeps_verdicts = after.verdicts.keeps_verdicts_of(before.verdicts)
    tx.guard_rule("a verdict stays as it is until it's forgotten", keeps_verdicts)

    members_can_catch_up =
      after.members.all().values().all(position => after.history.retains(position))
    tx.guard_rule("history that a member needs is never trimmed", members_can_catch_up)

    if not tx.skips_proof {
      proved require if before.is_valid() { keeps_commits }
      proved require if before.is_valid() { keeps_verdicts }
      proved require if before.is_valid() { members_can_catch_up }

      // This comes last because it implies the line above, which would otherwise ask for nothing.
      proved require if before.is_valid() { after.is_valid() }
    }
  }
}

spec fn State.is_valid(self) -> Bool {
  @history.is_valid()
    and @reservations.is_valid()
    and @honors_reservations()
    and every replica: Text {
      if @members.row(replica) is some(position) { @history.floor <= position <= @history.head }
    }
}

// A reservation that lasts is a member's, its id is unused, and none of its keys has been written
// since its position.
spec fn State.honors_reservations(self) -> Bool {
  every holder: Origin {
    if @reservations.may_last(holder, @verdicts) {
      @members.row(holder.replica) is not none
        and @verdicts.given.row(holder) is none
        and every number: Position, key: Key {
          if @reservations.has(holder, key) and @history.wrote(number, key) {
            number <= @reservations.position(holder)
          }
        }
    }
  }
}

pub proof fn new_state_is_valid() { claim State {}.is_valid() }

// Whatever the others have done, a member isn't too old, and every commit that it lacks is there.
pub proof fn a_member_is_never_stranded(state: State, replica: Str, position: Position) {
  require state.is_valid(), state.members.row(replica) == position

  claim state.history.floor <= position <= state.history.head
  claim every number: Position {
    if position < number <= state.history.head { state.history.commits.row(number) is not none }
  }
}

// ## Transactions

// A transaction that's blocked has no verdict yet, and can be sent again.
pub type CertifyAnswer = decided(Verdict) | blocked(holder: Origin)

// A repeat gets its verdict even if the server is full, or the replica has left.
pub fn State.certify(
  edit self,
  origin: Origin,
  transaction: Transaction,
  now: Moment,
  is_full: Bool = false,
) -> CertifyAnswer {
  spec was = old self

  claim if was.is_valid() { @is_valid() }

  // A verdict is remembered, and asking again gets it back and changes nothing.
  claim if succeeds and result is :decided(verdict) {
    @verdicts.given.row(origin) is some(given)
      and given.verdict == verdict
      and given.fingerprint == transaction.fingerprint()
  }

  claim if was.verdicts.given.row(origin) is some(given)
      and given.fingerprint == transaction.fingerprint()
      and not was.verdicts.is_forgotten(origin) {
    succeeds and result == :decided(given.verdict)
  }

  // A forgotten id is refused even before its verdict is swept, and so is a different transaction.
  claim if was.verdicts.is_forgotten(origin) {
    fails :forgotten
  } else if was.verdicts.given.row(origin) is some(given) {
    if given.fingerprint != transaction.fingerprint() { fails :id_reused }
  }

  // A member's new transaction gets the right verdict, if there's room for it.
  spec is_new = was.verdicts.given.row(origin) is none and not was.verdicts.is_forgotten(origin)
  claim if is_new {
    if was.members.row(origin.replica) is none {
      fails :not_joined
    } else if is_full {
      fails :full
    } else {
      succeeds
    }
  }

  claim if is_new and succeeds and was.is_valid() and result is :decided(verdict) {
    was.history.is_right(verdict, transaction)
  }

  claim if is_new and succeeds and result is :decided(:committed(number)) {
    number == @history.head and @history.has_appended(was.history, origin, transaction)
  } else {
    identical(@history, was.history)
  }

  // This follows, but `rules` isn't proved without it.
  claim @history.keeps_commits_of(was.history)

  // An id that has been used or forgotten changes nothing, so no transaction commits twice.
  claim if not is_new { identical(self, was) }

  // It commits no write to another's reserved key.
  claim if is_new and succeeds and was.is_valid() and result is :decided(:committed(_)) {
    every key in transaction.writes, holder: Origin {
      holder == origin or not was.is_reserved(key, holder, now)
    }
  }

  // It's blocked only if it would otherwise commit, and by a reservation that hasn't ended.
  claim if succeeds and was.is_valid() and result is :blocked(holder) {
    is_new
      and was.history.is_right(:committed(0), transaction)
      and holder != origin
      and any key in transaction.writes { was.is_reserved(key, holder, now) }
  }

  // If it keeps to its own reservation, it commits.
  claim if was.is_valid() and was.is_covered(origin, transaction, now) and not is_full {
    succeeds and result is :decided(:committed(_))
  }

  // A new verdict ends its own reservation, and no other.
  claim if is_new and succeeds and result is :decided(_) {
    @time_left(origin, now) == 0
      and @keeps_other_reservations(was, origin, now)
      and @reservations.is_settled(@verdicts, now)
  }

  // A request that's rejected or blocked leaves its id unused. No transaction uses or retires
  // another id, or moves a member.
  claim if fails or result is :blocked(_) { identical(self, was) }
  claim @verdicts.given.differs_only_at(was.verdicts.given, origin)
  claim identical(@verdicts.forgotten, was.verdicts.forgotten) and identical(@members, was.members)

  fingerprint = transaction.fingerprint()
  if @verdicts.recall(origin, fingerprint) is some(verdict) { return :decided(verdict) }
  if not @members.has(origin.replica) { fail Rejection.not_joined }
  if is_full { fail Rejection.full }

  if @reservations.find_blocker(origin, transaction.writes, @verdicts, now) is some(holder)
      and @history.verdict_against(transaction) is none {
    return :blocked(holder)
  }

  verdict = @history.certify(origin, transaction)
  @verdicts.remember(origin, fingerprint, verdict)
  @reservations.note_time(now)  // It may have written their keys, so they mustn't come back.
  @reservations.end(origin)
  :decided(verdict)
}

pub fn State.forget(edit self, replica: Str, through: TransactionId) {
  spec was = old self

  // It retires this replica's ids up to that one, and no others.
  claim every origin: Origin {
    @verdicts.is_forgotten(origin)
      == (was.verdicts.is_forgotten(origin) or (origin.replica == replica and origin.id <= through))
  }

  // It ends those ids' reservations, and no others.
  claim every origin: Origin, now: Moment {
    if @verdicts.is_forgotten(origin) {
      @time_left(origin, now) == 0
    } else {
      @keeps_reservation(was, origin, now)
    }
  }

  claim identical(@verdicts.given, was.verdicts.given)
  claim identical(@history, was.history) and identical(@members, was.members)
  claim if was.is_valid() { @is_valid() }

  @verdicts.forget(replica, through)
}

// ## Reservations

// In microseconds. It's 0 if the id's reservation has ended, or it never had one.
spec fn State.time_left(self, origin: Origin, now: Moment) -> Int {
  @reservations.time_left(origin, @verdicts, now)
}

spec fn State.is_reserved(self, key: Text, holder: Origin, now: Moment) -> Bool {
  @time_left(holder, now) > 0 and @reservations.has(holder, key)
}

spec fn State.keeps_reservation(self, was: State, origin: Origin, now: Moment) -> Bool {
  @time_left(origin, now) == was.time_left(origin, now)
    and (@time_left(origin, now) == 0 or @reservations.has_same_terms(was.reservations, origin))
}

spec fn State.keeps_other_reservations(self, was: State, origin: Origin, now: Moment) -> Bool {
  every other: Origin { other == origin or @keeps_reservation(was, other, now) }
}

// Whether the id's reservation lasts, the transaction's snapshot is retained and is at or after its
// position, and the transaction reads and writes only its keys.
spec fn State.is_covered(self, origin: Origin, transaction: Transaction, now: Moment) -> Bool {
  @time_left(origin, now) > 0
    and @history.floor <= transaction.snapshot <= @history.head
    and transaction.snapshot >= @reservations.position(origin)
    and every key: Key {
      if transaction.has_read(key) or transaction.writes.has(key) { @reservations.has(origin, key) }
    }
}

pub proof fn no_key_is_reserved_twice(
  state: State,
  key: Text,
  first: Origin,
  second: Origin,
  now: Moment,
) {
  require state.is_valid(), state.is_reserved(key, first, now), state.is_reserved(key, second, now)
  claim first == second
}

pub fn State.reserve(
  edit self,
  origin: Origin,
  wanted: Wanted,
  now: Moment,
  is_full: Bool = false,
) -> ReserveStep {
  spec was = old self
  claim if was.is_valid() { @is_valid() }

  // It gets the first answer that fits. A repeat is for the same keys, and changes nothing.
  spec is_new = was.time_left(origin, now) == 0
  claim if was.verdicts.is_forgotten(origin) {
    fails :forgotten
  } else if was.verdicts.given.row(origin) is not none {
    fails :id_reused
  } else if not is_new {
    fails :id_reused or (succeeds and result is :answered(:reserved(_)) and identical(self, was))
  } else if was.members.row(origin.replica) is none {
    fails :not_joined
  } else if is_full {
    fails :full
  } else {
    succeeds
  }

  claim if succeeds and was.is_valid() and result is :answered(:reserved(position)) {
    @reservations.position(origin) == position
      and every key: Text { @reservations.has(origin, key) == wanted.keys.has(key) }
  }

  // A new one starts at the head, with all of its time. Any other answer reserves nothing.
  claim if is_new and succeeds and was.is_valid() {
    if result is :answered(:reserved(position)) {
      position == @history.head and @time_left(origin, now) == max(wanted.duration.micros(), 0)
    } else {
      @time_left(origin, now) == 0
    }
  }

  // It's blocked only by a reservation that hasn't ended, and that it overlaps.
  claim if succeeds and was.is_valid() and result is :answered(:blocked(holder)) {
    any key: Text { wanted.keys.has(key) and was.is_reserved(key, holder, now) }
  }

  claim if fails or result is :answered(:blocked(_)) {
    identical(self, was)
  } else if is_new {
    @reservations.is_settled(@verdicts, now)
  }

  claim if was.is_valid() { @keeps_other_reservations(was, origin, now) }
  claim identical(self, State { ..was, reservations: @reservations })

  if @verdicts.is_forgotten(origin) { fail Rejection.forgotten }
  if @verdicts.given.has(origin) { fail Rejection.id_reused }
  if @reservations.recall(origin, wanted, @verdicts, now) is some(position) {
    return :answered(:reserved(position))
  }

  if not @members.has(origin.replica) { fail Rejection.not_joined }
  if is_full { fail Rejection.full }
  @reservations.reserve(origin, wanted, @history.head, @verdicts, now)
}

// Adds keys to a reservation.
pub fn State.extend(
  edit self,
  origin: Origin,
  keys: KeySet,
  now: Moment,
  is_full: Bool = false,
) -> ReserveStep {
  spec was = old self
  claim if was.is_valid() { @is_valid() }

  // It needs a reservation that lasts, and room unless it changes nothing.
  claim if was.time_left(origin, now) == 0 {
    fails :not_reserved
  } else if is_full {
    fails :full or (succeeds and result is :answered(:reserved(_)) and identical(self, was))
  } else {
    succeeds
  }

  // The reservation gets just these keys beside its own, and no more time. After any other answer,
  // it has what it had.
  claim if succeeds and was.is_valid() and result is :answered(:reserved(position)) {
    @reservations.position(origin) == position
      and @time_left(origin, now) == was.time_left(origin, now)
      and every key: Text {
        @is_reserved(key, origin, now) == (was.is_reserved(key, origin, now) or keys.has(key))
      }
  } else if was.is_valid() {
    @keeps_reservation(was, origin, now)
  }

  // The position only moves forward, to a commit that wrote an added key.
  claim if succeeds and was.is_valid() and result is :answered(:reserved(position)) {
    position == was.reservations.position(origin)
      or (position > was.reservations.position(origin)
        and any key: Key { keys.has(key) and was.history.wrote(position, key) })
  }

  // It's blocked only by another reservation that hasn't ended, and that it overlaps.
  claim if succeeds and was.is_valid() and result is :answered(:blocked(holder)) {
    holder != origin and any key: Text { keys.has(key) and was.is_reserved(key, holder, now) }
  }

  claim if fails or result is :answered(:blocked(_)) { identical(self, was) }
  claim identical(self, was) or @reservations.is_settled(@verdicts, now)
  claim if was.is_valid() { @keeps_other_reservations(was, origin, now) }
  claim identical(self, State { ..was, reservations: @reservations })

  position = @reservations.position_of(origin, @verdicts, now) else fail Rejection.not_reserved
  if @reservations.has_all(origin, keys) { return :answered(:reserved(position)) }
  if is_full { fail Rejection.full }

  // A job that read an added key from before its last write couldn't commit.
  new_position = @history.quiet_from(position, keys.ranges)
  @reservations.extend(origin, keys, new_position, @verdicts, now)
}

pub fn State.release(edit self, origin: Origin) {
  spec was = old self
  claim every now: Moment {
    @time_left(origin, now) == 0 and @keeps_other_reservations(was, origin, now)
  }

  claim identical(self, State { ..was, reservations: @reservations })
  claim if was.is_valid() { @is_valid() }

  @reservations.end(origin)
}

// ## Members

// Whether this is `was` with the replica at this position, or gone if that's none, and the history
// trimmed to match. Every other member stays where it was, and so does every commit and verdict.
spec fn State.has_moved(self, was: State, replica: Str, position: Position?) -> Bool {
  @members.row(replica) == position
    and @members.differs_only_at(was.members, replica)
    and @is_trimmed_to_slowest(was.history.floor)
    and @history.head == was.history.head
    and identical(@history.commits, was.history.commits)
    and identical(@verdicts, was.verdicts)
}

// Whether the floor is the lowest position of any member, or is still `old_floor` if there's none.
spec fn State.is_trimmed_to_slowest(self, old_floor: Position) -> Bool {
  positions = @members.entries().map(entry => entry.1)
  if positions.is_empty() { @history.floor == old_floor } else { positions.min() == @history.floor }
}

// A member may join again, as after a restart or a restore, and that can move its position back.
pub fn State.join(edit self, replica: Str, position: Position) {
  spec was = old self
  claim if position < was.history.floor {
    fails :too_old and identical(self, was)
  } else if position > was.history.head {
    fails :too_new and identical(self, was)
  } else {
    succeeds and @has_moved(was, replica, position)
  }

  claim identical(@reservations, was.reservations)

  @history.check_retained(position)
  @members.put(replica, position)
  @trim()
}

// An acknowledgment that arrives after a later one changes nothing.
pub fn State.acknowledge(edit self, replica: Str, position: Position) {
  spec was = old self
  claim if was.members.row(replica) is some(current) {
    if position <= current {
      succeeds and identical(self, was)
    } else if was.history.floor <= position <= was.history.head {
      succeeds and @has_moved(was, replica, position)
    } else {
      fails and identical(self, was)
    }
  } else {
    fails :not_joined and identical(self, was)
  }

  claim identical(@reservations, was.reservations)

  current = @members.get(replica) else fail Rejection.not_joined
  if position > current { @join(replica, position) }
}

// Its verdicts stay, or it could join again and commit a transaction for a second time.
pub fn State.leave(edit self, replica: Str) {
  spec was = old self
  claim @has_moved(was, replica, none)
  claim if was.is_valid() { @is_valid() }

  // It ends this replica's reservations, and no others.
  claim if was.is_valid() {
    every origin: Origin, now: Moment {
      if origin.replica == replica {
        @time_left(origin, now) == 0
      } else {
        @keeps_reservation(was, origin, now)
      }
    }
  }

  if @members.has(replica) { @reservations.end_all_of(replica) }
  @members.remove(replica)
  @trim()
}

// With no members nothing is trimmed, so the last to leave can come back.
fn State.trim(edit self) {
  claim @history.floor >= old @history.floor and @history.head == old @history.head
  claim identical(@history.commits, old @history.commits)

  if @members.all().values().min() is some(slowest) { @history.trim(slowest) }
}

// ## Sweeping

pub fn State.needs_sweep(self, now: Moment) -> Bool {
  @history.has_rows_to_sweep()
    or @verdicts.has_rows_to_sweep()
    or @reservations.needs_sweep(@verdicts, now)
}

pub fn State.sweep(edit self, limit: Size, now: Moment) {
  spec was = old self

  claim if was.is_valid() { @is_valid() }

  // It moves no member, and trims, forgets and ends nothing more.
  claim if was.is_valid() {
    every origin: Origin { @keeps_reservation(was, origin, now) }
  }

  claim @reservations.is_settled(@verdicts, now)
  claim identical(@members, was.members) and identical(@verdicts.forgotten, was.verdicts.forgotten)
  claim @history.floor == was.history.floor and @history.head == was.history.head

  @history.sweep(limit)
  @verdicts.sweep(limit)
  @reservations.sweep(limit, @verdicts, now)
}

// ## Size on disk

// Their size is at least what a rewrite of the log takes, apart from a few rows for each replica.
pub fn State.totals(self) -> Totals {
  var totals = Totals {}
  for tally in @tallies() { totals = totals.plus(tally.totals()) }

  totals
}

pub fn State.is_counted(self) -> Bool { @tallies().all(tally => tally.is_set()) }

fn State.tallies(self) -> [read Tally; 4] {
  [@history.tally, @verdicts.tally, @reservations.tally, @reservations.spans.tally]
}

// Sets the tallies, unless that has been done since the start. It takes a pass over every row.
pub fn State.count_rows_once(edit self) {
  if not @is_counted() { @recount() }
}

pub fn State.recount(edit self) {
  @history.recount()
  @verdicts.recount()
  @reservations.recount()
}
