// The verdicts that have been given, so that asking again gets the same one. They outlast the
// history, since a replica that lost a reply mustn't be told that a commit of its own is too old.
import server/store
import ./disk_size
import ./history { Verdict }
import ./rejection { Rejection }
import ./tally { Tally }
import ./transaction { Fingerprint, Origin, TransactionId }

pub data Given { fingerprint: Fingerprint, verdict: Verdict }

pub type Verdicts {
  pub readonly given: store.Table<Origin, Given> = store.Table(),

  // Each replica has finished with its transactions up to this id.
  pub readonly forgotten: store.Table<Text, TransactionId> = store.Table(),

  pub readonly tally: Tally = Tally(),
}

pub Verdicts is store.Tables

pub fn Verdicts.new() -> Verdicts { Verdicts {} }

pub fn Verdicts.is_forgotten(self, origin: Origin) -> Bool {
  claim result == (origin.id <= (@forgotten.row(origin.replica) else 0))

  @forgotten.get(origin.replica) is some(through) and origin.id <= through
}

// Whether a change has kept every verdict that isn't forgotten, and brought back no forgotten id.
pub fn Verdicts.keeps_verdicts_of(self, before: Verdicts) -> Bool {
  @given.all_changes(before.given, (origin, old_row, new_row) => {
    old_row is none or (new_row is none and @is_forgotten(origin))
  })
    and @forgotten.all_changes(
      before.forgotten,
      (_, old_id, new_id) => (old_id else 0) <= (new_id else 0),
    )
}

// Returns the verdict that this transaction was given, or none if its id is unused.
pub fn Verdicts.recall(self, origin: Origin, fingerprint: Fingerprint) -> Verdict? {
  if @is_forgotten(origin) { fail Rejection.forgotten }
  given = try @given.get(origin)
  if given.fingerprint != fingerprint { fail Rejection.id_reused }
  given.verdict
}

pub fn Verdicts.remember(edit self, origin: Origin, fingerprint: Fingerprint, verdict: Verdict) {
  @tally.count(added: disk_size.of_verdict(origin, verdict))
  @given.insert(origin, Given { fingerprint, verdict })
}

// Retires the replica's ids up to `through`, whether or not they were used.
pub fn Verdicts.forget(edit self, replica: Str, through: TransactionId) {
  if not @is_forgotten(Origin { replica, id: through }) { @forgotten.put(replica, through) }
}

pub fn Verdicts.has_rows_to_sweep(self) -> Bool { not @forgotten_origins(1).is_empty() }

// Removes up to `limit` forgotten verdicts.
pub fn Verdicts.sweep(edit self, limit: Size) {
  claim every origin: Origin {
    @given.row(origin) == (old @given).row(origin)
      or (@is_forgotten(origin) and @given.row(origin) is none)
  }

  origins = @forgotten_origins(limit)
  removed = origins.sum(origin => {
    disk_size.of_verdict(origin, @given.get(origin)?.verdict else panic("the verdict has a row"))
  })

  @tally.count(removed: removed)
  for origin in origins { @given.remove(origin) }
}

fn Verdicts.forgotten_origins(self, limit: Size) -> List<Origin> {
  claim every origin in result { @is_forgotten(origin) }

  var origins = List<Origin>()
  for (replica, through) in @forgotten.all().to_list() {
    invariant every origin in origins { @is_forgotten(origin) }

    rows = @given.all().from(Origin { replica, id: 1 }).through(Origin { replica, id: through })
    origins.append(rows.limit(limit - origins.size).keys())
  }

  origins
}

pub fn Verdicts.recount(edit self) {
  var size = 0
  for row in @given.all() { size += disk_size.of_verdict(row.key(), row.value().verdict) }
  @tally.reset(size)
}
