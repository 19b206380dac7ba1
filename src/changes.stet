// Carries out the three requests that may add rows. Each works out the memory that it needs, and is
// then decided and saved if there's room.
import ./key { KeySet }
import ./memory
import ./rejection { Rejection }
import ./reservations { ReserveAnswer, ReserveStep, Wanted }
import ./room
import ./state { CertifyAnswer, database, State }
import ./transaction { Origin, Transaction }
import ./turns

pub fn certify(origin: Origin, transaction: Transaction) -> CertifyAnswer {
  room.save_if_room(
    memory.to_certify(transaction),
    (state, now, is_full) => state.certify(origin, transaction, now, is_full),
  )
}

pub fn reserve(origin: Origin, wanted: Wanted) -> ReserveAnswer {
  save_until_answered(
    memory.to_reserve(origin.replica, wanted.keys),
    (state, now, is_full) => state.reserve(origin, wanted, now, is_full),
  )
}

pub fn extend(origin: Origin, keys: KeySet) -> ReserveAnswer {
  replaced = database.state().reservations.measure_replaced(origin, keys)
  memory_to_replace = memory.to_replace(origin.replica, replaced)
  turns.take_for_replacing(memory_to_replace, () => {
    save_until_answered(
      memory.to_reserve(origin.replica, keys) + memory_to_replace,
      (state, now, is_full) => state.extend(origin, keys, now, is_full),
    )
  })
}

fn save_until_answered(
  memory_for_saving: Int,
  decide: pure fn(edit State, Moment, Bool) -> ReserveStep fails Rejection uses nothing,
) -> ReserveAnswer {
  loop {
    match room.save_if_room(memory_for_saving, decide) {
      :answered(answer) => return answer
      :still_clearing => {}
    }
  }
}
