// The keys that slow transactions have reserved. Ending a reservation only moves a mark, so it's
// quick however many keys it has. Its rows stay, and block nobody, until they are swept.
import server/store
import ./disk_size
import ./key { are_filled, is_covered, Key, KeyRange, KeySet }
import ./rejection { Rejection }
import ./spans { Spans, SpansSize }
import ./steady_clock { Micros, SteadyClock }
import ./tally { Tally }
import ./transaction { Origin, Position }
import ./verdicts { Verdicts }

// How many ended spans one change clears out of a request's way. A long request takes a while to
// go through again, so it gets more, but few enough that a change can hold them if they're long.
fn clearing_limit(range_count: Size) -> Size { 2_000 + range_count / 16 }

// The keys that a replica asks to reserve, and for how long.
pub data Wanted { keys: KeySet, duration: Duration }

pub type ReserveAnswer = reserved(Position) | blocked(holder: Origin)

// One change may only clear some of the ended reservations that are in a request's way. The request
// then has no answer yet, and has to be tried again in another change.
pub type ReserveStep = answered(ReserveAnswer) | still_clearing

pub data Reservation {
  position: Position,  // None of its keys has been written since, by a commit that's retained.
  deadline: Micros,
  departures: Int,  // how many times its replica had left by then
}

data ReservationIndexes { deadline: store.Index<Micros>, departures: store.Index<(Text, Int)> }

ReservationIndexes is store.Indexes<Origin, Reservation> {
  fn add_keys(edit self, origin: Origin, reservation: Reservation) {
    @deadline.add(reservation.deadline)
    @departures.add((origin.replica, reservation.departures))
  }
}

pub type Reservations {
  granted: store.Table<Origin, Reservation, store.InMemory, ReservationIndexes> = store.Table(),
  pub readonly spans: Spans = Spans(),
  departures: store.Table<Text, Int> = store.Table(),  // how many times each replica has left
  clock: SteadyClock = SteadyClock(),
  pub readonly tally: Tally = Tally(),  // for `granted`, since the spans have their own
}

pub Reservations is store.Tables

pub fn Reservations.new() -> Reservations { Reservations {} }

// The microseconds that this id's reservation has left. That's 0 if it has ended, or there's none.
pub spec fn Reservations.time_left(self, origin: Origin, verdicts: Verdicts, now: Moment) -> Int {
  reservation = @granted.row(origin) else return 0
  if @may_last(origin, verdicts) { max(reservation.deadline - @clock.reading(now), 0) } else { 0 }
}

// Whether the id's reservation hasn't ended for good, so it's the machine's clock that decides.
pub spec fn Reservations.may_last(self, origin: Origin, verdicts: Verdicts) -> Bool {
  @granted.row(origin) is some(reservation)
    and @clock.time < reservation.deadline
    and reservation.departures == (@departures.row(origin.replica) else 0)
    and not verdicts.is_forgotten(origin)
}

// These two only mean something while the reservation lasts.
pub spec fn Reservations.has(self, origin: Origin, key: Text) -> Bool { @spans.holds(origin, key) }

pub spec fn Reservations.position(self, origin: Origin) -> Int {
  @granted.row(origin)?.position else 0
}

// Whether the id has the keys and the position that it had.
pub spec fn Reservations.has_same_terms(self, was: Reservations, origin: Origin) -> Bool {
  @position(origin) == was.position(origin)
    and every key: Text { @has(origin, key) == was.has(origin, key) }
}

// Whether the id's reservation is just as it was, or else it had none and still has none.
spec fn Reservations.keeps(
  self,
  was: Reservations,
  origin: Origin,
  verdicts: Verdicts,
  now: Moment,
) -> Bool {
  @time_left(origin, verdicts, now) == was.time_left(origin, verdicts, now)
    and (@time_left(origin, verdicts, now) == 0 or @has_same_terms(was, origin))
}

// Whether all that have ended by now have ended for good.
pub spec fn Reservations.is_settled(self, verdicts: Verdicts, now: Moment) -> Bool {
  every origin: Origin {
    @may_last(origin, verdicts) == (@time_left(origin, verdicts, now) > 0)
  }
}

pub spec fn Reservations.is_valid(self) -> Bool {
  @spans.is_valid() and every origin: Origin {
    if @granted.row(origin) is some(reservation) {
      reservation.departures <= (@departures.row(origin.replica) else 0)
    }
  }
}

// However the machine's clock is set, an ending that was settled stands.
pub proof fn none_comes_back(
  it: Reservations,
  origin: Origin,
  verdicts: Verdicts,
  now: Moment,
  then: Moment,
) {
  require it.is_settled(verdicts, now) or then >= now
  claim if it.time_left(origin, verdicts, now) == 0 { it.time_left(origin, verdicts, then) == 0 }
}

// Whether this id has a reservation that hasn't ended.
fn Reservations.lasts(self, origin: Origin, verdicts: Verdicts, now: Moment) -> Bool {
  claim result == (@time_left(origin, verdicts, now) > 0)

  @granted.get(origin) is some(reservation)
    and @clock.time_at(now) < reservation.deadline
    and reservation.departures == @departures_of(origin.replica)
    and not verdicts.is_forgotten(origin)
}

fn Reservations.departures_of(self, replica: Str) -> Int { @departures.get(replica) else 0 }

fn Reservations.holder_of(self, key: Str, verdicts: Verdicts, now: Moment) -> Origin? {
  holder = try @spans.holder_of(key)
  if @lasts(holder, verdicts, now) { holder } else { none }
}

// Returns a reservation, other than the writer's own, that has one of the keys.
pub fn Reservations.find_blocker(
  self,
  writer: Origin,
  keys: [Key],
  verdicts: Verdicts,
  now: Moment,
) -> Origin? {
  claim if @is_valid() {
    if result is some(holder) {
      holder != writer
        and @time_left(holder, verdicts, now) > 0
        and any key in keys { @has(holder, key) }
    } else {
      every key in keys, holder: Origin {
        if holder != writer and @has(holder, key) { @time_left(holder, verdicts, now) == 0 }
      }
    }
  }

  for key in keys {
    if @holder_of(key, verdicts, now) is some(holder) and holder != writer { return holder }
  }

  none
}

// ## Reserving

// Returns the position that this request was given, or none if its id has no reservation.
pub fn Reservations.recall(
  self,
  origin: Origin,
  wanted: Wanted,
  verdicts: Verdicts,
  now: Moment,
) -> Position? {
  claim if @time_left(origin, verdicts, now) == 0 {
    succeeds and result is none
  } else if succeeds {
    result == @position(origin) and every key: Text { @has(origin, key) == wanted.keys.has(key) }
  } else {
    fails :id_reused
  }

  if not @lasts(origin, verdicts, now) { return none }
  if not @spans.has_exactly(origin, wanted.keys.ranges) { fail Rejection.id_reused }
  @granted.get(origin)?.position
}

// This is for an id that has no reservation.
pub fn Reservations.reserve(
  edit self,
  origin: Origin,
  wanted: Wanted,
  head: Position,
  verdicts: Verdicts,
  now: Moment,
) -> ReserveStep {
  spec was = old self
  spec is_new = was.is_valid()
    and was.time_left(origin, verdicts, now) == 0
    and not verdicts.is_forgotten(origin)
  claim if is_new { @is_valid() }
  claim if result is :answered(:blocked(_)) {
    identical(self, was)
  } else {
    @is_settled(verdicts, now)
  }

  claim if is_new and result is :answered(:blocked(holder)) {
    was.time_left(holder, verdicts, now) > 0
      and any key: Text { wanted.keys.has(key) and was.has(holder, key) }
  }

  claim if is_new and result is :answered(:reserved(position)) {
    position == head
      and @position(origin) == head
      and @time_left(origin, verdicts, now) == max(wanted.duration.micros(), 0)
      and every key: Text { @has(origin, key) == wanted.keys.has(key) }
  } else if is_new {
    @time_left(origin, verdicts, now) == 0
  }

  claim if is_new {
    every other: Origin { other == origin or @keeps(was, other, verdicts, now) }
  }

  match @clear_way(origin, wanted.keys.ranges, verdicts, now) {
    :blocked(holder) => return :answered(:blocked(holder))
    :partly_cleared => return :still_clearing
    :clear => {}
  }

  @spans.add(origin, wanted.keys.ranges)
  if not @granted.has(origin) { @tally.count(added: disk_size.per_reservation) }
  @granted.put(origin, Reservation {
    position: head,
    deadline: @clock.time + wanted.duration.micros(),
    departures: @departures_of(origin.replica),
  })

  :answered(:reserved(head))
}

type Way = clear | partly_cleared | blocked(holder: Origin)

// Removes a batch of the ended spans that would keep this id from having the ranges.
fn Reservations.clear_way(
  edit self,
  origin: Origin,
  ranges: [KeyRange],
  verdicts: Verdicts,
  now: Moment,
) -> Way {
  spec was = old self
  claim if result is :blocked(_) { identical(self, was) } else { @is_settled(verdicts, now) }
  claim if was.is_valid() {
    @is_valid() and every it: Origin { @keeps(was, it, verdicts, now) }
  }

  claim if was.is_valid() and result is :blocked(holder) {
    holder != origin
      and was.time_left(holder, verdicts, now) > 0
      and (not are_filled(ranges)
        or any key: Text { is_covered(ranges, key) and was.has(holder, key) })
  }

  claim if was.is_valid() and result is :clear {
    (every range in ranges { @spans.is_free_for(origin, range) })
      and (was.time_left(origin, verdicts, now) > 0
        or every start: Text { @spans.owner(start) != origin })
  }

  // The id's own spans stay if its reservation lasts. If that has ended they all go, wherever they
  // are, since they mustn't become part of a new one.
  keeps_own = @lasts(origin, verdicts, now)
  limit = clearing_limit(ranges.size)
  var in_the_way = @spans.overlapping(ranges, limit, ignored: if keeps_own { origin } else { none })
  if @lasting_holder(in_the_way, verdicts, now) is some(holder) { return :blocked(holder) }
  if not keeps_own {
    in_the_way.append(@spans.held_by(origin, limit - in_the_way.size))
  }

  @clock.note(now)
  @spans.remove(in_the_way)
  if in_the_way.size == limit { :partly_cleared } else { :clear }
}

// Returns a reservation that hasn't ended, and has one of the spans that start at these keys.
fn Reservations.lasting_holder(self, starts: [Text], verdicts: Verdicts, now: Moment) -> Origin? {
  claim if result is some(holder) {
    @time_left(holder, verdicts, now) > 0 and any start in starts { @spans.owner(start) == holder }
  } else {
    every start in starts {
      @spans.owner(start) is some(holder) and @time_left(holder, verdicts, now) == 0
    }
  }

  for start in starts {
    holder = @spans.holder_at(start) else panic("a span starts there")
    if @lasts(holder, verdicts, now) { return holder }
  }

  none
}

// ## Adding keys

// Returns none if the id has no reservation that lasts.
pub fn Reservations.position_of(
  self,
  origin: Origin,
  verdicts: Verdicts,
  now: Moment,
) -> Position? {
  claim if @time_left(origin, verdicts, now) > 0 {
    result == @position(origin)
  } else {
    result is none
  }

  if @lasts(origin, verdicts, now) { @granted.get(origin)?.position } else { none }
}

pub fn Reservations.has_all(self, origin: Origin, keys: KeySet) -> Bool {
  claim if @is_valid() and result {
    every key: Text {
      if keys.has(key) { @has(origin, key) }
    }
  }

  keys.ranges.all(range => @spans.has_all(origin, range))
}

pub fn Reservations.measure_replaced(self, origin: Origin, keys: KeySet) -> SpansSize {
  @spans.measure_replaced(origin, keys.ranges)
}

// Adds the keys to a reservation that lasts, and gives it this position.
pub fn Reservations.extend(
  edit self,
  origin: Origin,
  keys: KeySet,
  position: Position,
  verdicts: Verdicts,
  now: Moment,
) -> ReserveStep {
  spec was = old self
  spec lasts = was.is_valid() and was.time_left(origin, verdicts, now) > 0
  claim if lasts { @is_valid() }
  claim if result is :answered(:blocked(_)) {
    identical(self, was)
  } else {
    @is_settled(verdicts, now)
  }

  claim if lasts and result is :answered(:blocked(holder)) {
    holder != origin
      and was.time_left(holder, verdicts, now) > 0
      and any key: Text { keys.has(key) and was.has(holder, key) }
  }

  claim if lasts and result is :answered(:reserved(given)) {
    given == position
      and @position(origin) == position
      and @time_left(origin, verdicts, now) == was.time_left(origin, verdicts, now)
      and every key: Text { @has(origin, key) == (was.has(origin, key) or keys.has(key)) }
  } else if lasts {
    @keeps(was, origin, verdicts, now)
  }

  claim if lasts {
    every other: Origin { other == origin or @keeps(was, other, verdicts, now) }
  }

  match @clear_way(origin, keys.ranges, verdicts, now) {
    :blocked(holder) => return :answered(:blocked(holder))
    :partly_cleared => return :still_clearing
    :clear => {}
  }

  @spans.extend(origin, keys.ranges)
  _ = @granted.update(origin, reservation => { reservation.position = position })
  :answered(:reserved(position))
}

// ## Ending

pub fn Reservations.end(edit self, origin: Origin) {
  time = @clock.time
  _ = @granted.update(origin, reservation => { reservation.deadline = time })
}

pub fn Reservations.end_all_of(edit self, replica: Str) {
  @departures.put(replica, @departures_of(replica) + 1)
}

// Saves how much time has passed, so that those which have run out by now stay ended even if the
// machine's clock is set back.
pub fn Reservations.note_time(edit self, now: Moment) {
  if @granted.size() > 0 { @clock.note(now) }
}

// ## Sweeping

// After the machine's clock is set back, it takes a sweep to get the reservations' time running.
pub fn Reservations.needs_sweep(self, verdicts: Verdicts, now: Moment) -> Bool {
  not @ended(1, verdicts, now).is_empty() or (@granted.size() > 0 and @clock.is_stopped(now))
}

// Removes up to `limit` ended spans, and each ended reservation that then has none.
pub fn Reservations.sweep(edit self, limit: Size, verdicts: Verdicts, now: Moment) {
  spec was = old self
  claim if was.is_valid() {
    @is_valid() and every origin: Origin { @keeps(was, origin, verdicts, now) }
  }

  claim @is_settled(verdicts, now)

  @note_time(now)

  var left = limit
  for origin in @ended(limit, verdicts, now) {
    invariant if was.is_valid() {
      @is_valid() and every it: Origin { @keeps(was, it, verdicts, now) }
    }

    invariant @is_settled(verdicts, now)

    starts = @spans.held_by(origin, left)
    @spans.remove(starts)
    if starts.size == left { return }  // It may have more.
    left -= starts.size

    // It may be listed twice.
    if @granted.has(origin) { @tally.count(removed: disk_size.per_reservation) }
    @granted.remove(origin)
  }
}

// Returns up to `limit` reservations that have ended, once for each way in which they have.
fn Reservations.ended(self, limit: Size, verdicts: Verdicts, now: Moment) -> List<Origin> {
  claim every origin in result { @time_left(origin, verdicts, now) == 0 }

  var origins = @granted.all_by(it => it.deadline).through(@clock.time_at(now)).limit(limit).keys()
  for (replica, count) in @departures.all().to_list() {
    invariant every origin in origins { @time_left(origin, verdicts, now) == 0 }

    rows = @granted.all_by(it => it.departures).under(replica).before((replica, count))
    origins.append(rows.limit(limit - origins.size).keys())
  }

  for (replica, through) in verdicts.forgotten.all().to_list() {
    invariant every origin in origins { @time_left(origin, verdicts, now) == 0 }

    rows = @granted.all().from(Origin { replica, id: 1 }).through(Origin { replica, id: through })
    origins.append(rows.limit(limit - origins.size).keys())
  }

  origins
}

// ## Size on disk

pub fn Reservations.recount(edit self) {
  @tally.reset(disk_size.per_reservation * @granted.size())
  @spans.recount()
}
