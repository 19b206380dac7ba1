const east = Origin { replica: "east", id: 1 }
const west = Origin { replica: "west", id: 1 }

fn at(seconds: Int) -> Moment { Moment.from_seconds(1_000_000 + seconds) }

// Asks for the keys for ten seconds, when the head is 7.
fn Reservations.ask(edit self, origin: Origin, keys: [Key], now: Moment) -> ReserveStep {
  @reserve(
    origin,
    Wanted { keys: KeySet(keys.map(key.range_of)), duration: 10s },
    7,
    Verdicts(),
    now,
  )
}

fn Reservations.holder_at(self, key: Str, now: Moment) -> Origin? {
  @holder_of(key, Verdicts(), now)
}

fn east_holding(keys: [Key]) -> Reservations {
  var reservations = Reservations()
  expect reservations.ask(east, keys, at(0)) == :answered(:reserved(7))
  reservations
}

test "a reservation blocks the others until its time is up" {
  var reservations = east_holding(["b"])
  expect reservations.find_blocker(west, ["a", "b"], Verdicts(), at(10) - 1us) == east
  expect reservations.find_blocker(east, ["a", "b"], Verdicts(), at(0)) is none
  expect reservations.ask(west, ["a", "b"], at(9)) == :answered(:blocked(east))
  expect reservations.holder_at("a", at(9)) is none

  expect reservations.find_blocker(west, ["a", "b"], Verdicts(), at(10)) is none
  expect reservations.ask(west, ["a", "b"], at(10)) == :answered(:reserved(7))
}

test "an id that's reserved afresh doesn't get its old keys back" {
  var reservations = east_holding(["a"])
  if each(true, false) { reservations.end(east) } else { reservations.end_all_of("east") }
  expect reservations.holder_at("a", at(0)) is none

  expect reservations.ask(east, ["b"], at(0)) == :answered(:reserved(7))
  expect reservations.holder_at("a", at(0)) is none and reservations.holder_at("b", at(0)) == east
}

test "setting the clock back brings back no reservation, and a new one gets its whole time" {
  var reservations = east_holding(["a"])
  reservations.note_time(at(10))
  expect reservations.holder_at("a", at(5)) is none

  expect reservations.ask(west, ["b"], at(-3_600)) == :answered(:reserved(7))
  expect reservations.holder_at("a", at(-3_600)) is none
  expect reservations.holder_at("b", at(-3_591)) == west
  expect reservations.holder_at("b", at(-3_590)) is none
}

test "a large reservation that has ended is cleared out of the way in batches" {
  var reservations = east_holding(List.filled_by(5_000, i => Key("k{i}")))
  expect reservations.ask(west, ["z"], at(5)) == :answered(:reserved(7))

  north = Origin { replica: "north", id: 1 }
  (origin, range, answer) = each(
    (north, KeyRange { end: "z" }, ReserveAnswer.reserved(7)),
    (north, KeyRange {}, ReserveAnswer.blocked(west)),
    (east, KeyRange { end: "b" }, ReserveAnswer.reserved(7)),
  )
  wanted = Wanted { keys: KeySet([range]), duration: 10s }
  for _ in 0..2 {
    expect reservations.reserve(origin, wanted, 7, Verdicts(), at(10)) is :still_clearing
  }

  expect reservations.reserve(origin, wanted, 7, Verdicts(), at(10)) == :answered(answer)
  expect reservations.holder_at("k999", at(10)) != east
}

test "sweeping goes in batches, and spares the keys that have been reserved again" {
  var reservations = east_holding(["a", "b", "c", "d"])
  expect not reservations.needs_sweep(Verdicts(), at(9))
  expect reservations.ask(west, ["a"], at(10)) == :answered(:reserved(7))

  reservations.sweep(2, Verdicts(), at(10))
  expect reservations.spans.overlapping([KeyRange {}], 9) == ["a", "d"]
  expect reservations.needs_sweep(Verdicts(), at(10))
  reservations.sweep(2, Verdicts(), at(10))
  expect reservations.spans.overlapping([KeyRange {}], 9) == ["a"]
  expect reservations.granted.all().keys() == [west]
  expect not reservations.needs_sweep(Verdicts(), at(10))
}

fn Reservations.add(edit self, origin: Origin, range: KeyRange, now: Moment) -> ReserveStep {
  @extend(origin, KeySet([range]), 7, Verdicts(), now)
}

test "added keys end with the first ones" {
  var reservations = east_holding(["a"])
  expect reservations.add(east, key.range_of("b"), at(9)) == :answered(:reserved(7))
  expect ["a", "b"].all(it => reservations.holder_at(it, at(10) - 1us) == east)
  expect ["a", "b"].all(it => reservations.holder_at(it, at(10)) is none)
}

test "a reservation whose keys were added to another doesn't come back if the clock is set back" {
  var reservations = east_holding(["a", "b"])
  expect reservations.ask(west, ["z"], at(5)) == :answered(:reserved(7))
  expect reservations.add(west, key.range_of("a"), at(10)) == :answered(:reserved(7))
  expect reservations.holder_at("a", at(6)) == west and reservations.holder_at("b", at(6)) is none
}

test "no key is added until the ended spans are all out of the way, and no other holder is found" {
  var reservations = east_holding(List.filled_by(5_000, i => Key("k{i}")))
  north = Origin { replica: "north", id: 1 }
  expect reservations.ask(west, ["z"], at(5)) == :answered(:reserved(7))
  expect reservations.ask(north, List.filled_by(3_000, i => Key("b{i}")), at(5))
    == :answered(:reserved(7))

  (range, is_free) = each((KeyRange { end: "z" }, true), (KeyRange {}, false))
  for _ in 0..2 {
    expect reservations.add(north, range, at(10)) is :still_clearing
    expect reservations.holder_at("a", at(10)) is none
  }

  expect reservations.add(north, range, at(10))
    == :answered(if is_free { :reserved(7) } else { :blocked(west) })
  expect ["a", "k999"].all(it => (reservations.holder_at(it, at(10)) == north) == is_free)
  expect reservations.holder_at("b999", at(10)) == north
}
