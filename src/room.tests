// These tests use the real store with no server around it, so that they can look at its rows and at
// what they count for. They fill the disk by its free bytes, since `set_disk_fault(:full)` refuses
// every write, even to the room that the store keeps in reserve.
import error
import random
import system { FakeDisk }
import ./changes { certify, extend, reserve }
import ./history { Verdict }
import ./key { Key, KeyRange, KeySet, range_of }
import ./protocol
import ./reservations { Wanted }
import ./sweeper
import ./transaction { Origin, Transaction, TransactionId }

with Fs, Disk, FileInfo, FileControl = FakeDisk.new()
with saved_state.Store = database.open_in("data")

fn with_store(scenario: fn()) { database.upkeep().run(scenario) }

fn submit(id: TransactionId) -> Verdict {
  answer = certify(Origin { replica: "east", id }, Transaction(0, writes: ["a"]))
  :decided(verdict) = answer else panic("its key isn't reserved")
  verdict
}

// East joins and makes two commits, and then there's no room for a third.
fn fill_disk() {
  save_progress(state => state.join("east", 0))
  expect submit(1) == :committed(1) and submit(2) == :committed(2)
  Disk.free_bytes = 0
  expect submit(3) fails :full
}

test "when the disk is full, replicas can still report their progress, and it's swept" {
  with_store(() => {
    fill_disk()
    expect save_progress(state => state.join("west", 0)) succeeds
    expect save_progress(state => state.acknowledge("east", 1)) succeeds
    expect save_progress(state => state.leave("west")) succeeds
    expect save_progress(state => state.forget("east", 1)) succeeds
    expect protocol.status_reply(database.state()) == "STATUS 1 1 2\neast 1"

    _ = tasks.within(2s, sweeper.run)
    expect database.state().history.commits.all().keys() == [2]
    expect database.state().verdicts.given.size() == 1
  })
}

test "a full disk doesn't stop a repeat, or use up the id that it turned away" {
  with_store(() => {
    fill_disk()
    expect submit(1) == :committed(1)
    Disk.free_bytes = 1 << 30
    _ = tasks.sleep(5s)
    expect submit(3) == :committed(3)
  })
}

test "when the disk is full, a reservation can't be made or grow, but can be repeated and released" {
  with_store(() => {
    (first, second) = (Origin { replica: "east", id: 8 }, Origin { replica: "east", id: 9 })
    wanted = Wanted { keys: KeySet([range_of("b")]), duration: 1m }
    save_progress(state => state.join("east", 0))
    expect reserve(first, wanted) == :reserved(0)

    fill_disk()
    expect reserve(first, wanted) == :reserved(0)
    expect extend(first, wanted.keys) == :reserved(0)
    expect extend(first, KeySet([range_of("c")])) fails :full
    expect reserve(first, wanted) == :reserved(0)
    expect save_progress(state => state.release(first)) succeeds
    expect reserve(second, wanted) fails error.Error { status: 507, .. }

    _ = tasks.within(2s, sweeper.run)
    expect not database.state().needs_sweep(Clock.now())
  })
}

test "however often replicas report their progress, that doesn't fill the disk" {
  with_store(() => {
    save_progress(state => state.join("east", 0))
    expect submit(1) == :committed(1)

    // These write more than the disk and the store's reserve could hold.
    Disk.free_bytes = 2_500_000
    replica = "n".repeat(255)
    for i in 0..15_000 {
      expect save_progress(state => state.join(replica, i % 2)) succeeds
    }

    expect submit(2) == :committed(2)
  })
}

// ## The size of the rows

// Rewrites the log, and returns how many bytes are in it. The zeros at its end are spare room.
fn rewritten_size() -> Int {
  database.erase_removed_data()
  ["data/state.0", "data/state.1"].sum(path => {
    Disk.files[path].find_last_where(byte => byte != 0) else 0
  })
}

fn recounted_size() -> Int {
  var state = copy database.state().value
  state.recount()
  state.totals().size()
}

// A word of up to this size that begins with the number, and goes on with characters of every size.
fn odd_word(number: Int, size: Int) -> Text {
  var word = "{number}", rng = random.new(number)
  while word.size < size - 4 {
    (first, last) = rng.choice([
      (0x21, 0x7e),
      (0x80, 0x7ff),
      (0x800, 0xd7ff),
      (0x1_0000, 0x10_ffff),
    ]) else panic("there are some")
    word.push_char(Char.of(u32(first + rng.below(last - first + 1))) else panic("it's a character"))
  }

  word
}

type Row = commit | payload | conflict | refusal | reserved_key | added_range

fn Row.save(self, origin: Origin, word: Key, first: Origin) {
  match self {
    :commit => _ = certify(origin, Transaction(0, writes: [word, "a"]))
    :payload => _ = certify(origin, Transaction(0, payload: word))
    :conflict => _ = certify(origin, Transaction(0, ranges: [KeyRange {}]))
    :refusal => _ = certify(origin, Transaction(Int.max_value()))
    :reserved_key => _ = reserve(origin, Wanted { keys: KeySet([range_of(word)]), duration: 1m })
    :added_range => _ = extend(first, KeySet([KeyRange { start: word, end: "{word}!" }]))
  }
}

test "the rows never take more of the disk than they count for, and count for none once swept" {
  with_store(() => {
    (replica, word_size) = each(("e", 1), ("e", 1_024), ("n".repeat(255), 1))
    save_progress(state => state.join(replica, 0))
    empty_size = rewritten_size()

    // These ids take the most bytes, as the log has to escape their newlines.
    first = Origin { replica, id: 0x0a0a_0a0a_0a0a_0a0a }
    _ = certify(Origin { replica, id: 1 }, Transaction(0, writes: [odd_word(0, word_size)]))
    _ = reserve(first, Wanted { keys: KeySet([range_of("!")]), duration: 1m })
    row = each(Row.all)
    for i in 1..=100 {
      row.save(Origin { replica, id: first.id + i }, odd_word(i, word_size), first)
    }

    (counted, real) = (database.state().totals().size(), rewritten_size() - empty_size)
    expect real <= counted <= 6 * real
    expect counted == recounted_size()

    head = database.state().history.head
    save_progress(state => state.acknowledge(replica, head))
    save_progress(state => state.forget(replica, Int.max_value()))
    _ = tasks.within(2s, sweeper.run)
    expect database.state().totals().size() == 0
  })
}

test "a reservation counts once, even if it's made afresh, or ends in two ways at once" {
  with_store(() => {
    origin = Origin { replica: "east", id: 1 }
    wanted = Wanted { keys: KeySet([range_of("a")]), duration: 1m }
    save_progress(state => state.join("east", 0))
    for _ in 0..2 {
      expect reserve(origin, wanted) == :reserved(0)
      expect database.state().totals().size() == recounted_size()
      save_progress(state => state.release(origin))
    }

    save_progress(state => state.forget("east", 1))
    sweep_batch()
    expect database.state().totals().size() == 0
  })
}

// The file's own store can't be opened again, so this test has another.
test "the count is right after a restart, and after a change that couldn't be saved" {
  with saved_state.Store = database.open_in("restarted") {
    with_store(() => {
      save_progress(state => state.join("east", 0))
      expect submit(1) == :committed(1)
    })
  }

  with saved_state.Store = database.open_in("restarted") {
    with_store(() => {
      if each(true, false) { _ = tasks.within(2s, sweeper.run) }
      Disk.failing_syncs = 1
      expect submit(2) fails error.Error { .. }
      _ = tasks.sleep(5s)
      expect submit(3) == :committed(2)
      expect database.state().totals().size() == recounted_size()
    })
  }
}
