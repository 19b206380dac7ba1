// These tests use the real store, on a disk that runs out of space. A scene's full disk won't do,
// since it refuses every write, even to the room that the store keeps in reserve.
import random
import system { FakeDisk }
import ./key

with Fs, Disk, FileInfo, FileControl = FakeDisk.new()

fn submit(id: transaction.TransactionId) -> history.Verdict {
  answer = certify(Origin { replica: "east", id }, Transaction(0, writes: ["a"]))
  :decided(verdict) = answer else panic("its key isn't reserved")
  verdict
}

// East joins and makes two commits, and then there's no room for a third.
fn fill_disk() {
  _ = save_progress(state => state.join("east", 0))
  expect submit(1) == :committed(1) and submit(2) == :committed(2)
  Disk.free_bytes = 0
  expect submit(3) fails :full
}

test "when the disk is full, replicas can still report their progress, and it's swept" {
  with saved_state.Store = database.open_in("data") {
    database.upkeep().run(() => {
      fill_disk()
      expect save_progress(state => state.join("west", 0)) == "OK"
      expect save_progress(state => state.acknowledge("east", 1)) == "OK"
      expect save_progress(state => state.leave("west")) == "OK"
      expect save_progress(state => state.forget("east", 1)) == "OK"
      expect protocol.status_reply(database.state()) == "STATUS 1 1 2\neast 1"

      _ = tasks.within(2s, sweeper.run)
      expect database.state().history.commits.all().keys() == [2]
      expect database.state().verdicts.given.size() == 1
    })
  }
}

test "a full disk doesn't stop a repeat, or use up the id that it turned away" {
  with saved_state.Store = database.open_in("data") {
    database.upkeep().run(() => {
      fill_disk()
      expect submit(1) == :committed(1)
      Disk.free_bytes = 1 << 30
      _ = tasks.sleep(5s)
      expect submit(3) == :committed(3)
    })
  }
}

test "when the disk is full, a reservation can't be made or grow, but can be repeated and released" {
  with saved_state.Store = database.open_in("data") {
    database.upkeep().run(() => {
      (first, second) = (Origin { replica: "east", id: 8 }, Origin { replica: "east", id: 9 })
      wanted = Wanted { keys: key.KeySet([key.range_of("b")]), duration: 1m }
      _ = save_progress(state => state.join("east", 0))
      expect reserve(first, wanted) == :reserved(0)

      fill_disk()
      expect reserve(first, wanted) == :reserved(0)
      expect extend(first, wanted.keys) == :reserved(0)
      expect extend(first, KeySet([key.range_of("c")])) fails :full
      expect reserve(first, wanted) == :reserved(0)
      expect save_progress(state => state.release(first)) == "OK"
      expect reserve(second, wanted) fails error.Error { status: 507, .. }

      _ = tasks.within(2s, sweeper.run)
      expect not database.state().needs_sweep(Clock.now())
    })
  }
}

test "however often replicas report their progress, that doesn't fill the disk" {
  with saved_state.Store = database.open_in("data") {
    database.upkeep().run(() => {
      _ = save_progress(state => state.join("east", 0))
      expect submit(1) == :committed(1)

      // These write more than the disk and the store's reserve could hold.
      Disk.free_bytes = 2_500_000
      replica = "n".repeat(255)
      for i in 0..15_000 {
        expect save_progress(state => state.join(replica, i % 2)) == "OK"
      }

      expect submit(2) == :committed(2)
    })
  }
}

// ## The size of the rows

// Rewrites the log, and returns how many bytes are in it. The zeros at its end are spare room.
fn rewritten_size() -> Int {
  database.erase_removed_data()
  ["data/state.0", "data/state.1"].sum(path => {
    Disk.files[path].find_last_where(byte => byte != 0) else 0
  })
}

fn recounted_size() -> Int {
  var state = copy database.state().value
  state.recount()
  state.totals().size()
}

// A word of up to this size that begins with the number, and goes on with characters of every size.
fn odd_word(number: Int, size: Int) -> Text {
  var word = "{number}", rng = random.new(number)
  while word.size < size - 4 {
    (first, last) = rng.choice([
      (0x21, 0x7e),
      (0x80, 0x7ff),
      (0x800, 0xd7ff),
      (0x1_0000, 0x10_ffff),
    ]) else panic("there are some")
    word.push_char(Char.of(u32(first + rng.below(last - first + 1))) else panic("it's a character"))
  }

  word
}

type Row = commit | payload | conflict | refusal | reserved_key | added_range

fn Row.save(self, origin: Origin, word: key.Key, first: Origin) {
  match self {
    :commit => _ = certify(origin, Transaction(0, writes: [word, "a"]))
    :payload => _ = certify(origin, Transaction(0, payload: word))
    :conflict => _ = certify(origin, Transaction(0, ranges: [key.KeyRange {}]))
    :refusal => _ = certify(origin, Transaction(Int.max_value()))
    :reserved_key =>
      _ = reserve(origin, Wanted { keys: KeySet([key.range_of(word)]), duration: 1m })
    :added_range => _ = extend(first, KeySet([key.KeyRange { start: word, end: "{word}!" }]))
  }
}

test "the rows never take more of the disk than they count for, and count for none once swept" {
  with saved_state.Store = database.open_in("data") {
    database.upkeep().run(() => {
      (replica, word_size) = each(("e", 1), ("e", 1_024), ("n".repeat(255), 1))
      _ = save_progress(state => state.join(replica, 0))
      empty_size = rewritten_size()

      // These ids take the most bytes, as the log has to escape their newlines.
      first = Origin { replica, id: 0x0a0a_0a0a_0a0a_0a0a }
      _ = certify(Origin { replica, id: 1 }, Transaction(0, writes: [odd_word(0, word_size)]))
      _ = reserve(first, Wanted { keys: KeySet([key.range_of("!")]), duration: 1m })
      row = each(Row.all)
      for i in 1..=100 {
        row.save(Origin { replica, id: first.id + i }, odd_word(i, word_size), first)
      }

      (counted, real) = (database.state().totals().size(), rewritten_size() - empty_size)
      expect real <= counted <= 6 * real
      expect counted == recounted_size()

      head = database.state().history.head
      _ = save_progress(state => state.acknowledge(replica, head))
      _ = save_progress(state => state.forget(replica, Int.max_value()))
      _ = tasks.within(2s, sweeper.run)
      expect database.state().totals().size() == 0
    })
  }
}

test "the count is right after a restart, and after a change that couldn't be saved" {
  with saved_state.Store = database.open_in("data") {
    database.upkeep().run(() => {
      _ = save_progress(state => state.join("east", 0))
      expect submit(1) == :committed(1)
    })
  }

  with saved_state.Store = database.open_in("data") {
    database.upkeep().run(() => {
      if each(true, false) { _ = tasks.within(2s, sweeper.run) }
      Disk.failing_syncs = 1
      expect submit(2) fails error.Error { .. }
      _ = tasks.sleep(5s)
      expect submit(3) == :committed(2)
      expect database.state().totals().size() == recounted_size()
    })
  }
}
