// These tests use the real store, on a disk that runs out of space. A scene's full disk won't do,
// since it refuses every write, even to the room that the store keeps in reserve.
import system { FakeDisk }
import ./key
import ./sweeper

with Fs, Disk, FileInfo, FileControl = FakeDisk.new()

fn submit(id: transaction.TransactionId) -> history.Verdict {
  answer = certify(Origin { replica: "east", id }, Transaction(0, writes: ["a"]))
  :decided(verdict) = answer else panic("its key isn't reserved")
  verdict
}

// East joins and makes two commits, and then there's no room for a third.
fn fill_disk() {
  _ = save_progress(state => state.join("east", 0))
  expect submit(1) == :committed(1) and submit(2) == :committed(2)
  Disk.free_bytes = 0
  expect submit(3) fails error.Error { status: 507, .. }
}

test "when the disk is full, replicas can still report their progress, and it's swept" {
  with saved_state.Store = database.open_in("data") {
    database.upkeep().run(() => {
      fill_disk()
      expect save_progress(state => state.join("west", 0)) == "OK"
      expect save_progress(state => state.acknowledge("east", 1)) == "OK"
      expect save_progress(state => state.leave("west")) == "OK"
      expect save_progress(state => state.forget("east", 1)) == "OK"
      expect protocol.status_reply(database.state()) == "STATUS 1 1 2\neast 1"

      _ = tasks.within(2s, sweeper.run)
      expect database.state().history.commits.all().keys() == [2]
      expect database.state().verdicts.given.size() == 1
    })
  }
}

test "a full disk doesn't stop a repeat, or use up the id that it turned away" {
  with saved_state.Store = database.open_in("data") {
    database.upkeep().run(() => {
      fill_disk()
      expect submit(1) == :committed(1)
      Disk.free_bytes = 1 << 30
      _ = tasks.sleep(5s)
      expect submit(3) == :committed(3)
    })
  }
}

test "when the disk is full, a reservation can't be made or grow, but can be repeated and released" {
  with saved_state.Store = database.open_in("data") {
    database.upkeep().run(() => {
      (first, second) = (Origin { replica: "east", id: 8 }, Origin { replica: "east", id: 9 })
      wanted = Wanted { keys: key.KeySet([key.range_of("b")]), duration: 1m }
      _ = save_progress(state => state.join("east", 0))
      expect reserve(first, wanted) == :reserved(0)

      fill_disk()
      expect reserve(first, wanted) == :reserved(0)
      expect extend(first, wanted.keys) == :reserved(0)
      expect extend(first, KeySet([key.range_of("c")])) fails error.Error { status: 507, .. }
      expect reserve(first, wanted) == :reserved(0)
      expect save_progress(state => state.release(first)) == "OK"
      expect reserve(second, wanted) fails error.Error { status: 507, .. }

      _ = tasks.within(2s, sweeper.run)
      expect not database.state().needs_sweep(Clock.now())
    })
  }
}
