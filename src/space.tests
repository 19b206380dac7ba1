import system { FakeDisk }
import tasks

with Fs, Disk, FileInfo, FileControl = FakeDisk.new()

fn free_space() -> Int { measure("data").free }

test "a measurement is only used again for a moment, and only if there was plenty of space" {
  io.make_folders("data")
  for free in [8 << 20, 4 << 20, 4 << 30] {
    Disk.free_bytes = free
    expect free_space() == free
  }

  Disk.free_bytes = 0
  expect free_space() == 4 << 30
  _ = tasks.sleep(100ms)
  expect free_space() == 0
}

test "only the log's two files count as space that the server could get back" {
  for (name, size) in [
    ("state.0", 64),
    ("state.1", 9_000),
    ("state.room", 500),
    ("other", 70_000),
  ] {
    Disk.files["data/{name}"] = List.filled(size, u8(1))
  }

  Disk.free_bytes = 1 << 20
  expect measure("data") == Space { free: 1 << 20, log: 9_000, rewritten: 64 }
}
