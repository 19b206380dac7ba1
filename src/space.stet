// Decides whether the disk has room for a change. Every change makes the store's log longer, even
// one that removes rows. The log only shrinks when it's rewritten, which needs free space for a
// second copy of the rows, so that much is always kept free.
import io
import unix

// These are in bytes. The store has two files, and rewrites its log from one into the other.
pub data Space { free: Int, log: Int, rewritten: Int }

// The store makes its log this much longer than it has to be, at most.
const log_padding = 512 << 10

// Measuring takes a fifth as long as a small transaction. So while there's far more free space than
// the server could write in a moment, a measurement is used again.
const plenty = 1 << 30
const max_age = 100ms

type LastMeasurement { taken: (Space, MonotonicTime)? = none }

shared port Measurements = LastMeasurement { reusable, keep }
default Measurements = LastMeasurement {}

fn LastMeasurement.reusable(self, now: MonotonicTime) -> Space? {
  (space, time) = try @taken
  if space.free >= plenty and now - time < max_age { space } else { none }
}

fn LastMeasurement.keep(edit self, space: Space, now: MonotonicTime) { @taken = (space, now) }

pub fn measure(folder: Path) -> Space {
  now = Clock.monotonic()
  if Measurements.reusable(now) is some(space) { return space }
  space = read_sizes(folder)
  Measurements.keep(space, now)
  space
}

fn read_sizes(folder: Path) -> Space {
  disk = match FileInfo.disk_space(folder) {
    :ok(disk) => disk
    :failed(reason) => fail io.error(folder, reason)
  }

  first = io.stat("{folder}/state.0")?.size else 0
  second = io.stat("{folder}/state.1")?.size else 0
  Space {
    free: if disk.total == 0 { Size.max_items() } else { disk.available },  // It may not say.
    log: max(first, second),
    rewritten: min(first, second),
  }
}

// All that the server could use, which leaves out whatever else is on the disk.
fn Space.total(self) -> Int { @free + @log + @rewritten }

// Whether the rows may take this much. A third leaves room for their copy, and for the log to grow
// by a good deal between rewrites.
pub fn Space.can_hold(self, size: Int) -> Bool { size <= @total() / 3 }

// Whether rows of this size could still be rewritten after these bytes are added to the log. A
// sixth is left over for the changes that are being saved meanwhile.
pub fn Space.can_append(self, bytes: Int, size: Int) -> Bool {
  bytes + size + @total() / 6 <= @free
}

// Whether a rewrite of rows of this size would fit, and is sure to make the log shorter.
pub fn Space.can_shrink(self, size: Int) -> Bool {
  size <= @free + @rewritten and size + log_padding <= @log
}

// ## The disk can't get stuck
// These are for a disk of which the server has 8 MB or more.

// After a change that's let in, there's room to rewrite the log, however it's padded.
pub proof fn a_change_leaves_room_to_rewrite(disk: Space, bytes: Size, size: Size) {
  require disk.total() >= 8_000_000, disk.can_append(bytes, size)
  claim disk.free - bytes - log_padding >= size
}

// If rows that the disk can hold don't fit in the log, then a rewrite is tried, and they fit after
// it.
pub proof fn a_rewrite_makes_room(disk: Space, bytes: Size, size: Size) {
  require disk.total() >= 8_000_000, disk.rewritten == 0, disk.free >= size
  require disk.can_hold(size + bytes), not disk.can_append(bytes, size + bytes)

  claim disk.can_shrink(size)
  claim every log in 0..=size + log_padding {
    Space { free: disk.total() - log, log, rewritten: 0 }.can_append(bytes, size + bytes)
  }
}
