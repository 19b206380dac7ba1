// Decides whether the disk has room for a change. Every change makes the store's log longer, even
// one that removes rows. The log only shrinks when it's rewritten, which needs free space for a
// second copy of the rows, so that much is always kept free.
import io
import unix

// These are in bytes. The store has two files, and rewrites its log from one into the other.
pub data Space { free: Int, log: Int, rewritten: Int }

// The store makes its log this much longer than it has to be, at most.
const log_padding = 512 << 10

// Measuring takes a fifth as long as a small transaction. So while there's far more free space than
// the server could write in a moment, a measurement is used again.
const plenty = 1 << 30
const max_age = 100ms

type LastMeasurement { taken: (Space, MonotonicTime)? = none }

shared port Measurements = LastMeasurement { reusable, keep }
default Measurements = LastMeasurement {}

fn LastMeasurement.reusable(self, now: MonotonicTime) -> Space? {
  (space, time) = try @taken
  if space.free >= plenty and now - time < max_age { space } else { none }
}

fn LastMeasurement.keep(edit self, space: Space, now: MonotonicTime) { @taken = (space, now) }

pub fn measure(folder: Path) -> Space {
  now = Clock.monotonic()
  if Measurements.reusable(now) is some(space) { return space }
  space = read_sizes(folder)
  Measurements.keep(space, now)
  space
}

fn read_sizes(folder: Path) -> Space {
  disk = match FileInfo.disk_space(folder) {
    :ok(disk) => disk
    :failed(reason) => fail io.error(folder, reason)
  }

  first = io.stat("{folder}/state.0")?.size else 0
  second = io.stat("{folder}/state.1")?.size else 0
  Space {
    free: if disk.total == 0 { Size.max_items() } else { disk.available },  // It may not say.
    log: max(first, second),
    rewritten: min(first, second),
  }
}

// All that the server could use, which leaves out whatever else is on the disk.
fn Space.total(self) -> Int { @free + @log + @rewritten }

// Whether the rows may take this much. A third leaves room for their copy, and for the log to grow
// by a good deal between rewrites.
pub fn Space.can_hold(self, size: Int) -> Bool { size <= @total() / 3 }

// Whether rows of this size could still be rewritten after these bytes are added to the log. A
// sixth is left over for the changes that are being saved meanwhile.
pub fn Space.can_append(self, bytes: Int, size: Int) -> Bool {
  bytes + size + @total() / 6 <= @free
}

// Whether a rewrite of rows of this size is sure to fit, and to make the log shorter.
pub fn Space.can_shrink(self, size: Int) -> Bool {
  size + log_padding <= min(@free + @rewritten, @log)
}
