// The check for room can't see what other requests are about to save. So those that may add rows
// take turns, and only so many are let into the same free memory.
import server/slots
import ./memory
import ./rejection { Rejection }

// A line full of short keys takes many times its size in memory. Long ones have a queue of their
// own, so that they don't hold up the rest.
table Queue | max_bytes_at_once: Size {
  short     | 256 << 10
  long      | 1 << 20  // the longest line
  replacing | 8 << 20  // This one counts bytes of memory, and not of lines.
}

const long_line_size = 16 << 10
const max_wait = 30s

// A CERTIFY, a RESERVE or an EXTEND takes this turn before its line is parsed.
pub fn take_for_line<T, E>(replica: Str, line: [u8], work: fn() -> T fails E) -> T {
  size = counted_size(replica, line)
  queue: Queue = if size < long_line_size { :short } else { :long }
  queue.run(size, work)
}

// A line's size doesn't show what it replaces, so an EXTEND then takes a second turn.
pub fn take_for_replacing<T, E>(bytes_of_memory: Int, work: fn() -> T fails E) -> T {
  Queue.replacing.run(bytes_of_memory, work)
}

// A reservation counts as the transaction whose line could take as much memory.
fn counted_size(replica: Str, line: [u8]) -> Size {
  if line.starts_with("CERTIFY") { return line.size }
  most_memory = line.size / " KEY abc".size * memory.per_range(replica)
  most_memory / memory.per_write * " WRITE abc".size
}

fn Queue.run<T, E>(self, size: Size, work: fn() -> T fails E) -> T {
  slots.run_when_free_by_size(@name, size, @max_bytes_at_once, max_wait, work)
    else fail Rejection.full
}
