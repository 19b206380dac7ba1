// Keys, and ranges of them. Keys are compared byte by byte.

const max_key_size = 1_024

pub type Key = Text where 1 <= it.size <= max_key_size

// The keys from `start` up to `end`, but not `end` itself. An empty start is before every key, and
// a range with no end goes on past every key.
pub data KeyRange { start: Text = "", end: Key? = none }

pub fn KeyRange.has(self, key: Str) -> Bool {
  @start <= key and (if @end is some(end) { key < end } else { true })
}

// Returns ranges that have the same keys, but are in order, and don't overlap or touch.
pub fn merge(ranges: [KeyRange]) -> List<KeyRange> {
  var merged = List<KeyRange>()
  for range in ranges.sorted_by(range => range.start[..]) {
    if edit merged.last() is some(last) and last.reaches(range.start) {
      last.end = later_end(last.end, range.end)
    } else {
      merged.push(range)
    }
  }

  merged
}

fn KeyRange.reaches(self, start: Str) -> Bool {
  if @end is some(end) { start <= end } else { true }
}

fn later_end(first: Key?, second: Key?) -> Key? {
  a = try first
  b = try second
  if a < b { b } else { a }
}
