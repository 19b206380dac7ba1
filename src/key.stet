// Keys, and ranges of them. Keys are compared byte by byte.

const max_key_size = 1_024

pub type Key = Text where 1 <= it.size <= max_key_size

// The keys from `start` up to `end`, but not `end` itself. An empty start is before every key, and
// a range with no end goes on past every key.
pub data KeyRange { start: Text = "", end: Text? = none }

// The range that has this key and no other.
pub fn range_of(key: Key) -> KeyRange {
  claim every other: Text { result.has(other) == (other == key) }

  end: Text = "{key}\u{0}"
  prove every other: Text { (key <= other and other < end) == (other == key) } by {
    nothing_comes_between(key, end, other)
  }

  KeyRange { start: key, end }
}

proof fn nothing_comes_between(key: [u8], next: [u8], other: [u8]) {
  require next == key + [0]
  claim (not other.less(key) and other.less(next)) == (other == key)
}

pub fn KeyRange.has(self, key: Str) -> Bool {
  claim result == not (key < @start or (@end is some(end) and end <= key))

  @start <= key and (if @end is some(end) { key < end } else { true })
}

pub spec fn is_covered(ranges: [KeyRange], key: Text) -> Bool {
  any range in ranges { range.has(key) }
}

// Whether each of the ranges has something in it.
pub spec fn are_filled(ranges: [KeyRange]) -> Bool {
  every range in ranges { range.has(range.start) }
}

// Whether each range ends before the later ones start.
pub spec fn are_apart(ranges: [KeyRange]) -> Bool {
  every j in 0..ranges.size, i in 0..j { ranges[i].end is some(end) and end < ranges[j].start }
}

// The keys that a replica asks to reserve.
pub type KeySet { pub readonly ranges: List<KeyRange> }
  claim are_filled(@ranges) and are_apart(@ranges)

pub fn KeySet.new(ranges: [KeyRange]) -> KeySet {
  require ranges.all(range => range.has(range.start))

  KeySet { ranges: merge(ranges) }
}

pub spec fn KeySet.has(self, key: Text) -> Bool {
  any range in @ranges { range.has(key) }
}

// Returns ranges that have the same keys, but are in order, and don't overlap or touch.
pub fn merge(ranges: [KeyRange]) -> List<KeyRange> {
  claim every key: Text { is_covered(result, key) == is_covered(ranges, key) }
  claim are_apart(result)
  claim if are_filled(ranges) { are_filled(result) }

  var merged = List<KeyRange>()
  sorted = ranges.sorted_by(range => range.start[..])
  for done, range in sorted {
    invariant every key: Text { is_covered(merged, key) == is_covered(sorted[..done], key) }
    invariant if merged.last() is some(last) {
      every i in done..sorted.size { last.start <= sorted[i].start }
    }

    if edit merged.last() is some(last) and last.reaches(range.start) {
      last.end = later_end(last.end, range.end)
    } else {
      merged.push(range)
    }
  }

  merged
}

// Whether all of the other range is inside this one.
pub fn KeyRange.includes(self, other: KeyRange) -> Bool {
  @start <= other.start and (@end is none or (other.end is some(end) and @reaches(end)))
}

pub fn KeyRange.reaches(self, start: Str) -> Bool {
  if @end is some(end) { start <= end } else { true }
}

fn later_end(first: Text?, second: Text?) -> Text? {
  a = try first
  b = try second
  if a < b { b } else { a }
}
