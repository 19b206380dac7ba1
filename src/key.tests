test "ranges that overlap, nest or touch are merged, and others aren't" {
  ranges: List<KeyRange> = [
    KeyRange { start: "x" },
    KeyRange { start: "b", end: "f" },
    KeyRange { start: "c", end: "d" },
    KeyRange { start: "y", end: "z" },
    KeyRange { start: "f", end: "g" },
    KeyRange { end: "a" },
  ]
  expect merge(ranges)
    == [KeyRange { end: "a" }, KeyRange { start: "b", end: "g" }, KeyRange { start: "x" }]
}

test "a range has its start, and not its end" {
  range = KeyRange { start: "b", end: "d" }
  expect ["b", "ba", "c", "czz"].all(key => range.has(key))
  expect not ["a", "azz", "d", "da", "é"].any(key => range.has(key))
}

test "a key's range has none of its neighbors" {
  key = Key(each("b", "b".repeat(1_024)))
  expect range_of(key).has(key)
  expect not ["a", "{key}!", "c"].any(other => range_of(key).has(other))
}
