const east = Origin { replica: "east", id: 1 }
const west = Origin { replica: "west", id: 1 }

fn range(start: Str, end: Str) -> KeyRange { KeyRange { start, end } }

fn sample() -> Spans {
  var spans = Spans()
  spans.add(east, [range("", "b"), range("d", "f")])
  spans.add(west, [key.range_of("f"), KeyRange { start: "x" }])
  spans
}

test "a key belongs to the span that it's in, and not to one that ends at it" {
  spans = sample()
  expect ["!", "azz", "d", "ezz"].all(it => spans.holder_of(it) == east)
  expect ["f", "x", "é"].all(it => spans.holder_of(it) == west)
  expect ["b", "czz", "f!", "w"].all(it => spans.holder_of(it) is none)
}

test "a range overlaps the spans that it starts in or reaches into, but not those that it touches" {
  spans = sample()
  expect spans.overlapping([range("b", "d"), range("f!", "x")], 9).is_empty()
  expect spans.overlapping([range("a", "c"), range("e", "g")], 9) == ["", "d", "f"]
  expect spans.overlapping([range("y", "z")], 9) == ["x"]
  expect spans.overlapping([range("", "g"), range("y", "z")], 2) == ["", "d"]
}

test "a holder's spans can be compared with ranges" {
  spans = sample()
  expect spans.has_exactly(east, [range("", "b"), range("d", "f")])
  expect not spans.has_exactly(west, [range("", "b"), range("d", "f")])
  expect not spans.has_exactly(east, [range("", "b")])
  expect not spans.has_exactly(east, [range("", "b"), range("d", "e")])
  expect not spans.has_exactly(east, [range("", "b"), range("d", "f"), range("g", "h")])
}

test "removing one holder's spans leaves the others" {
  var spans = sample()
  spans.remove(spans.held_by(east, 9))
  expect spans.overlapping([KeyRange {}], 9) == ["f", "x"]
}

test "a holder's own spans can be passed over, and then don't count toward the limit" {
  spans = sample()
  expect spans.overlapping([range("a", "z")], 1, ignored: east) == ["f"]
  expect spans.overlapping([range("a", "f")], 9, ignored: east).is_empty()
}

test "a holder has all of a range only if none of it is free, or another's" {
  spans = sample()
  expect [range("", "b"), range("d", "e"), range("e", "f")].all(it => spans.has_all(east, it))
  expect not [range("a", "e"), range("c", "e"), range("e", "g")].any(it => spans.has_all(east, it))
  expect spans.has_all(west, KeyRange { start: "y" })
  expect not spans.has_all(east, KeyRange { start: "y" })
  expect not spans.has_all(west, KeyRange { start: "f" })
}

test "an added range takes in the holder's spans that it overlaps or touches, and no other's" {
  var spans = sample()
  spans.extend(east, [range("b", "c"), range("cc", "e"), range("m", "n"), range("p", "x")])
  expect spans.has_exactly(east, [
    range("", "c"),
    range("cc", "f"),
    range("m", "n"),
    range("p", "x"),
  ])

  spans.extend(east, [range("a", "cc"), range("k", "q")])
  expect spans.has_exactly(east, [range("", "f"), range("k", "x")])
  expect spans.has_exactly(west, [key.range_of("f"), KeyRange { start: "x" }])
}

type Bound = Int where 0 <= it <= 8

test "ranges that are added one by one make the same spans as if they came together" (
  bounds: List<(Bound, Bound)>,
) {
  ranges = bounds.map(((a, b)) => KeyRange {
    start: if min(a, b) == 0 { "" } else { "{min(a, b)}" },
    end: if max(a, b) == 8 { none } else { "{max(a, b) + 1}" },
  })

  var spans = Spans()
  for done, added in ranges {
    spans.extend(east, [added])
    expect spans.has_exactly(east, key.merge(ranges[..done + 1]))
  }
}

test "what an added range would replace is measured, and that's only the holder's own spans" {
  spans = sample()
  expect spans.measure_replaced(east, [range("c", "cc"), range("d", "e")]).count == 0
  expect spans.measure_replaced(east, [range("b", "d")]) == SpansSize { count: 2, bytes: 2 }
  expect spans.measure_replaced(west, [KeyRange {}]) == SpansSize { count: 2, bytes: 2 }
}
