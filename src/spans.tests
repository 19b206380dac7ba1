const east = Origin { replica: "east", id: 1 }
const west = Origin { replica: "west", id: 1 }

fn range(start: Str, end: Str) -> KeyRange { KeyRange { start, end } }

fn sample() -> Spans {
  var spans = Spans()
  spans.add(east, [range("", "b"), range("d", "f")])
  spans.add(west, [key.range_of("f"), KeyRange { start: "x" }])
  spans
}

test "a key belongs to the span that it's in, and not to one that ends at it" {
  spans = sample()
  expect ["!", "azz", "d", "ezz"].all(it => spans.holder_of(it) == east)
  expect ["f", "x", "é"].all(it => spans.holder_of(it) == west)
  expect ["b", "czz", "f!", "w"].all(it => spans.holder_of(it) is none)
}

test "a range overlaps the spans that it starts in or reaches into, but not those that it touches" {
  spans = sample()
  expect spans.overlapping([range("b", "d"), range("f!", "x")], 9).is_empty()
  expect spans.overlapping([range("a", "c"), range("e", "g")], 9) == ["", "d", "f"]
  expect spans.overlapping([range("y", "z")], 9) == ["x"]
  expect spans.overlapping([range("", "g"), range("y", "z")], 2) == ["", "d"]
}

test "a holder's spans can be compared with ranges" {
  spans = sample()
  expect spans.has_exactly(east, [range("", "b"), range("d", "f")])
  expect not spans.has_exactly(west, [range("", "b"), range("d", "f")])
  expect not spans.has_exactly(east, [range("", "b")])
  expect not spans.has_exactly(east, [range("", "b"), range("d", "e")])
  expect not spans.has_exactly(east, [range("", "b"), range("d", "f"), range("g", "h")])
}

test "removing one holder's spans leaves the others" {
  var spans = sample()
  spans.remove(spans.held_by(east, 9))
  expect spans.overlapping([KeyRange {}], 9) == ["f", "x"]
}
