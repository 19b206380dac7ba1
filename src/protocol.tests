test "a malformed transaction is refused whole" {
  line = each(
    "CERTIFY",
    "CERTIFY 1",
    "CERTIFY 0 0",
    "CERTIFY 1 -1",
    "CERTIFY 1 9223372036854775808",
    "CERTIFY 1 0 WRITE",
    "CERTIFY 1 0 WRITE a ",
    "CERTIFY 1 0 WRITE  a",
    "CERTIFY 1 0 WRITE a\rb",
    "CERTIFY 1 0 ERASE a",
    "CERTIFY 1 0 READ *",
    "CERTIFY 1 0 RANGE a",
    "CERTIFY 1 0 RANGE a a",
    "CERTIFY 1 0 RANGE b a",
    "CERTIFY 1 0 DATA ",
    "CERTIFY 1 0 DATA x WRITE a",
  )
  expect parse(line) fails :bad
}

test "a known command with the wrong arguments is bad, which keeps its connection open" {
  line =
    each("FORGET", "FORGET 0", "FETCH 0 WAIT", "JOIN", "JOIN +1", "ACK 1 2", "LEAVE 1", "STATUS ")
  expect parse(line) fails :bad
}

test "every clause reaches the transaction, even if its keys are named like clauses" {
  line = "CERTIFY 7 3 READ b WRITE READ RANGE x * READ DATA WRITE w RANGE c d READ a DATA WRITE"
  :certify(id, transaction) = parse(line) else panic("it's a transaction")
  expect id == 7 and transaction.snapshot == 3
  expect transaction.reads == ["DATA", "a", "b"]
  expect transaction.ranges == [KeyRange { start: "c", end: "d" }, KeyRange { start: "x" }]
  expect transaction.writes == ["READ", "w"]
  expect transaction.payload == "WRITE"
}

test "a malformed reservation is refused whole" {
  line = each(
    "RESERVE",
    "RESERVE 1",
    "RESERVE 0 100 KEY a",
    "RESERVE 1 -1 KEY a",
    "RESERVE 1 100 ",
    "RESERVE 1 100 KEY",
    "RESERVE 1 100 KEY *",
    "RESERVE 1 100 KEY a ",
    "RESERVE 1 100 KEY a READ b",
    "RESERVE 1 100 KEY a DATA x",
    "RESERVE 1 100 KEY a RANGE b",
    "RESERVE 1 100 RANGE b a",
    "EXTEND",
    "EXTEND 1 ",
    "EXTEND KEY a",
    "EXTEND 1 KEY",
    "EXTEND 1 KEY a DATA x",
    "EXTEND 1 KEY a RANGE b a",
    "RELEASE",
    "RELEASE 1 2",
    "CERTIFY 1 0 KEY a",
  )
  expect parse(line) fails :bad
}

test "every clause reaches the reservation, even if its keys are named like clauses" {
  line = "RESERVE 7 60000 RANGE x * KEY RANGE KEY y KEY KEY"
  :reserve(id, wanted) = parse(line) else panic("it's a reservation")
  expect id == 7 and wanted.duration == 1m
  expect wanted.keys.ranges == [range_of("KEY"), range_of("RANGE"), KeyRange { start: "x" }]
}

test "a key keeps its bytes" {
  printable = List.filled_by(94, i => u8('!' + i)).into_text() else panic("it's ASCII")
  word = each(printable, "É", "e\u{301}", "\u{a0}", "%41", "**")
  expect parse_key(word) == word
}

test "a key may have 1,024 bytes" {
  expect parse_key("k".repeat(1_024)).size == 1_024
  expect parse_key("k".repeat(1_025)) fails :bad
}

expect parse_range("*", "b") == KeyRange { end: "b" }
expect parse_range("b", "*") == KeyRange { start: "b" }
expect parse("FETCH 0 WAIT 60000") == :fetch(0, 1m)
expect parse("FETCH 0 WAIT 60001") fails :bad
expect parse("") fails :unknown
expect parse([0xff]) fails :unknown
