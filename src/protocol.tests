test "a malformed transaction is refused whole" {
  line = each(
    "CERTIFY",
    "CERTIFY 1",
    "CERTIFY 0 0",
    "CERTIFY 1 -1",
    "CERTIFY 1 9223372036854775808",
    "CERTIFY 1 0 WRITE",
    "CERTIFY 1 0 WRITE a ",
    "CERTIFY 1 0 WRITE  a",
    "CERTIFY 1 0 WRITE a\rb",
    "CERTIFY 1 0 ERASE a",
    "CERTIFY 1 0 READ *",
    "CERTIFY 1 0 RANGE a",
    "CERTIFY 1 0 RANGE a a",
    "CERTIFY 1 0 RANGE b a",
    "CERTIFY 1 0 DATA ",
    "CERTIFY 1 0 DATA x WRITE a",
  )
  expect parse(line) fails :bad
}

test "a key may have 1,024 bytes" {
  expect parse_key("k".repeat(1_024)).size == 1_024
  expect parse_key("k".repeat(1_025)) fails :bad
}

expect parse_range("*", "b") == KeyRange { end: "b" }
expect parse_range("b", "*") == KeyRange { start: "b" }
expect parse("FETCH 0 WAIT 60000") == :fetch(0, 1m)
expect parse("FETCH 0 WAIT 60001") fails :bad
expect parse("") fails :unknown
expect parse([0xff]) fails :unknown
