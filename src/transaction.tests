import codec

expect Transaction(0, writes: ["b", "a", "b"]).writes == ["a", "b"]

test "fingerprints stay the same from one release to the next" {
  transaction = Transaction(7, ["a"], [KeyRange { start: "b" }], ["c"], "d")
  expect codec.hex(transaction.fingerprint())
    == "e7a273bb3a3018884a1a39adbfb87a7a9040c9a421128eb07bc4690968638c0a"
}
