import codec

expect Transaction(0, writes: ["b", "a", "b"]).writes == ["a", "b"]

test "fingerprints stay the same from one release to the next" {
  transaction = Transaction(7, ["a"], [KeyRange { start: "b" }], ["c"], "d")
  expect codec.hex(transaction.fingerprint())
    == "e7a273bb3a3018884a1a39adbfb87a7a9040c9a421128eb07bc4690968638c0a"
}

// The keys are long, and differ only at their ends.
fn numbered_key(number: Int) -> Key { Key("{"k".repeat(1_000)}{number.zero_pad(2)}") }

test "a change to any one key, range or payload changes the fingerprint" {
  // A transaction takes three reads, three ranges, three writes and a payload from these.
  numbers = List.filled_by(13, i => i * 2)
  var changed = copy numbers
  changed[each(0..13)] += 1

  fingerprints = [numbers, changed].map(it => {
    keys = it.map(numbered_key)
    ranges = keys[3..9].chunks(2).map(ends => KeyRange { start: ends[0], end: ends[1] })
    Transaction(0, keys[..3], ranges, keys[9..12], keys[12]).fingerprint()
  })

  expect fingerprints[0] != fingerprints[1]
}
