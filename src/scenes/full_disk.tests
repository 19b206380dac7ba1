// Filling a small disk, and making room on it again.
import tasks
import server/scenarios { becomes_true, main_host, wait }
import ./helpers {
  ask_after_power_loss, expect_replies, kill_and_restart, lose_power_and_restart, reconnect_all,
  replicas, send, with_server,
}

with scenarios

// Runs the scenario with only this many bytes for the server's files to grow by.
fn with_small_disk(bytes: Int, scenario: fn()) {
  with_server(() => {
    expect send("north", "LEAVE") == "OK"
    main_host().edit_disk(disk => { disk.free_bytes = bytes })
    scenario()
  })
}

// Returns clauses whose keys are different for each id.
fn new_keys(clause: Str, id: Int, count: Int, key_size: Int) -> Text {
  List.filled_by(count, i => " {clause} {(id * count + i).zero_pad(key_size)}").join("")
}

// East commits transactions that each write this many new keys, until the disk is full. Returns the
// head.
fn fill_with_keys(count: Int, key_size: Int) -> Int {
  var head = 0
  loop {
    reply = send("east", "CERTIFY {head + 1} {head}{new_keys("WRITE", head, count, key_size)}")
    if reply == "ERR full" { return head }
    head += 1
    expect reply == "COMMITTED {head}"
  }
}

test "once the history has filled the disk, catching up and forgetting cure it" {
  with_small_disk(8_000_000, () => {
    head = fill_with_keys(100, key_size: 200)
    for replica in ["east", "west"] { expect send(replica, "ACK {head}") == "OK" }
    wait(5s)
    expect send("east", "FORGET {head}") == "OK"
    request = "CERTIFY {head + 1} {head} WRITE a"
    expect becomes_true(2m, () => send("east", request) == "COMMITTED {head + 1}")
  })
}

// Each way in which requests can take up the disk.
type Load = short_keys | long_keys | same_keys | payloads | conflicts | reservations | added_keys

const long_key: Text = "k".repeat(1_024)

// East's request with this id, from 3 up, and its reply if there's room. By then east has written
// `long_key` in commit 1, and has a reservation with the id 2.
fn Load.step(self, id: Int) -> (Text, Text) {
  committed = "COMMITTED {id - 1}"
  match self {
    :short_keys => ("CERTIFY {id} 1{new_keys("WRITE", id, 500, key_size: 40)}", committed)
    :long_keys => ("CERTIFY {id} 1{new_keys("WRITE", id, 20, key_size: 1_024)}", committed)
    :same_keys => ("CERTIFY {id} 1{new_keys("WRITE", 0, 50, key_size: 1_024)}", committed)
    :payloads => ("CERTIFY {id} 1 DATA {"x".repeat(50_000)}", committed)
    :conflicts => ("CERTIFY {id} 0 READ {long_key}", "CONFLICT 1 east 1 {long_key}")
    :reservations => ("RESERVE {id} 60000{new_keys("KEY", id, 20, key_size: 1_024)}", "RESERVED 1")
    :added_keys => ("EXTEND 2{new_keys("KEY", id, 20, key_size: 1_024)}", "RESERVED 1")
  }
}

// East makes such requests until there's no room, while west keeps the key `held` reserved under
// the id 2. Returns the first id that east didn't use.
fn Load.fill_disk(self) -> Int {
  expect_replies([
    ("east", "CERTIFY 1 0 WRITE {long_key}", "COMMITTED 1"),
    ("east", "RESERVE 2 60000 KEY first", "RESERVED 1"),
  ])

  var id = 3
  loop {
    if id % 100 == 3 {  // That many requests take 10 seconds.
      expect send("west", "RELEASE 2\nRESERVE 2 60000 KEY held").starts_with("OK\nRESERVED ")
    }

    (request, expected) = @step(id)
    reply = send("east", request)
    if reply == "ERR full" { return id }
    expect reply == expected
    id += 1
  }
}

// West fetches every commit in order, and acknowledges each page. Returns the head.
fn catch_up_by_pages() -> Int {
  var position = 0
  loop {
    lines = send("west", "FETCH {position}").lines().map(line => Text(line))
    if lines == ["COMMITS 0 {position}"] { return position }
    expect lines.size > 1
    for line in lines[1..] {
      position += 1
      expect line.starts_with("{position} east ")
    }

    expect send("west", "ACK {position}") == "OK"
  }
}

test "whatever has filled the disk, replicas can catch up, lose nothing, and commit again" {
  set_time_limit(300s)
  with_small_disk(8_000_000, () => {
    expect send("west", "CERTIFY 1 9") == "REFUSED too_new 0"
    load = each(Load.all)
    unused = load.fill_disk()
    expect unused > 20

    loses_power = each(true, false)
    if loses_power { lose_power_and_restart() }
    (request, reply) = load.step(unused - 1)
    expect send("east", request) == reply

    expect send("east", "LEAVE") == "OK"
    head = catch_up_by_pages()
    expect head == if reply.starts_with("COMMITTED") { unused - 2 } else { 1 }
    wait(2s)
    if loses_power { lose_power_and_restart() }
    expect_replies([
      ("east", "JOIN {head}", "OK"),
      ("east", "RELEASE 2", "OK"),
      ("east", "FORGET {unused - 1}", "OK"),
    ])

    // Even the longest line fits, and what west hasn't given up is still there.
    wait(2s)
    longest = "CERTIFY {unused} {head} DATA ".pad_end(1 << 20, 'x')
    expect_replies([
      ("east", longest, "COMMITTED {head + 1}"),
      ("west", "CERTIFY 1 9", "REFUSED too_new 0"),
      ("west", "CERTIFY 3 {head} WRITE held", "BLOCKED west 2"),
    ])
  })
}

// Three of these fill a disk of 3 MB, and a sixth takes a rewrite of its log.
fn large_transaction(id: Int, snapshot: Int) -> Text {
  "CERTIFY {id} {snapshot} DATA ".pad_end(300_000, 'x')
}

test "a request that would add nothing gets its usual answer from a full disk" {
  with_small_disk(3_000_000, () => {
    expect send("west", "RESERVE 1 60000 KEY a") == "RESERVED 0"
    expect send("east", "RESERVE 9 60000 KEY b") == "RESERVED 0"
    for id in 1..=3 {
      expect send("east", large_transaction(id, 0)) == "COMMITTED {id}"
    }

    if each(true, false) { kill_and_restart() }

    keys = new_keys("KEY", 0, 200, key_size: 1_024)
    expect_replies([
      ("east", large_transaction(4, 0), "ERR full"),
      ("east", "RESERVE 4 60000{keys}", "ERR full"),
      ("east", "EXTEND 9{keys}", "ERR full"),
      ("east", "RESERVE 9 60000 KEY b", "RESERVED 0"),
      ("east", large_transaction(3, 0), "COMMITTED 3"),
      ("east", large_transaction(4, 0).replace(" DATA", " WRITE a DATA"), "BLOCKED west 1"),
      ("east", "EXTEND 9 KEY a{keys}", "BLOCKED west 1"),
      ("east", "CERTIFY 4 3 WRITE c", "COMMITTED 4"),
    ])
  })
}

test "replicas that keep up never find the disk full, though they all need room at once" {
  with_small_disk(3_000_000, () => {
    expect send("north", "JOIN 0") == "OK"
    for round in 1..=4 {
      (snapshot, head) = (3 * round - 3, 3 * round)
      replies = tasks.map(replicas, replica => send(replica, large_transaction(round, snapshot)))
      expect replies.sorted_by(reply => (reply.size, reply[..]))
        == List.filled_by(3, i => "COMMITTED {snapshot + i + 1}")
      expect tasks.map(replicas, replica => send(replica, "ACK {head}")) == ["OK", "OK", "OK"]
    }
  })
}

test "whatever fails while room is made, nothing that's still needed is lost" {
  set_time_limit(300s)
  with_small_disk(3_000_000, () => {
    for id in 1..=5 {
      expect send("east", large_transaction(id, id - 1)) == "COMMITTED {id}"
      for replica in ["east", "west"] { expect send(replica, "ACK {min(id, 2)}") == "OK" }
    }

    expect_replies([
      ("west", "RESERVE 1 60000 KEY a", "RESERVED 5"),
      ("east", "ACK 5", "OK"),
      ("east", "FORGET 1", "OK"),
    ])
    needed = send("west", "FETCH 3").lines()[1]
    simulate(() => {
      _ = send("west", "ACK 3")
      _ = send("east", large_transaction(6, 5))
      outcome = ask_after_power_loss("east", "CERTIFY 7 5 WRITE a") else return
      expect outcome == "BLOCKED west 1"
    })

    reconnect_all()
    expect send("west", "FETCH 3").lines()[1] == needed

    // A store that started on a full disk takes a while to find that it has room again.
    expect becomes_true(2m, () => send("west", "ACK 3") != "ERR full")
    expect_replies([
      ("east", large_transaction(2, 1), "COMMITTED 2"),
      ("west", "ACK 3", "OK"),
      ("east", large_transaction(6, 5), "COMMITTED 6"),
    ])
  })
}
