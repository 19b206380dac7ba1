// Adding keys to a reservation, by EXTEND.
import tasks
import server/scenarios { wait }
import ./helpers {
  ask_after_power_loss, expect_replies, kill_and_restart, lose_power_and_restart, replicas,
  reservation_row_counts, send, with_server,
}

with scenarios

// ## Adding keys

// East's job 1 reserves an order at position 1. West makes commit 2, and then the job adds its
// stock and its lines.
fn reserve_order_and_stock() {
  expect_replies([
    ("west", "CERTIFY 1 0 WRITE stock/7", "COMMITTED 1"),
    ("east", "RESERVE 1 60000 KEY order/1", "RESERVED 1"),
    ("west", "CERTIFY 2 1 WRITE seat/4", "COMMITTED 2"),
    ("east", "EXTEND 1 KEY stock/7 RANGE line/a line/f", "RESERVED 1"),
  ])
}

test "added keys are reserved beside the first" {
  with_server(() => {
    reserve_order_and_stock()
    for key in ["stock/7", "line/b", "order/1"] {
      expect send("west", "CERTIFY 3 2 WRITE {key}") == "BLOCKED east 1"
    }
  })
}

test "an EXTEND that's blocked adds none of its keys" {
  with_server(() => {
    reserve_order_and_stock()
    expect_replies([
      ("west", "RESERVE 4 60000 KEY stock/9", "RESERVED 2"),
      ("east", "EXTEND 1 KEY stock/8 KEY stock/9", "BLOCKED west 4"),
      ("west", "CERTIFY 3 2 WRITE stock/8", "COMMITTED 3"),
      ("west", "EXTEND 4 RANGE order/ order0", "BLOCKED east 1"),
    ])
  })
}

test "added keys may overlap the reservation's own" {
  with_server(() => {
    reserve_order_and_stock()
    expect send("east", "EXTEND 1 RANGE line/c line/m KEY order/1") == "RESERVED 1"
    expect send("west", "CERTIFY 5 2 WRITE line/k") == "BLOCKED east 1"
  })
}

test "added keys outlast a crash, and can be added again" {
  with_server(() => {
    reserve_order_and_stock()
    expect send("east", "EXTEND 1 RANGE line/c line/m KEY order/1") == "RESERVED 1"
    kill_and_restart()
    expect_replies([
      ("west", "CERTIFY 5 2 WRITE line/k", "BLOCKED east 1"),
      ("east", "EXTEND 1 KEY stock/7 RANGE line/a line/f", "RESERVED 1"),
    ])
  })
}

test "a repeated RESERVE is compared with the added keys too" {
  with_server(() => {
    reserve_order_and_stock()
    expect send("east", "EXTEND 1 RANGE line/c line/m KEY order/1") == "RESERVED 1"
    if each(true, false) { kill_and_restart() }
    expect_replies([
      ("east", "RESERVE 1 60000 KEY order/1", "ERR id_reused"),
      ("east", "RESERVE 1 60000 KEY order/1 KEY stock/7 RANGE line/a line/m", "RESERVED 1"),
    ])
  })
}

test "the job commits, which frees all of its keys" {
  with_server(() => {
    reserve_order_and_stock()
    expect send("east", "EXTEND 1 RANGE line/c line/m KEY order/1") == "RESERVED 1"
    if each(true, false) { kill_and_restart() }
    expect_replies([
      ("east", "CERTIFY 1 1 READ order/1 READ stock/7 WRITE stock/7", "COMMITTED 3"),
      ("west", "CERTIFY 5 2 WRITE line/k", "COMMITTED 4"),
      ("east", "EXTEND 1 KEY x", "ERR not_reserved"),
    ])
  })
}

test "adding keys adds no time" {
  with_server(() => {
    expect send("east", "RESERVE 2 2000 KEY a") == "RESERVED 0"
    wait(1.2s)
    expect send("east", "EXTEND 2 KEY b") == "RESERVED 0"
    wait(1.2s)
    expect send("east", "EXTEND 2 KEY c") == "ERR not_reserved"
    expect send("west", "CERTIFY 6 0 WRITE a WRITE b WRITE c") == "COMMITTED 1"
  })
}

test "keys can't be added to another replica's reservation, or to a forgotten one" {
  with_server(() => {
    expect_replies([
      ("west", "RESERVE 4 60000 KEY stock/9", "RESERVED 0"),
      ("east", "EXTEND 4 KEY x", "ERR not_reserved"),
      ("west", "FORGET 4", "OK"),
      ("west", "EXTEND 4 KEY x", "ERR not_reserved"),
    ])
  })
}

test "a malformed EXTEND is turned down" {
  with_server(() => {
    expect send("west", "RESERVE 4 60000 KEY stock/9") == "RESERVED 0"
    for rest in ["4", "0 KEY x", "4 100 KEY x", "4 WRITE x", "4 RANGE k k"] {
      expect send("west", "EXTEND {rest}") == "ERR bad"
    }
  })
}

test "when two jobs block each other, the one that gives way lets the other go on" {
  with_server(() => {
    expect_replies([
      ("east", "RESERVE 1 60000 KEY a", "RESERVED 0"),
      ("west", "RESERVE 1 60000 KEY b", "RESERVED 0"),
      ("east", "EXTEND 1 KEY b", "BLOCKED west 1"),
      ("west", "EXTEND 1 KEY a", "BLOCKED east 1"),
      ("west", "RELEASE 1", "OK"),
      ("east", "EXTEND 1 KEY b", "RESERVED 0"),
    ])
  })
}

test "a large reservation that has just ended isn't in the way of added keys" {
  with_server(() => {
    keys = List.filled_by(4_500, i => " KEY {i}").join("")
    expect send("east", "RESERVE 1 60000{keys}") == "RESERVED 0"
    expect send("east", "RESERVE 2 60000 KEY a") == "RESERVED 0"
    expect send("east", "RELEASE 1\nEXTEND 2 RANGE * *") == "OK\nRESERVED 0"
    wait(2s)
    expect reservation_row_counts() == [1, 1]
    expect send("west", "CERTIFY 1 0 WRITE 999") == "BLOCKED east 2"
  })
}

// ## The position

test "a job that adds a key which has been written since is told where it can commit from" {
  with_server(() => {
    expect_replies([
      ("east", "RESERVE 1 60000 KEY order/1", "RESERVED 0"),
      ("west", "CERTIFY 1 0 WRITE stock/7", "COMMITTED 1"),
      ("west", "CERTIFY 2 1 WRITE seat/4", "COMMITTED 2"),
      ("east", "EXTEND 1 KEY stock/7", "RESERVED 1"),
    ])

    lose_power_and_restart()
    expect_replies([
      ("east", "EXTEND 1 KEY stock/7", "RESERVED 1"),
      ("east", "RESERVE 1 60000 KEY order/1 KEY stock/7", "RESERVED 1"),
      ("east", "CERTIFY 1 1 READ order/1 READ stock/7 WRITE stock/7", "COMMITTED 3"),
    ])
  })
}

test "the server goes by the snapshot that it's given, even for a key that wasn't reserved" {
  with_server(() => {
    expect_replies([
      ("east", "RESERVE 1 60000 KEY order/1", "RESERVED 0"),
      ("west", "CERTIFY 1 0 WRITE rate DATA 2", "COMMITTED 1"),
      ("west", "CERTIFY 2 1 WRITE stock/7", "COMMITTED 2"),
      ("east", "EXTEND 1 KEY stock/7", "RESERVED 2"),
      ("east", "CERTIFY 1 2 READ order/1 READ rate READ stock/7 WRITE stock/7", "COMMITTED 3"),
    ])
  })
}

// ## Races and faults

test "of jobs that add one key at once, one gets it and the others add nothing" {
  with_server(() => {
    for replica in replicas {
      expect send(replica, "RESERVE 7 60000 KEY {replica}") == "RESERVED 0"
    }

    replies = simulate(only: [], () => {
      tasks.map(replicas, replica => send(replica, "EXTEND 7 KEY {replica}/2 KEY z"))
    })

    winner = replies.find("RESERVED 0") else panic("nobody got it")
    expect replies.count(reply => reply == "BLOCKED {replicas[winner]} 7") == 2
    for i, replica in replicas {
      keys = if i == winner { "KEY {replica} KEY {replica}/2 KEY z" } else { "KEY {replica}" }
      expect send(replica, "RESERVE 7 60000 {keys}") == "RESERVED 0"
    }
  })
}

test "a write that races the adding of its key is either blocked, or is at or before the position" {
  with_server(() => {
    expect send("east", "RESERVE 1 60000 KEY a") == "RESERVED 0"
    replies = simulate(only: [], () => {
      tasks.all(() => send("east", "EXTEND 1 KEY b"), () => send("west", "CERTIFY 1 0 WRITE b"))
    })

    expect replies == ("RESERVED 0", "BLOCKED east 1") or replies == ("RESERVED 1", "COMMITTED 1")
  })
}

test "whatever fails, keys that were heard of stay added, and those turned away aren't" {
  set_time_limit(120s)
  with_server(() => {
    expect send("east", "RESERVE 1 60000 RANGE b d") == "RESERVED 0"
    expect send("west", "CERTIFY 1 0 WRITE e") == "COMMITTED 1"
    simulate(() => {
      reply = send("east", "EXTEND 1 RANGE a c KEY e")

      // The reservation either has all of the keys at the new position, or is just as it was.
      (question, if_added, if_not) = each(
        ("RESERVE 1 60000 RANGE a d KEY e", "RESERVED 1", "ERR id_reused"),
        ("RESERVE 1 60000 RANGE b d", "ERR id_reused", "RESERVED 0"),
        ("CERTIFY 2 1 WRITE e", "BLOCKED east 1", "COMMITTED 2"),
      )
      outcome = ask_after_power_loss("east", question) else return
      expect match reply {
        "RESERVED 1" => outcome == if_added
        "ERR full" => outcome == if_not
        else => reply is "" | "ERR unsure" and (outcome == if_added or outcome == if_not)
      }
    })
  })
}
