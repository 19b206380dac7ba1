// RESERVE, and the ways in which a reservation ends.
import tasks
import server/scenarios { becomes_true, move_clock, power_loss, set_disk_fault, wait, write_bytes }
import ./helpers {
  ask_after_power_loss, connect, expect_replies, kill_and_restart, lose_power_and_restart, replicas,
  reservation_row_counts, send, start_again, with_server,
}

with scenarios

// ## What a reservation blocks

// West makes commit 1, and then east's job 1 reserves all of the accounts and the rate.
fn reserve_accounts() {
  expect_replies([
    ("west", "CERTIFY 1 0 WRITE acct/1", "COMMITTED 1"),
    ("east", "RESERVE 1 60000 RANGE acct/ acct0 KEY rate", "RESERVED 1"),
  ])
}

test "a reservation blocks only writes inside it" {
  with_server(() => {
    reserve_accounts()
    expect_replies([
      ("west", "CERTIFY 2 1 WRITE acct/9", "BLOCKED east 1"),
      ("west", "CERTIFY 3 1 READ acct/1 WRITE acct0", "COMMITTED 2"),
    ])
  })
}

test "a repeat or a conflict gets its verdict, though it writes a reserved key" {
  with_server(() => {
    reserve_accounts()
    expect_replies([
      ("west", "CERTIFY 1 0 WRITE acct/1", "COMMITTED 1"),
      ("west", "CERTIFY 4 0 READ acct/1 WRITE acct/1", "CONFLICT 1 west 1 acct/1"),
    ])
  })
}

test "a reservation blocks its own replica's other ids" {
  with_server(() => {
    reserve_accounts()
    expect send("east", "CERTIFY 2 1 WRITE rate") == "BLOCKED east 1"
  })
}

test "reservations may touch, but not overlap" {
  with_server(() => {
    reserve_accounts()
    expect_replies([
      ("west", "CERTIFY 3 1 WRITE acct0", "COMMITTED 2"),
      ("west", "RESERVE 5 60000 RANGE r *", "BLOCKED east 1"),
      ("west", "RESERVE 5 60000 RANGE acct0 b", "RESERVED 2"),
    ])
  })
}

test "a slow job is blocked by another's reservation like any transaction" {
  with_server(() => {
    reserve_accounts()
    expect send("west", "RESERVE 5 60000 RANGE acct0 b") == "RESERVED 1"
    if each(true, false) { kill_and_restart() }
    expect_replies([
      ("east", "CERTIFY 1 1 RANGE acct/ acct0 WRITE acct/1 WRITE audit", "BLOCKED west 5"),
      ("east", "CERTIFY 1 1 RANGE acct/ acct0 WRITE acct/1", "COMMITTED 2"),
    ])
  })
}

test "a slow job commits, and then the transaction that it blocked does" {
  with_server(() => {
    reserve_accounts()
    expect_replies([
      ("west", "CERTIFY 2 1 WRITE acct/9", "BLOCKED east 1"),
      ("west", "CERTIFY 3 1 READ acct/1 WRITE acct0", "COMMITTED 2"),
    ])

    if each(true, false) { kill_and_restart() }
    expect_replies([
      ("east", "CERTIFY 1 1 RANGE acct/ acct0 WRITE acct/1", "COMMITTED 3"),
      ("west", "CERTIFY 2 1 WRITE acct/9", "COMMITTED 4"),
    ])
    expect send("west", "FETCH 2") == """
      COMMITS 2 4
      3 east 1 AFTER 1 WRITE acct/1
      4 west 2 AFTER 0 WRITE acct/9
      """
  })
}

test "a reservation outlasts a crash" {
  with_server(() => {
    reserve_accounts()
    kill_and_restart()
    expect send("west", "CERTIFY 2 1 WRITE acct/9") == "BLOCKED east 1"
  })
}

test "a reservation holds no history back" {
  with_server(members: ["east", "west"], () => {
    expect_replies([
      ("east", "RESERVE 1 60000 KEY a", "RESERVED 0"),
      ("west", "CERTIFY 1 0 WRITE b", "COMMITTED 1"),
      ("east", "ACK 1", "OK"),
      ("west", "ACK 1", "OK"),
      ("east", "EXTEND 1 KEY b", "RESERVED 0"),
      ("west", "CERTIFY 2 1 WRITE b", "BLOCKED east 1"),
      ("east", "CERTIFY 1 0 READ b WRITE a", "REFUSED too_old 1"),
      ("west", "CERTIFY 2 1 WRITE b", "COMMITTED 2"),
    ])
  })
}

// ## Repeats, and requests that are turned down

test "a repeat changes neither the position nor the time that's left" {
  with_server(() => {
    reserve_accounts()
    expect send("west", "CERTIFY 3 1 WRITE acct0") == "COMMITTED 2"
    if each(true, false) { kill_and_restart() }
    expect send("east", "RESERVE 1 1 KEY rate RANGE acct/ acct0") == "RESERVED 1"
    wait(50ms)
    expect send("west", "CERTIFY 2 1 WRITE acct/9") == "BLOCKED east 1"
  })
}

test "a repeat may be split up, and ranges overlap even where there's no key" {
  with_server(members: ["east", "west"], () => {
    expect_replies([
      ("east", "RESERVE 1 60000 RANGE a m", "RESERVED 0"),
      ("east", "RESERVE 1 60000 RANGE f m KEY c RANGE a f", "RESERVED 0"),
      ("east", "RESERVE 2 60000 RANGE * !", "RESERVED 0"),
      ("west", "RESERVE 1 60000 RANGE * #", "BLOCKED east 2"),
    ])
  })
}

test "an id can't be reserved if it has a verdict, or a reservation of other keys" {
  with_server(() => {
    reserve_accounts()
    expect send("west", "CERTIFY 4 0 READ acct/1") == "CONFLICT 1 west 1 acct/1"
    if each(true, false) { kill_and_restart() }
    expect_replies([
      ("west", "RESERVE 4 60000 KEY z", "ERR id_reused"),
      ("east", "RESERVE 1 60000 KEY rate", "ERR id_reused"),
    ])
  })
}

test "a malformed RESERVE or RELEASE is turned down" {
  with_server(() => {
    for rest in ["0 KEY k", "60001 KEY k", "100", "100 WRITE k", "100 RANGE k k"] {
      expect send("east", "RESERVE 9 {rest}") == "ERR bad"
    }

    expect send("east", "RELEASE 0") == "ERR bad"
  })
}

// ## Ending

test "a replica releases only its own reservation" {
  with_server(() => {
    expect send("west", "RESERVE 5 60000 RANGE acct0 b") == "RESERVED 0"
    if each(true, false) { kill_and_restart() }
    expect_replies([
      ("east", "RELEASE 5", "OK"),
      ("east", "CERTIFY 2 0 WRITE audit", "BLOCKED west 5"),
      ("west", "RELEASE 5", "OK"),
      ("east", "CERTIFY 2 0 WRITE audit", "COMMITTED 1"),
    ])
  })
}

test "a reservation whose time has run out protects nothing" {
  with_server(() => {
    expect send("east", "RESERVE 3 1000 KEY k") == "RESERVED 0"
    expect send("west", "CERTIFY 6 0 WRITE k") == "BLOCKED east 3"
    wait(1.5s)
    expect send("west", "CERTIFY 6 0 WRITE k") == "COMMITTED 1"
    expect send("east", "CERTIFY 3 0 READ k WRITE k") == "CONFLICT 1 west 6 k"
  })
}

test "forgetting an id ends its reservation" {
  with_server(() => {
    expect_replies([
      ("east", "RESERVE 4 60000 RANGE * *", "RESERVED 0"),
      ("east", "FORGET 4", "OK"),
      ("east", "RESERVE 4 60000 RANGE * *", "ERR forgotten"),
      ("west", "RESERVE 7 60000 KEY k", "RESERVED 0"),
    ])
  })
}

test "leaving ends a replica's reservations" {
  with_server(() => {
    expect_replies([
      ("west", "RESERVE 7 60000 KEY k", "RESERVED 0"),
      ("west", "LEAVE", "OK"),
      ("west", "RESERVE 7 60000 KEY k", "ERR not_joined"),
      ("east", "CERTIFY 5 0 WRITE k", "COMMITTED 1"),
    ])
  })
}

test "joining again keeps a reservation, but not after leaving" {
  with_server(members: ["east", "west"], () => {
    expect_replies([
      ("east", "RESERVE 1 60000 KEY a", "RESERVED 0"),
      ("east", "JOIN 0", "OK"),
      ("west", "CERTIFY 1 0 WRITE a", "BLOCKED east 1"),
      ("east", "LEAVE", "OK"),
      ("east", "JOIN 0", "OK"),
    ])

    kill_and_restart()
    expect_replies([
      ("east", "EXTEND 1 KEY b", "ERR not_reserved"),
      ("east", "RESERVE 1 60000 KEY b", "RESERVED 0"),
      ("west", "CERTIFY 1 0 WRITE a", "COMMITTED 1"),
      ("west", "CERTIFY 2 1 WRITE b", "BLOCKED east 1"),
    ])
  })
}

test "a large reservation that has just ended is in nobody's way" {
  with_server(() => {
    keys = List.filled_by(4_500, i => " KEY {i}").join("")
    expect send("east", "RESERVE 1 60000{keys}") == "RESERVED 0"
    expect send("east", "RELEASE 1\nRESERVE 2 60000 RANGE * *") == "OK\nRESERVED 0"
    wait(2s)
    expect reservation_row_counts() == [1, 1]
    expect send("west", "CERTIFY 1 0 WRITE 999") == "BLOCKED east 2"
  })
}

test "however a reservation ends, its rows are removed, and no other's are" {
  with_server(() => {
    expect send("west", "RESERVE 1 60000 KEY w") == "RESERVED 0"
    expect send("east", "RESERVE 1 10000 KEY a RANGE c e") == "RESERVED 0"
    wait(2s)
    expect reservation_row_counts() == [2, 3]
    expect send("east", "EXTEND 1 KEY b RANGE d f") == "RESERVED 0"
    expect reservation_row_counts() == [2, 4]

    match each("CERTIFY 1 0", "CERTIFY 1 9", "RELEASE 1", "FORGET 1", "LEAVE", "") {
      "" => wait(8s)
      request => _ = send("east", request)
    }

    expect send("east", "EXTEND 1 KEY a") == "ERR not_reserved"
    expect becomes_true(1.5s, () => reservation_row_counts() == [1, 1])
    expect send("north", "CERTIFY 1 0 WRITE a WRITE w") == "BLOCKED west 1"
  })
}

// ## The clock

test "a reservation's time runs while the server is down" {
  with_server(() => {
    expect send("east", "RESERVE 1 20000 KEY a") == "RESERVED 0"
    expect send("east", "RESERVE 2 40000 KEY b") == "RESERVED 0"
    power_loss()
    wait(30s)
    start_again()
    expect send("west", "CERTIFY 1 0 WRITE b") == "BLOCKED east 2"
    expect send("west", "CERTIFY 2 0 WRITE a") == "COMMITTED 1"
    wait(10s)
    expect send("west", "CERTIFY 1 0 WRITE b") == "COMMITTED 2"
  })
}

test "setting the clock forward ends a reservation, and setting it back doesn't revive it" {
  with_server(() => {
    expect send("east", "RESERVE 1 60000 KEY a KEY b") == "RESERVED 0"
    move_clock(1h)
    expect send("west", "CERTIFY 1 0 WRITE a") == "COMMITTED 1"
    if each(true, false) { lose_power_and_restart() }
    move_clock(-1h)
    expect send("west", "CERTIFY 2 0 WRITE b") == "COMMITTED 2"
  })
}

test "setting the clock back an hour doesn't add an hour to a reservation" {
  with_server(() => {
    expect send("east", "RESERVE 1 10000 KEY a") == "RESERVED 0"
    move_clock(-1h)
    wait(9s)
    expect send("west", "CERTIFY 1 0 WRITE a") == "BLOCKED east 1"
    wait(2s)
    expect send("west", "CERTIFY 1 0 WRITE a") == "COMMITTED 1"
  })
}

// ## Races and faults

test "of replicas that reserve one key at once, one gets it and the others are told who" {
  with_server(() => {
    replies = simulate(only: [], () => {
      tasks.map(replicas, replica => send(replica, "RESERVE 7 60000 KEY a"))
    })

    winner = replies.find("RESERVED 0") else panic("nobody got it")
    expect replies.count(reply => reply == "BLOCKED {replicas[winner]} 7") == 2
  })
}

test "a write that races a reservation is either blocked, or is at or before its position" {
  with_server(() => {
    replies = simulate(only: [], () => {
      tasks.all(
        () => send("east", "RESERVE 1 60000 KEY a"),
        () => send("west", "CERTIFY 1 0 WRITE a"),
      )
    })

    expect replies == ("RESERVED 0", "BLOCKED east 1") or replies == ("RESERVED 1", "COMMITTED 1")
  })
}

test "nobody hears of a reservation, or of its end, until that's on disk" {
  with_server(() => {
    connect("retry", "east")
    expect send("east", "RESERVE 2 60000 KEY b") == "RESERVED 0"
    (request, question, answer) = each(
      ("RESERVE 1 60000 KEY a", "RESERVE 1 60000 KEY a", "RESERVED 0"),
      ("RESERVE 1 60000 KEY a", "RESERVE 1 60000 KEY c", "ERR id_reused"),
      ("RESERVE 1 60000 KEY a", "RESERVE 3 60000 KEY a", "BLOCKED east 1"),
      ("RESERVE 1 60000 KEY a", "CERTIFY 3 0 WRITE a", "BLOCKED east 1"),
      ("EXTEND 2 KEY a", "EXTEND 2 KEY a", "RESERVED 0"),
      ("EXTEND 2 KEY a", "CERTIFY 3 0 WRITE a", "BLOCKED east 2"),
      ("RELEASE 2", "EXTEND 2 KEY a", "ERR not_reserved"),
      ("RELEASE 2", "RELEASE 2", "OK"),
    )
    set_disk_fault(:slow(20s))
    expect write_bytes("east", "{request}\n", 1s).bytes().is_empty()
    expect write_bytes("retry", "{question}\n", 1s).bytes().is_empty()
    expect write_bytes("retry", "", 1m).bytes() == "{answer}\n"
  })
}

test "whatever fails, a reservation that was heard of stands" {
  with_server(() => {
    rivals = ["east", "west"]
    simulate(() => {
      replies = tasks.map(rivals, replica => send(replica, "RESERVE 1 60000 KEY a"))
      outcome = ask_after_power_loss("north", "CERTIFY 1 0 WRITE a") else return
      expect outcome is "COMMITTED 1" | "BLOCKED east 1" | "BLOCKED west 1"
      for i, reply in replies {
        expect match reply {
          "RESERVED 0" => outcome == "BLOCKED {rivals[i]} 1"
          "ERR full" => outcome != "BLOCKED {rivals[i]} 1"
          "" | "ERR unsure" => true
          else => reply == "BLOCKED {rivals[1 - i]} 1" and outcome == reply
        }
      }
    })
  })
}

test "whatever fails, a reservation whose end was heard of blocks nobody" {
  set_time_limit(120s)
  with_server(() => {
    expect send("east", "RESERVE 1 60000 KEY a") == "RESERVED 0"
    (request, ended) = each(("RELEASE 1", "RESERVED 0"), ("CERTIFY 1 0 WRITE a", "RESERVED 1"))
    simulate(() => {
      reply = send("east", request)
      outcome = ask_after_power_loss("west", "RESERVE 1 60000 KEY a") else return
      expect match reply {
        "OK" | "COMMITTED 1" => outcome == ended
        "ERR full" => outcome == "BLOCKED east 1"
        else => reply is "" | "ERR unsure" and (outcome == ended or outcome == "BLOCKED east 1")
      }
    })
  })
}

test "a reservation that can't be saved blocks nobody" {
  with_server(() => {
    set_disk_fault(:full)
    expect send("east", "RESERVE 1 60000 KEY a") == "ERR full"
    set_disk_fault(:ok)
    expect send("west", "CERTIFY 1 0 WRITE a") == "COMMITTED 1"
  })
}
