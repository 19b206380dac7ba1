// A transaction's verdict, and asking for it again.
import tasks
import server/scenarios { set_disk_fault, wait, write_bytes }
import ./helpers {
  connect, expect_replies, lose_power_and_restart, reconnect_all, replicas, send, with_server,
}

with scenarios

// ## A first try

test "commits are numbered in order, and the numbers outlast a power failure" {
  with_server(() => {
    expect send("east", "CERTIFY 1 0 WRITE a") == "COMMITTED 1"
    expect send("west", "CERTIFY 1 0 WRITE b DATA b=1") == "COMMITTED 2"

    lose_power_and_restart()
    expect send("east", "CERTIFY 2 3 WRITE a") == "REFUSED too_new 2"
    expect send("east", "CERTIFY 3 2 WRITE a") == "COMMITTED 3"
  })
}

test "when replicas update one key at once, only one of them commits" {
  with_server(() => {
    replies = simulate(only: [], () => {
      tasks.map(replicas, replica => send(replica, "CERTIFY 7 0 READ a WRITE a"))
    })

    winner = replies.find("COMMITTED 1") else panic("nobody committed")
    expect replies.count(reply => reply == "CONFLICT 1 {replicas[winner]} 7 a") == 2
  })
}

test "a new key inside a range that was read is a conflict, even after a power failure" {
  with_server(() => {
    expect send("east", "CERTIFY 5 0 RANGE room/9 room/: WRITE room/930") == "COMMITTED 1"
    lose_power_and_restart()
    expect send("west", "CERTIFY 1 0 RANGE room/9 room/: WRITE room/945")
      == "CONFLICT 1 east 5 room/930"
    expect send("west", "CERTIFY 2 1 RANGE room/9 room/: WRITE room/945") == "COMMITTED 2"
  })
}

test "a transaction that can't be saved takes no number" {
  with_server(() => {
    set_disk_fault(:full)
    expect send("east", "CERTIFY 1 0 WRITE a") == "ERR full"
    set_disk_fault(:ok)
    expect send("east", "CERTIFY 1 0 WRITE a") == "COMMITTED 1"
  })
}

test "a transaction whose sync fails may have been saved, so its replica is told to ask again" {
  with_server(() => {
    set_disk_fault(:error)
    expect send("east", "CERTIFY 1 0 WRITE a") == "ERR unsure"
    set_disk_fault(:ok)
    wait(5s)
    expect send("east", "CERTIFY 1 0 WRITE a") == "COMMITTED 1"
    expect send("west", "FETCH 0") == "COMMITS 1 1\n1 east 1 AFTER 0 WRITE a"
  })
}

test "numbers may have leading zeros, an id may be the largest, and a commit may write nothing" {
  with_server(members: ["east", "west"], () => {
    expect_replies([
      ("east", "CERTIFY 007 00 READ a", "COMMITTED 1"),
      ("east", "CERTIFY 7 0 READ a", "COMMITTED 1"),
      ("east", "CERTIFY 9223372036854775807 1 DATA x", "COMMITTED 2"),
    ])
    expect send("north", "FETCH 0") == """
      COMMITS 2 2
      1 east 7 AFTER 0
      2 east 9223372036854775807 AFTER 0 DATA x
      """
    expect send("north", "STATUS") == "STATUS 2 0 2\neast 0\nwest 0"
  })
}

// ## Asking again

test "asking again gets the same verdict, whatever has happened since" {
  with_server(() => {
    questions = [
      ("CERTIFY 1 0 READ a WRITE a", "COMMITTED 1"),
      ("CERTIFY 2 0 READ a", "CONFLICT 1 east 1 a"),
      ("CERTIFY 3 2 READ a", "REFUSED too_new 1"),
    ]
    for (request, verdict) in questions { expect send("east", request) == verdict }

    expect send("west", "CERTIFY 1 1 WRITE a") == "COMMITTED 2"
    lose_power_and_restart()
    for (request, verdict) in questions { expect send("east", request) == verdict }
  })
}

test "an id can't be used for a different transaction" {
  with_server(() => {
    expect send("east", "CERTIFY 1 0 READ a RANGE c e WRITE b DATA x") == "COMMITTED 1"
    for different in [
      "1 READ a RANGE c e WRITE b DATA x",
      "0 READ b RANGE c e WRITE a DATA x",
      "0 READ a RANGE c * WRITE b DATA x",
      "0 READ a RANGE * e WRITE b DATA x",
      "0 READ a RANGE c e WRITE b DATA y",
      "0 READ a RANGE c e WRITE b",
    ] {
      expect send("east", "CERTIFY 1 {different}") == "ERR id_reused"
    }

    reworded = "CERTIFY 1 0 WRITE b RANGE d e READ a RANGE c d READ a DATA x"
    expect send("east", reworded) == "COMMITTED 1"
  })
}

test "a forgotten id is never certified again" {
  with_server(() => {
    expect send("east", "CERTIFY 1 0 WRITE a") == "COMMITTED 1"
    expect send("east", "CERTIFY 3 0 WRITE a") == "COMMITTED 2"
    for request in ["FORGET 2", "FORGET 1"] { expect send("east", request) == "OK" }

    lose_power_and_restart()
    expect send("east", "CERTIFY 1 0 WRITE a") == "ERR forgotten"
    expect send("east", "CERTIFY 2 0 WRITE a") == "ERR forgotten"
    expect send("east", "CERTIFY 3 0 WRITE a") == "COMMITTED 2"
    expect send("west", "CERTIFY 1 0 WRITE a") == "COMMITTED 3"
  })
}

test "a retry that races the first try commits once" {
  with_server(() => {
    connect("retry", "east")
    replies = simulate(only: [], () => {
      tasks.map(["east", "retry"], connection => send(connection, "CERTIFY 1 0 WRITE a"))
    })

    expect replies == ["COMMITTED 1", "COMMITTED 1"]
    expect send("east", "CERTIFY 2 0 WRITE a") == "COMMITTED 2"
  })
}

test "a retry isn't given a verdict that the first try has yet to save" {
  with_server(() => {
    connect("retry", "east")
    set_disk_fault(:slow(20s))
    for connection in ["east", "retry"] {
      expect write_bytes(connection, "CERTIFY 1 0 WRITE a\n", 1s).bytes().is_empty()
    }

    for connection in ["east", "retry"] {
      expect write_bytes(connection, "", 1m).bytes() == "COMMITTED 1\n"
    }
  })
}

// This runs many times, each with a different fault inside `simulate`: a crash, a power loss, a
// full disk or a failed sync, at each write and sync in turn.
test "whatever fails, a verdict that was given stands, and one of two rivals commits" {
  with_server(() => {
    request = "CERTIFY 1 0 READ a WRITE a"
    rivals = ["east", "west"]
    first_replies = simulate(() => tasks.map(rivals, replica => send(replica, request)))

    reconnect_all()
    verdicts = tasks.map(rivals, replica => send(replica, request))
    expect verdicts == ["COMMITTED 1", "CONFLICT 1 east 1 a"]
      or verdicts == ["CONFLICT 1 west 1 a", "COMMITTED 1"]
    for i, reply in first_replies {
      expect reply == verdicts[i] or reply is "" | "ERR full" | "ERR unsure"
    }

    lose_power_and_restart()
    expect tasks.map(rivals, replica => send(replica, request)) == verdicts
    expect send("north", "CERTIFY 1 0 WRITE b") == "COMMITTED 2"
  })
}
