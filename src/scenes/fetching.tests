// Fetching commits, and waiting for them.
import tasks
import server/scenarios { set_disk_fault, wait, write_bytes }
import ./helpers { lose_power_and_restart, replicas, send, with_server }

with scenarios

test "every replica fetches the same commits, with their hints, and no rejected transaction" {
  with_server(() => {
    expect send("east", "CERTIFY 1 0 WRITE b WRITE a DATA a=1,b=1") == "COMMITTED 1"
    expect send("west", "CERTIFY 1 0 READ a WRITE c") == "CONFLICT 1 east 1 a"
    expect send("west", "CERTIFY 2 0 WRITE c") == "COMMITTED 2"
    expect send("north", "CERTIFY 1 2 READ c WRITE a") == "COMMITTED 3"

    lose_power_and_restart()
    for replica in replicas {
      expect send(replica, "FETCH 0") == """
        COMMITS 3 3
        1 east 1 AFTER 0 WRITE a WRITE b DATA a=1,b=1
        2 west 2 AFTER 0 WRITE c
        3 north 1 AFTER 1 WRITE a
        """
    }

    expect send("east", "FETCH 3") == "COMMITS 0 3"
    expect send("east", "FETCH 4") == "ERR too_new"
  })
}

test "a commit can't be fetched until it's on disk" {
  with_server(() => {
    set_disk_fault(:slow(2s))
    replies = tasks.all(
      () => send("east", "CERTIFY 1 0 WRITE a"),
      () => {
        wait(1s)
        send("west", "FETCH 0")
      },
    )
    expect replies == ("COMMITTED 1", "COMMITS 0 0")
  })
}

test "whatever fails, a commit that was fetched stands, and one that was turned away isn't there" {
  with_server(() => {
    (fetched, reply) = simulate(() => {
      tasks.all(() => send("west", "FETCH 0 WAIT 5000"), () => send("east", "CERTIFY 1 0 WRITE a"))
    })

    // Nothing is sent again, since that would put back a commit that had been lost.
    lose_power_and_restart()
    saved = send("north", "FETCH 0")
    (empty, committed) = ("COMMITS 0 0", "COMMITS 1 1\n1 east 1 AFTER 0 WRITE a")
    expect fetched == "" or fetched == empty or (fetched == committed and saved == committed)
    match reply {
      "COMMITTED 1" => expect saved == committed
      "ERR full" => expect saved == empty
      else => expect reply is "" | "ERR unsure" and (saved == empty or saved == committed)
    }
  })
}

test "a fetch can wait for the next commit" {
  with_server(() => {
    (fetched, _) = tasks.all(
      () => send("west", "FETCH 0 WAIT 60000"),
      () => {
        wait(2s)
        expect send("east", "CERTIFY 1 1 WRITE a") == "REFUSED too_new 0"
        wait(2s)
        expect send("east", "CERTIFY 2 0 WRITE a") == "COMMITTED 1"
      },
    )
    expect fetched == "COMMITS 1 1\n1 east 2 AFTER 0 WRITE a"
    expect send("west", "FETCH 0 WAIT 60000") == fetched
  })
}

test "a fetch stops waiting when its time is up, or the next request arrives" {
  with_server(() => {
    expect send("west", "FETCH 0 WAIT 15000") == ""
    expect write_bytes("west", "", 10s).bytes() == "COMMITS 0 0\n"

    expect send("west", "FETCH 0 WAIT 60000") == ""
    expect send("west", "ACK 0") == "COMMITS 0 0\nOK"
    expect send("west", "FETCH 1 WAIT 60000") == "ERR too_new"
  })
}
