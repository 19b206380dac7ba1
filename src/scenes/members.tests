// Joining, acknowledging and leaving, and the trimming and sweeping that follow.
import tasks
import server/scenarios { becomes_true, send_sigterm, start, wait }
import ./helpers {
  commit_some, connect, history_row_counts, lose_power_and_restart, reconnect_all, replicas, send,
  token_of, with_server,
}

with scenarios

test "history is trimmed up to the slowest member, and an older snapshot is refused" {
  with_server(() => {
    commit_some(3)
    for replica in ["east", "west"] { expect send(replica, "ACK 3") == "OK" }
    expect send("north", "FETCH 0").starts_with("COMMITS 3 3\n")

    for request in ["ACK 2", "ACK 1"] { expect send("north", request) == "OK" }
    expect send("north", "ACK 4") == "ERR too_new"
    lose_power_and_restart()
    expect send("west", "STATUS") == "STATUS 3 2 3\neast 3\nnorth 2\nwest 3"
    expect send("north", "FETCH 1") == "ERR too_old"
    expect send("north", "FETCH 2") == "COMMITS 1 3\n3 east 3 AFTER 2 WRITE a"
    expect send("north", "CERTIFY 1 1 READ b") == "REFUSED too_old 2"
    expect send("north", "CERTIFY 2 2 READ a") == "CONFLICT 3 east 3 a"
  })
}

test "a replica that leaves holds nothing back, and can join again within the retained history" {
  with_server(() => {
    commit_some(3)
    for replica in ["east", "west"] { expect send(replica, "ACK 2") == "OK" }
    expect send("north", "LEAVE") == "OK"
    expect send("north", "STATUS") == "STATUS 2 2 3\neast 2\nwest 2"
    expect send("north", "ACK 3") == "ERR not_joined"
    expect send("north", "CERTIFY 1 3 WRITE b") == "ERR not_joined"

    expect send("north", "JOIN 1") == "ERR too_old"
    expect send("north", "JOIN 4") == "ERR too_new"
    expect send("north", "JOIN 3") == "OK"
    expect send("north", "CERTIFY 1 3 WRITE b") == "COMMITTED 4"
  })
}

test "removing a token doesn't make its replica leave" {
  with_server(members: ["east", "west"], () => {
    commit_some(1)
    send_sigterm()
    start(["TOKENS=east:{token_of("east")}"])
    expect send("new west", "HELLO {token_of("west")}") == "ERR denied"

    connect("new east", "east")
    expect send("new east", "ACK 1") == "OK"
    expect send("new east", "STATUS") == "STATUS 2 0 1\neast 1\nwest 0"
  })
}

test "a verdict outlasts the history, and its replica's leaving" {
  with_server(() => {
    commit_some(1)
    for replica in replicas { expect send(replica, "ACK 1") == "OK" }
    for request in ["ACK 1", "LEAVE", "JOIN 1"] {
      expect send("east", request) == "OK"
      wait(2s)  // The sweeper runs in this time.
      expect send("east", "CERTIFY 1 0 WRITE a") == "COMMITTED 1"
    }
  })
}

test "whatever fails, trimmed history and forgotten verdicts are removed, and nothing else is" {
  with_server(() => {
    commit_some(2)
    expect send("west", "CERTIFY 1 0 WRITE b") == "COMMITTED 3"
    for replica in ["west", "north"] { expect send(replica, "ACK 2") == "OK" }
    expect history_row_counts() == [3, 2, 3]

    requests = ["ACK 3", "FORGET 1"]
    simulate(() => {
      for request in requests { _ = send("east", request) }
      wait(2s)
    })

    reconnect_all()
    for request in requests { expect send("east", request) == "OK" }
    expect becomes_true(5s, () => history_row_counts() == [1, 1, 2])
    expect send("east", "CERTIFY 1 0 WRITE a") == "ERR forgotten"
    expect send("east", "CERTIFY 2 0 WRITE a") == "COMMITTED 2"
    expect send("north", "CERTIFY 1 2 RANGE * *") == "CONFLICT 3 west 1 b"
  })
}

test "the sweeper doesn't pause between batches, or it couldn't keep up with a busy server" {
  with_server(() => {
    writes = List.filled_by(4_001, i => " WRITE {i}").join("")
    expect send("east", "CERTIFY 1 0{writes}") == "COMMITTED 1"
    for replica in replicas { expect send(replica, "ACK 1") == "OK" }
    wait(1.5s)
    expect history_row_counts() == [0, 0, 1]
  })
}

test "whatever fails, a replica that was told that it has joined keeps its history" {
  with_server(() => {
    commit_some(1)
    for replica in ["west", "north"] { expect send(replica, "LEAVE") == "OK" }
    reply = simulate(() => send("west", "JOIN 0"))

    lose_power_and_restart()
    expect send("east", "ACK 1") == "OK"
    (left_out, joined) = ("STATUS 1 1 1\neast 1", "STATUS 2 0 1\neast 1\nwest 0")
    status = send("west", "STATUS")
    match reply {
      "OK" => expect status == joined
      "ERR full" => expect status == left_out
      else => expect reply is "" | "ERR unsure" and (status == left_out or status == joined)
    }
  })
}

test "a join that races a trim is either refused or keeps its history" {
  with_server(() => {
    commit_some(1)
    for replica in ["west", "north"] { expect send(replica, "LEAVE") == "OK" }
    (joined, _) = simulate(only: [], () => {
      tasks.all(() => send("west", "JOIN 0"), () => send("east", "ACK 1"))
    })

    fetched = send("west", "FETCH 0")
    expect (joined, fetched) == ("OK", "COMMITS 1 1\n1 east 1 AFTER 0 WRITE a")
      or (joined, fetched) == ("ERR too_old", "ERR too_old")
  })
}
