// These tests run the real main on a simulated network, disk and clock.
import tasks
import server/scenarios { checkpoint, power_loss, send_sigterm, set_disk_fault, start, write_bytes }

with scenarios

fn with_server(scenario: fn()) {
  scenarios.run(main, settings: ["--listen", "127.0.0.1:8090"], scenario)
}

// Sends a request on the named connection, which stays open. Returns the reply, which is empty if
// there wasn't one.
fn send(connection: Str, request: Str) -> Text {
  write_bytes(connection, "{request}\n", 10s).bytes().utf8_lossy().trim_end()
}

test "commits are numbered in order, and the numbers outlast a power failure" {
  with_server(() => {
    expect send("east", "CERTIFY 0 WRITE a") == "COMMITTED 1"
    expect send("west", "CERTIFY 0 WRITE b DATA b=1") == "COMMITTED 2"

    power_loss()
    start([])
    expect send("east again", "CERTIFY 3 WRITE a") == "REFUSED too_new 2"
    expect send("east again", "CERTIFY 2 WRITE a") == "COMMITTED 3"
  })
}

test "when replicas update one key at once, only one of them commits" {
  with_server(() => {
    replies = simulate(only: [], () => {
      tasks.map(["east", "west", "north"], name => send(name, "CERTIFY 0 READ a WRITE a"))
    })

    expect replies.sorted() == ["COMMITTED 1", "CONFLICT 1 a", "CONFLICT 1 a"]
  })
}

test "a new key inside a range that was read is a conflict, even after a power failure" {
  with_server(() => {
    expect send("east", "CERTIFY 0 RANGE room/9 room/: WRITE room/930") == "COMMITTED 1"
    power_loss()
    start([])
    expect send("west", "CERTIFY 0 RANGE room/9 room/: WRITE room/945") == "CONFLICT 1 room/930"
    expect send("west", "CERTIFY 1 RANGE room/9 room/: WRITE room/945") == "COMMITTED 2"
  })
}

test "a line that isn't a command closes the connection, and the lines after it aren't run" {
  with_server(() => {
    reply = write_bytes("east", "EHLO\nCERTIFY 0 WRITE a\n", 1s)
    expect reply.bytes() == "ERR unknown\n"
    expect reply.is_closed()
    expect send("west", "CERTIFY 0 WRITE") == "ERR bad"
    expect send("west", "CERTIFY 0 WRITE a") == "COMMITTED 1"
  })
}

test "a transaction that can't be saved takes no number" {
  with_server(() => {
    set_disk_fault(:full)
    expect send("east", "CERTIFY 0 WRITE a") == "ERR full"
    set_disk_fault(:ok)
    expect send("east", "CERTIFY 0 WRITE a") == "COMMITTED 1"
  })
}

test "a shutdown doesn't wait for an idle replica" {
  with_server(() => {
    expect send("east", "CERTIFY 0 WRITE a") == "COMMITTED 1"
    since = checkpoint()
    send_sigterm()
    expect since.exit_codes() == [0]
    elapsed_ms = checkpoint().at - since.at
    expect elapsed_ms < 1000
  })
}
