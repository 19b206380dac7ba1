// What the scenes share. A scene runs the real main on a simulated network, disk and clock.
import server/scenarios {
  close, kill, power_loss, start, stored_rows, write_bytes, write_bytes_until,
}
import ../main

// ## Starting and connecting

pub const replicas: List<Text> = ["east", "west", "north"]

pub fn token_of(replica: Str) -> Text { "{replica}-0123456789abcdef" }

// Starts the server, and has the members join. Each replica has a connection under its own name.
pub fn with_server(members: [Text] = replicas, scenario: fn()) {
  tokens = replicas.map(replica => "{replica}:{token_of(replica)}").join(",")
  scenarios.run(main.main, settings: ["--listen", "127.0.0.1:8090", "TOKENS={tokens}"], () => {
    connect_all()
    for replica in members { expect send(replica, "JOIN 0") == "OK" }
    scenario()
  })
}

pub fn connect(connection: Str, replica: Str) {
  expect send(connection, "HELLO {token_of(replica)}") == "OK {replica}"
}

fn connect_all() {
  for replica in replicas { connect(replica, replica) }
}

pub fn reconnect_all() {
  for replica in replicas { close(replica) }

  connect_all()
}

// ## Sending requests

// Sends a request on the named connection, which stays open. Returns the reply, which is empty if
// there wasn't one.
pub fn send(connection: Str, request: Str) -> Text {
  write_bytes(connection, "{request}\n", 10s).bytes().utf8_lossy().trim_end()
}

// Has each replica send its request in turn, and expects that reply.
pub fn expect_replies(steps: [(Str, Str, Str)]) {
  for (replica, request, reply) in steps { expect send(replica, request) == reply }
}

// East commits this many transactions, each of which writes the key a.
pub fn commit_some(count: Int) {
  for id in 1..=count {
    expect send("east", "CERTIFY {id} 0 WRITE a") == "COMMITTED {id}"
  }
}

// ## Restarting

// Starts a server that's down, and connects each replica again.
pub fn start_again() {
  start([])
  reconnect_all()
}

pub fn kill_and_restart() {
  kill()
  start_again()
}

pub fn lose_power_and_restart() {
  power_loss()
  start_again()
}

// `simulate` takes a minute to end a fault, and no reservation lasts that long. So this is called
// inside it, where the fault may strike here instead and leave the request unanswered.
pub fn ask_after_power_loss(replica: Str, request: Str) -> Text? {
  power_loss()
  start([])
  lines = "HELLO {token_of(replica)}\n{request}\n"
  received =
    write_bytes_until("after", lines, 10s, it => it.bytes().count(byte => byte == '\n') == 2)
  reply = try received.bytes().utf8_lossy().lines().get(1)

  // A server that starts on a full disk turns every change away.
  if reply is "ERR full" | "ERR unsure" { none } else { reply }
}

// ## Looking at the store

// The rows of commits, of last writes and of verdicts.
pub fn history_row_counts() -> List<Int> {
  ["history.commits", "history.last_writes", "verdicts.given"].map(name => stored_rows(name).size)
}

// The rows of reservations, and of their spans.
pub fn reservation_row_counts() -> List<Int> {
  ["reservations.granted", "reservations.spans.by_start"].map(name => stored_rows(name).size)
}
