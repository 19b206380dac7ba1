// Handles one connection. A change gets its reply only once it's safely on disk, and a fetch sees
// only what's on disk.
import error
import net
import server/auth_throttle
import server/config
import server/listener
import server/saved_state
import server/slots
import server/store
import ./changes
import ./grammar
import ./history { History, PageLimits }
import ./memory
import ./protocol
import ./rejection { Rejection }
import ./room
import ./state { database, State }
import ./transaction { Origin, Position }
import ./turns

const max_hello_size = "HELLO ".size + 16_384  // TOKENS can't hold a longer token.
const max_line_size = 1 << 20

pub const options: listener.Options = listener.Options {
  idle_timeout: 5m,
  request_read_timeout: 30s,
  shutdown_timeout: 4s,
  files_per_connection: 0,

  // The listener would give connections half of the memory, but the history can take more than the
  // other half. This is some ten times what one uses, which keeps them to a twentieth.
  memory_per_connection: 256 << 10,
}

pub fn handle_connection(edit connection: listener.Connection, tokens: config.Tokens) {
  // A request is the line that was just read, and its reply is its whole answer, or else an error.
  claim before respond_in_turn(_, _, line) {
    last listener.Connection.read_line returned read and read == line
  }

  claim before listener.Connection.send(_, bytes) {
    if last respond_in_turn returned reply {
      bytes == reply + "\n"
    } else {
      respond_in_turn never called or bytes.starts_with("ERR ")
    }
  }

  replica = sign_in(edit connection, tokens) else return connection.send("ERR denied\n")
  connection.send("OK {replica}\n")
  loop {
    connection.mark_idle()  // A shutdown doesn't wait for a connection that is between requests.
    line = connection.read_line(max_line_size)
    reply = respond_in_turn(edit connection, replica, line) catch e {
      match e {
        // The client may be speaking another protocol, so its later lines mustn't run as commands.
        Rejection(:unknown) => return connection.send("ERR unknown\n")
        Rejection(reason) => "ERR {reason.name}"
        error.Error(failure) => unsaved_reply(failure)
        listener.EndReason(reason) => fail reason
      }
    }

    connection.send("{reply}\n")
    connection.flush()  // The next request may have to wait, and this reply shouldn't wait with it.
  }
}

// Returns the name of the replica whose token the client sends.
fn sign_in(edit connection: listener.Connection, tokens: config.Tokens) -> Text? {
  connection.mark_idle()
  line = connection.read_line(max_hello_size)
  token = try protocol.parse_hello(line)
  match auth_throttle.verify_token_text(connection.socket, token, tokens) {
    :valid(replica) => replica
    :invalid | :try_later => none
  }
}

fn respond_in_turn(edit connection: listener.Connection, replica: Str, line: [u8]) -> Text {
  claim before respond(_, _, given) { given == line }
  claim if succeeds { respond returned result }

  // No transaction or reservation goes without a turn, so only so many can be let into the same
  // free memory.
  claim if succeeds and grammar.has_clauses(line) { slots.run_when_free_by_size returned _ }

  // Nothing else takes a turn, so none is held through a wait for a client or a commit.
  claim before slots.run_when_free_by_size { grammar.has_clauses(line) }

  if not protocol.has_clauses(line) { return respond(edit connection, replica, line) }
  turns.take_for_line(replica, line, () => respond(edit connection, replica, line))
}

fn respond(edit connection: listener.Connection, replica: Str, line: [u8]) -> Text {
  // It changes only what the line asks for, and only in this replica's name.
  claim before State.certify(_, origin, transaction, _, _) {
    origin.replica == replica and grammar.asks(line, :certify(origin.id, transaction))
  }

  claim before State.reserve(_, origin, wanted, _, _) {
    origin.replica == replica and grammar.asks(line, :reserve(origin.id, wanted))
  }

  claim before State.extend(_, origin, keys, _, _) {
    origin.replica == replica and grammar.asks(line, :extend(origin.id, keys))
  }

  claim before State.release(_, origin) {
    origin.replica == replica and grammar.asks(line, :release(origin.id))
  }

  claim before State.forget(_, name, id) { name == replica and grammar.asks(line, :forget(id)) }
  claim before State.leave(_, name) { name == replica and grammar.asks(line, :leave) }
  claim before State.acknowledge(_, name, position) {
    name == replica and grammar.asks(line, :acknowledge(position))
  }

  // An ACK goes through `join` too, but only to move a member forward.
  claim before State.join(state, name, position) {
    is_forward = state.members.row(name) is some(current) and position > current
    name == replica
      and (grammar.asks(line, :join(position))
        or (grammar.asks(line, :acknowledge(position)) and is_forward))
  }

  // A fetch reads what's on disk, from the position that was asked for.
  claim before History.page_after(history, position, limits) {
    (any saved_state.Database<State>.state returned saved { identical(saved.history, history) })
      and (any wait: Duration { grammar.asks(line, :fetch(position, wait)) })
      and limits.commits > 0
      and limits.bytes > 0
  }

  // Only a fetch waits for its client or for a commit.
  claim grammar.is_command(line, "FETCH") or listener.Connection.wait_for_input_or never called

  // No page is built until there's memory for it.
  claim before History.page_after { listener.Connection.reserve_memory returned _ }

  // It does do what the line asks, and its reply is the answer to that.
  claim if succeeds and grammar.is_command(line, "CERTIFY") {
    any State.certify returned answer { result == grammar.certify_line(answer) }
  }

  claim if succeeds and grammar.is_command(line, "RESERVE") {
    any State.reserve returned :answered(answer) { result == grammar.reserve_line(answer) }
  }

  claim if succeeds and grammar.is_command(line, "EXTEND") {
    any State.extend returned :answered(answer) { result == grammar.reserve_line(answer) }
  }

  claim if succeeds and grammar.is_command(line, "FETCH") {
    any History.page_after returned page { result == grammar.page_lines(page) }
  }

  claim if succeeds and grammar.is_command(line, "RELEASE") { State.release returned _ }
  claim if succeeds and grammar.is_command(line, "JOIN") { State.join returned _ }
  claim if succeeds and grammar.is_command(line, "ACK") { State.acknowledge returned _ }
  claim if succeeds and grammar.is_command(line, "LEAVE") { State.leave returned _ }
  claim if succeeds and grammar.is_command(line, "FORGET") { State.forget returned _ }

  // Nobody is told of a change that may not have been saved.
  claim if succeeds { saved_state.Database.change never failed }
  claim if succeeds
      and not grammar.is_command(line, "FETCH")
      and not grammar.is_command(line, "STATUS") {
    saved_state.Database.change returned _
  }

  match protocol.parse(line) {
    :certify(id, transaction) =>
      protocol.certify_reply(changes.certify(Origin { replica, id }, transaction))
    :reserve(id, wanted) => protocol.reserve_reply(changes.reserve(Origin { replica, id }, wanted))
    :extend(id, keys) => protocol.reserve_reply(changes.extend(Origin { replica, id }, keys))
    :release(id) => save_and_confirm(state => state.release(Origin { replica, id }))
    :forget(through) => save_and_confirm(state => state.forget(replica, through))
    :join(position) => save_and_confirm(state => state.join(replica, position))
    :acknowledge(position) => save_and_confirm(state => state.acknowledge(replica, position))
    :leave => save_and_confirm(state => state.leave(replica))
    :status => protocol.status_reply(database.state())
    :fetch(after, wait) => {
      if wait > 0s { wait_for_commit(edit connection, after, wait) }
      limits = reserve_page(edit connection, after)
      protocol.page_reply(database.state().history.page_after(after, limits))
    }
  }
}

// Waits while the replica has every commit. Its next request ends the wait, and so does a shutdown,
// which closes the connection.
fn wait_for_commit(edit connection: listener.Connection, after: Position, wait: Duration) {
  connection.mark_idle()
  _ = connection.wait_for_input_or(
    store.on_sync,
    wait,
    () => database.state().history.head != after,
  ) catch :closed {
    return  // It has nothing more to send, but may still be reading.
  }
}

// Waits until there's memory to send the next page. Returns limits that keep the page from growing
// by the commits that were made during that wait.
fn reserve_page(edit connection: listener.Connection, after: Position) -> PageLimits {
  claim if succeeds { listener.Connection.reserve_memory returned _ }
  claim if succeeds { result.commits > 0 and result.bytes > 0 }

  size = database.state().history.measure_page(after)
  connection.reserve_memory(memory.to_fetch(size))
  PageLimits { commits: max(size.commits, 1) }
}

fn save_and_confirm(apply: pure fn(edit State) fails Rejection uses nothing) -> Text {
  room.save_progress(apply)
  "OK"
}

fn unsaved_reply(failure: error.Error) -> Text {
  // Any other error would promise that nothing was saved.
  claim result == "ERR unsure" or failure.had_no_effect()

  Log.line("can't save a change: {failure}")
  if failure.status == 507 and failure.had_no_effect() { "ERR full" } else { "ERR unsure" }
}

// The listener calls this whenever a connection ends, unless handle_connection returned normally.
pub fn send_goodbye(socket: net.Conn, reason: listener.EndReason) {
  match reason {
    :full => _ = Net.write(socket, "ERR full\n")
    :too_long => _ = Net.write(socket, "ERR too_long\n")
    :draining | :idle | :stopped(_) | :closed | :aborted => {}
  }
}
