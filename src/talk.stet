// Handles one connection. A change gets its reply only once it's safely on disk.
import error
import net
import tasks
import server/listener
import server/rules
import ./protocol { Request }
import ./rejection { Rejection }
import ./state { database }

const max_line_size = 1 << 20

pub const options: listener.Options = listener.Options {
  idle_timeout: 5m,
  request_read_timeout: 30s,
  shutdown_timeout: 4s,
  files_per_connection: 0,
}

pub fn handle_connection(edit connection: listener.Connection) {
  loop {
    connection.mark_idle()  // A shutdown doesn't wait for a connection that is between requests.
    line = connection.read_line(max_line_size)
    reply = respond(protocol.parse(line)) catch e {
      match e {
        // The client may be speaking another protocol, so its later lines mustn't run as commands.
        Rejection(:unknown) => return connection.send("ERR unknown\n")
        Rejection(reason) => "ERR {reason.name}"
        error.Error(failure) => unsaved_reply(failure)
      }
    }

    connection.send("{reply}\n")
  }
}

fn respond(request: Request) -> Text {
  match request {
    :certify(transaction) => protocol.verdict_reply(
      database.change(rules.no_caller(), (state, _) => state.certify(transaction))
    )
  }
}

fn unsaved_reply(failure: error.Error) -> Text {
  Log.line("can't save a change: {failure}")
  if failure.status == 507 and failure.had_no_effect() { "ERR full" } else { "ERR unsure" }
}

// The listener calls this whenever a connection ends, unless handle_connection returned normally.
pub fn send_goodbye(socket: net.Conn, reason: listener.EndReason) {
  match reason {
    :full => _ = Net.write(socket, "ERR full\n")
    :too_long => _ = Net.write(socket, "ERR too_long\n")
    :draining | :idle | :stopped(_) | :closed | :aborted => {}
  }
}
