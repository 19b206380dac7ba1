// TOKENS=NAME:TOKEN,… certifier --listen HOST:PORT [--data DIR]
//
// Gives the transactions of several database replicas one order, and rejects those that read stale
// data. README.md describes the protocol.
import cli
import net
import system
import tasks
import server/auth_throttle
import server/config
import server/listener
import server/saved_state
import ./protocol
import ./state { database, State }
import ./sweeper
import ./talk

// A connection acts only for the replica whose token it gave.
claim before talk.respond(_, replica, _) inside talk.handle_connection {
  any auth_throttle.verify_token_text returned :valid(owner) { owner == replica }
}

// There's no way round the claims on `respond`. Only it and the sweeper reach what's saved, and the
// sweeper can't act for a replica.
claim never uses saved_state.Database.state except [talk.respond, sweeper.run]
claim never uses saved_state.Database.change except [talk.respond, sweeper.run]
claim never uses State.certify except [talk.respond]
claim never uses State.reserve except [talk.respond]
claim never uses State.extend except [talk.respond]
claim never uses State.release except [talk.respond]
claim never uses State.forget except [talk.respond]
claim never uses State.join except [talk.respond]
claim never uses State.leave except [talk.respond]

data Options is cli.Cli {
  listen: net.Address,  // where replicas connect
  data: cli.File?,      // the folder that holds the history (data by default)
}

fn read_tokens() -> config.Tokens {
  tokens = config.tokens_from_env("TOKENS")
  if not tokens.names().all(name => protocol.is_word(name)) {
    fail config.exit_error(2, "a replica's name in TOKENS has to be one word")
  }

  tokens
}

fn serve(address: net.Address, tokens: config.Tokens) {
  has_listened = listener.serve(
    address.host,
    address.port,
    talk.options,
    port => Console.line("listening on {address.line_with_port(port)}"),
    connection => talk.handle_connection(edit connection, tokens),
    talk.send_goodbye,
    background: sweeper.run,
  )
  if not has_listened { tasks.quit(1) }
}

// The exit code is 2 for a bad setting, 3 if the data is in use, 4 if it's damaged, and 1 for any
// other failure.
fn main() {
  system.private_file_modes()  // so that this machine's other users can't read what it saves
  options = cli.read<Options>("certifier")
  tokens = read_tokens()
  data: Path = options.data?.path() else "data"

  // An EXTEND is saved in one change however many ranges it replaces, if there's memory for that.
  store_options = saved_state.Options { max_change_bytes: system.no_limit }
  with saved_state.Store = database.open_in(data, store_options) {
    database.upkeep().run(() => serve(options.listen, tokens))
  }
}
