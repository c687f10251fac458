// hub --listen HOST:PORT [--data DIR]
//
// Joins chat communities through bridge programs. The variable TOKENS lists the bridges that may
// connect, as name:token pairs. README.md describes the protocol.
import cli
import net
import system
import tasks
import server/config
import server/listener
import server/rules
import server/saved_state
import ./state { database }
import ./talk
import ./upgrade

data Options is cli.Cli {
  listen: net.Address,  // where bridges connect
  data: cli.File?,      // the folder that holds the hub's memory (data by default)
}

fn run_listener(address: net.Address, tokens: config.Tokens) {
  has_listened = listener.serve(
    address.host,
    address.port,
    talk.options,
    port => Console.line("listening on {address.line_with_port(port)}"),
    connection => talk.handle_connection(edit connection, tokens),
    talk.send_goodbye,
  )
  if not has_listened { tasks.quit(1) }
}

// The exit code is 2 for a bad setting, 3 if the data is in use, 4 if it's damaged, and 1 for any
// other failure.
pub fn main() {
  system.private_file_modes()  // so that this machine's other users can't read the chat
  options = cli.read<Options>("hub")
  tokens = config.tokens_from_env("TOKENS")
  folder: Path = options.data?.path() else "data"
  with saved_state.Store = database.open_in(folder, saved_state.Options {}) {
    if upgrade.is_needed(database.state()) {
      database.change(rules.no_caller(), (state, _) => upgrade.move_into_main(edit state))
    }

    database.upkeep().run(() => run_listener(options.listen, tokens))
  }
}
