// collector --listen HOST:PORT [--data DIR]
//
// Collects combat events, and shares each hit's damage among the attacker and the allies who
// strengthened it. README.md describes the protocol, and BUILD_TOKENS and DESIGNER_TOKENS.
import cli
import net
import system
import tasks
import server/listener
import server/saved_state
import server/saved_state_disk
import ./access
import ./state { database }
import ./talk

// Nothing holds a version of the state while it waits, for a replay or for anything else.
claim never uses saved_state.Database.state except [state.read_latest]

data Options is cli.Cli {
  listen: net.Address,  // where builds and designers connect
  data: cli.File?,      // the folder that holds the rules and the battles (data by default)
}

fn main() {
  system.private_file_modes()
  options = cli.read<Options>("collector")
  tokens = access.tokens_from_env()
  folder: Path = options.data?.path() else "data"
  with saved_state.Store = saved_state_disk.open_in(database, folder) {
    database.upkeep().run(() => serve(options.listen, tokens))
  }
}

fn serve(address: net.Address, tokens: access.Tokens) {
  has_listened = listener.serve(
    address.host,
    address.port,
    talk.options,
    port => Console.line("listening on {address.line_with_port(port)}"),
    connection => talk.handle_connection(edit connection, tokens),
    talk.send_goodbye,
  )
  if not has_listened { tasks.quit(1) }
}
