// WORKSHOPS=NAME:TOKEN,… [REMOVED=NAME,…] exchange --listen HOST:PORT [--data DIR]
//
// A server where stone workshops swap slabs. README.md describes its protocol.
import cli
import net
import system
import tasks
import server/config
import server/listener
import server/saved_state
import server/saved_state_disk
import ./privacy  // Nothing calls it, and it's here for its claims.
import ./removal
import ./roster { Roster }
import ./saving
import ./state { database }
import ./talk

// Settling a link can end 72,000 offers in one change: 1,000 for each of its nine workshops, and
// the rest of their links. Each is saved with its terms, which may take 5 KB.
const store_options: saved_state.Options = saved_state.Options { max_change_bytes: 512 << 20 }

data Options is cli.Cli {
  listen: net.Address,  // where workshops connect
  data: cli.File?,      // the folder that holds the exchange's data (data by default)
}

fn serve(address: net.Address, tokens: config.Tokens, removed: [Text]) {
  removal.end_at_startup(tokens.names(), removed)
  has_listened = listener.serve(
    address.host,
    address.port,
    talk.options,
    port => Console.line("listening on {address.line_with_port(port)}"),
    connection => talk.handle_connection(edit connection, tokens),
    talk.send_goodbye,
    background: saving.record_expiries,
  )
  if not has_listened { tasks.quit(1) }
}

// The exit code is 2 for a bad setting, 3 if the data is in use, 4 if it's damaged, and 1 for any
// other failure.
fn main() {
  system.private_file_modes()  // so that this machine's other users can't read what it saves
  options = cli.read<Options>("exchange")
  Roster { tokens, removed } = roster.read()
  data: Path = options.data?.path() else "data"
  with saved_state.Store = saved_state_disk.open_in(database, data, store_options),
      saving.Doubts = saving.DoubtNumbers() {
    database.upkeep().run(() => serve(options.listen, tokens, removed))
  }
}
