// WORKSHOPS=NAME:TOKEN,… [REMOVED=NAME,…] exchange --listen HOST:PORT [--data DIR]
//
// A server where stone workshops swap slabs. README.md describes its protocol.
import cli
import net
import system
import tasks
import server/config
import server/jobs
import server/listener
import server/rules
import server/saved_state
import server/saved_state_disk
import ./privacy
import ./roster { Roster }
import ./saving
import ./state { database }
import ./talk
import ./trading

// The store only takes a small change while memory is short. A link isn't split between two
// changes, so one may end a few more than this.
const endings_per_change = 100

// Settling a link can end 72,000 offers in one change: 1,000 for each of its nine workshops, and
// the rest of their links. Each is saved with its terms, which may take 5 KB.
const store_options: saved_state.Options = saved_state.Options { max_change_bytes: 512 << 20 }

data Options is cli.Cli {
  listen: net.Address,  // where workshops connect
  data: cli.File?,      // the folder that holds the exchange's data (data by default)
}

// Ends the negotiations of every workshop that has been removed. No command can open another, so
// this is only needed at startup.
fn end_stranded_offers(workshops: [Text], removed: [Text]) {
  stranded = trading.find_stranded(database.state(), workshops, removed) catch unconfirmed {
    // Each has its own line, since the log would cut a long list short.
    for name in unconfirmed.workshops {
      Log.line("workshop {name} has open negotiations, but is in neither WORKSHOPS nor REMOVED")
    }

    fail config.exit_error(
      2,
      "nothing was ended. Correct WORKSHOPS, or confirm a removal with REMOVED=NAME,NAME",
    )
  }

  for batch in stranded.chunks(endings_per_change) {
    database.change(rules.no_caller(), (state, tx) => {
      tx.allow_when_full()  // The workshop may have been removed for filling the server.
      trading.end_stranded(edit state, workshops, batch, tx.now)
    }) catch failure {
      fail config.exit_error(1, "can't end the offers of removed workshops: {failure}")
    }
  }
}

fn expire_offers() {
  jobs.when_due(
    database,
    state => state.book.open.times(it => it.expires),
    (state, tx, id) => trading.expire(edit state, id, tx.now),
  )
}

fn serve(address: net.Address, tokens: config.Tokens, removed: [Text]) {
  end_stranded_offers(tokens.names(), removed)
  has_listened = listener.serve(
    address.host,
    address.port,
    talk.options,
    port => Console.line("listening on {address.line_with_port(port)}"),
    connection => talk.handle_connection(edit connection, tokens),
    talk.send_goodbye,
    background: expire_offers,
  )
  if not has_listened { tasks.quit(1) }
}

// The exit code is 2 for a bad setting, 3 if the data is in use, 4 if it's damaged, and 1 for any
// other failure.
fn main() {
  system.private_file_modes()  // so that this machine's other users can't read what it saves
  options = cli.read<Options>("exchange")
  Roster { tokens, removed } = roster.read()
  data: Path = options.data?.path() else "data"
  with saved_state.Store = saved_state_disk.open_in(database, data, store_options),
      saving.Doubts = saving.Tally() {
    database.upkeep().run(() => serve(options.listen, tokens, removed))
  }
}
