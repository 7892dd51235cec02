// TOKENS=name:token,… relay --listen HOST:PORT
//
// A relay at which skippers trade catch notes in equal measure. README.md has the protocol.

import cli
import net
import system
import tasks
import server/config
import server/listener
import server/saved_state
import ./departures
import ./expiry
import ./privacy
import ./session
import ./state { database }
import ./tokens

// Only a signed-in connection's commands, the sweep and the departures at startup change what is
// saved.
claim never uses saved_state.Database.change except [
  session.save,
  expiry.sweep_everyone,
  departures.run,
]

claim never uses session.save except [session.handle_connection]

data Options is cli.Cli {
  listen: net.Address,  // where skippers connect
}

fn serve(address: net.Address, fleet: config.Tokens) {
  // Nobody is served until the requests and offers of those without a token have been ended.
  claim before listener.serve { departures.run(fleet.names()) returned _ }

  departures.run(fleet.names())
  has_listened = listener.serve(
    address.host,
    address.port,
    session.options,
    port => Console.line("listening on {address.line_with_port(port)}"),
    connection => session.handle_connection(edit connection, fleet),
    session.send_goodbye,
    background: expiry.run,
  )
  if not has_listened { tasks.quit(1) }
}

// The exit code is 2 for a bad setting, 3 if the data is in use, 4 if it's damaged, and 1 for any
// other failure.
fn main() {
  system.private_file_modes()  // so that this machine's other users can't read the notes
  options = cli.read<Options>("relay")
  fleet = tokens.read()
  with saved_state.Store = database.open() {
    database.upkeep().run(() => serve(options.listen, fleet))
  }
}
