// thin-ice --listen HOST:PORT
//
// Checks skating levels for an editor. README.md describes the game and the protocol.

import cli
import cores
import net
import tasks
import server/listener
import ./rota { Cores, Rota }
import ./talk

data Options is cli.Cli {
  listen: net.Address,  // where editors connect
}

// The exit code is 2 for a bad option, and 1 for any other failure.
fn main() {
  Options { listen: address } = cli.read<Options>("thin-ice")
  with Cores = Rota.new(cores.count()) {
    has_listened = listener.serve(
      address.host,
      address.port,
      talk.options,
      port => Console.line("listening on {address.line_with_port(port)}"),
      connection => talk.handle_connection(edit connection),
      talk.send_goodbye,
    )
    if not has_listened { tasks.quit(1) }
  }
}
