// knitters --listen HOST:PORT
//
// One Ball, Two Knitters: a duel over one strand of striped yarn, played a line at a time.

import cli
import net
import tasks
import server/listener
import ./hall { Shared }
import ./player_sockets { PlayerSockets }
import ./session

data Options is cli.Cli {
  listen: net.Address,  // where players connect
}

// The exit code is 2 for a bad option, and 1 for any other failure.
fn main() {
  Options { listen: address } = cli.read<Options>("knitters")
  with Shared = hall.new(), PlayerSockets = player_sockets.new() {
    has_listened = listener.serve(
      address.host,
      address.port,
      session.options,
      port => Console.line("listening on {address.line_with_port(port)}"),
      connection => session.handle_connection(edit connection),
      session.send_goodbye,
      background: hall.watch_the_clock,
    )
    if not has_listened { tasks.quit(1) }
  }
}
