// Hosts The Tightening Serpent, a word game on a ring of letters, for line-by-line clients.

import cli
import net
import tasks
import server/listener
import ./room { Shared }
import ./talk

data Options is cli.Cli {
  listen: net.Address,  // where players connect
}

fn main() {
  Options { listen: address } = cli.read<Options>("serpent")
  with Shared = room.new() {
    has_listened = listener.serve(
      address.host,
      address.port,
      talk.options,
      port => Console.line("listening on {address.line_with_port(port)}"),
      talk.handle_connection,
      talk.send_goodbye,
    )
    if not has_listened { tasks.quit(1) }
  }
}
