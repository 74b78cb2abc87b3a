// Hosts The Tightening Serpent, a word game on a ring of letters, for line-by-line clients.

import cli
import io
import net
import tasks
import server/listener
import ./game { Length, Setup, Shrink }
import ./room { Shared, TurnTime }
import ./talk
import ./words

data Options is cli.Cli {
  listen: net.Address,       // where players connect
  words: cli.File?,          // the words that may be claimed, in place of the built-in list
  length: Length = 60,       // the letters that the ring is allowed in the first round
  shrink: Shrink = 3,        // how many fewer it's allowed in each round after that
  turn_time: TurnTime = 3m,  // how long a player may keep the others waiting
}

fn main() {
  options = cli.read<Options>("serpent")
  address = options.listen
  list = if options.words is some(file) {
    words.parse(io.read(file.path()))
  } else {
    words.parse(words.built_in)
  }

  setup = Setup { words: Frozen.of(list), length: options.length, shrink: options.shrink }
  with Shared = room.new(setup, options.turn_time) {
    has_listened = listener.serve(
      address.host,
      address.port,
      talk.options,
      port => Console.line("listening on {address.line_with_port(port)}"),
      talk.handle_connection,
      talk.send_goodbye,
      background: () => _ = tasks.all(room.run_clock, room.run_computers),
    )
    if not has_listened { tasks.quit(1) }
  }
}
