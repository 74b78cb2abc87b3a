// Handles one connection: it asks for a name, and then passes lines in and messages out.
import net
import shared_state
import server/listener
import ./command
import ./room { Shared }

const max_line_size = 1024

pub const options: listener.Options = listener.Options {
  shutdown_timeout: 4s,
  idle_timeout: 60s,  // until the client has a name
  files_per_connection: 0,
}

// However the connection ends, even in a panic, its Member is dropped, and that runs the cleanup.
unique type Member { name: Text } cleanup lose_connection(name)

fn lose_connection(name: Str) {
  // allow(slow-guard): it looks for one name among at most 32
  shared_state.change(
    Shared,
    (state, tx) => state.lose_connection(edit tx, name, Clock.monotonic()),
  )
}

// Leaves at once, without waiting for the client to read anything. Returns what it's still to be
// sent.
fn leave(take member: Member) -> Text {
  outbox = shared_state.change(Shared, (state, tx) => {
    last = state.take_outbox(member.name)
    state.leave(edit tx, member.name)
    last
  })

  member.cancel_cleanup()
  outbox.text
}

pub fn handle_connection(edit connection: listener.Connection) {
  connection.send("The Tightening Serpent. What's your name?\n")
  member = admit(edit connection) else return
  name = copy member.name
  connection.idle_timeout = shared_state.read(Shared, state => state.max_silence())
  loop {
    outbox = shared_state.change(Shared, (state, _) => state.take_outbox(name))
    connection.send(outbox.text)
    if outbox.is_last { return }

    connection.mark_idle()
    line = connection.read_line_or(
      max_line_size,
      room.output_for(name),
      () => shared_state.read(Shared, state => state.has_output(name)),
    ) else continue

    if line.trim().is_empty() { continue }
    order = command.parse(line) catch misread {
      shared_state.change(Shared, (state, tx) => state.tell(edit tx, name, misread.advice))
      continue
    }

    // allow(slow-guard): it looks for one name among at most 32
    shared_state.change(Shared, (state, tx) => state.obey(edit tx, name, order))
    if order is :quit { return connection.send(leave(member)) }
  }
}

// Asks until the client gives a name that's free. Returns none if the connection should close.
fn admit(edit connection: listener.Connection) -> Member? {
  loop {
    connection.mark_idle()

    // A line that isn't a name ends the connection, since it may be some other protocol's.
    name = command.parse_name(connection.read_line(max_line_size)) else {
      connection.send("A name is 1 to {command.max_name_size} letters or digits. Goodbye.\n")
      return none
    }

    match shared_state.change(Shared, (state, tx) => state.enter(edit tx, name)) {
      :entered => return Member { name }
      :name_taken => connection.send("That name is taken. Try another.\n")
      :room_full => {
        connection.send("The room is full. Goodbye.\n")
        return none
      }
    }
  }
}

// The listener calls this whenever a connection ends, unless handle_connection returned normally.
pub fn send_goodbye(socket: net.Conn, reason: listener.EndReason) {
  message = match reason {
    :full => "The server is full."
    :draining => "The server is shutting down."
    :idle => "You've been silent for too long."
    :too_long => "That line is too long."
    :stopped(_) | :closed | :aborted => return
  }

  _ = Net.write(socket, "{message} Goodbye.\n")
}
