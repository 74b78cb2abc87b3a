// Has people come and go as fast as they can on the built server, beside a player on a slow link.
import net
import tasks
import ./harness { Client, Server }

const flood_time = 5s
const bytes_per_tenth = 5000  // 50 KB a second

type Flood = visits | returns | invitations

fn main() {
  for flood in Flood.all {
    server = Server.start()
    var ann = enter(server, "ann")
    var bob = enter(server, "bob")
    if flood is not :invitations { _ = ann.ask("start", "It's ann's turn.") }
    if flood is :returns { Net.close(bob.socket) }

    end = Clock.monotonic() + flood_time
    _ = tasks.all(
      () => {
        while Clock.monotonic() < end {
          match flood {
            :visits => _ = enter(server, "abcdefghijklmnop")
            :returns => _ = enter(server, "bob")
            :invitations =>
              _ = bob.ask("invite abcdefghijklmnop\ndismiss abcdefghijklmnop", "has left.")
          }
        }
      },
      () => read_slowly(ann, end),
    )

    server.stop()
  }
}

// Asks `who` again each time that it's answered.
fn read_slowly(client: Client, end: MonotonicTime) {
  while Clock.monotonic() < end {
    client.send("who")
    asked = Clock.monotonic()
    var heard = List<u8>()
    while not heard.contains("Here: ann, bob") {
      if Net.read(client.socket, edit heard, bytes_per_tenth) is not :ok(_) {
        panic("ann was thrown out")
      }

      if Clock.monotonic() - asked > 2s { panic("ann was kept waiting behind the news") }
      _ = tasks.sleep(100ms)
    }
  }
}

// The name is still taken if the server hasn't yet seen its last connection end.
fn enter(server: Server, name: Str) -> Client {
  var client = server.connect()
  Net.reset_on_close(client.socket)  // Otherwise closed connections would use up the ports.
  loop {
    client.send(name)
    if client.read_until_any(["Welcome", "Try another."]).ends_with("Welcome") { return client }
  }
}
