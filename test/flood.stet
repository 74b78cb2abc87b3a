// Has people come and go as fast as they can on the built server, beside a player on a slow link.
import exec
import net
import settings
import tasks

const flood_time = 5s
const bytes_per_tenth = 5000  // 50 KB a second

type Flood = visits | returns | invitations

fn main() {
  program = Env.get("PROGRAM") else panic("PROGRAM isn't set")
  port = settings.port("PORT") else panic("PORT isn't set")
  for flood in Flood.all {
    arguments: List<Text> = ["--listen", "127.0.0.1:{port}"]
    :started(server) = exec.start(exec.any_program(program, arguments), exec.Start {
      output: :pipe,
      error: :inherit,
    }) else panic("the server didn't start")

    if Exec.stream(server, :output)?.next() is none { panic("the server didn't start") }

    ann = enter(port, "ann")
    bob = enter(port, "bob")
    if flood is not :invitations { ask(ann, "start", "It's ann's turn.") }
    if flood is :returns { Net.close(bob) }

    end = Clock.monotonic() + flood_time
    _ = tasks.all(
      () => read_slowly(ann, end),
      () => {
        while Clock.monotonic() < end {
          match flood {
            :visits => _ = enter(port, "abcdefghijklmnop")
            :returns => _ = enter(port, "bob")
            :invitations =>
              ask(bob, "invite abcdefghijklmnop\ndismiss abcdefghijklmnop", "has left.")
          }
        }
      },
    )

    _ = exec.stop(server, :term, 10s)
  }
}

// Asks `who` again each time that it's answered.
fn read_slowly(client: net.Conn, end: MonotonicTime) {
  while Clock.monotonic() < end {
    client.add("who\n".bytes)
    asked = Clock.monotonic()
    var heard = List<u8>()
    while not heard.contains("Here: ann, bob") {
      if Net.read(client, edit heard, bytes_per_tenth) is not :ok(_) { panic("ann was thrown out") }
      if Clock.monotonic() - asked > 2s { panic("ann was kept waiting behind the news") }
      _ = tasks.sleep(100ms)
    }
  }
}

// The name is still taken if the server hasn't yet seen its last connection end.
fn enter(port: net.Port, name: Str) -> net.Conn {
  client = net.connect("127.0.0.1", port)
  Net.reset_on_close(client)  // Otherwise closed connections would use up the machine's ports.
  client.add("{name}\n".bytes)
  var heard = List<u8>()
  while not heard.contains("Welcome") {
    heard.extend(client.next() else panic("the server hung up on a newcomer"))
    if heard.contains("Try another.") {
      heard.clear()
      client.add("{name}\n".bytes)
    }
  }

  client
}

fn ask(client: net.Conn, lines: Str, expected: Str) {
  client.add("{lines}\n".bytes)
  var heard = List<u8>()
  while not heard.contains(expected) {
    heard.extend(client.next() else panic("the server hung up before an expected reply"))
  }
}
