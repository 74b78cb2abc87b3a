// What the scripts here share: the built server, and clients of it on real sockets. It has no main,
// so it isn't a script itself.
import exec
import io
import net
import settings
import unix

pub type Server { process: exec.Child, port: net.Port }

// Starts the server with these options, and waits until it listens.
pub fn Server.start(options: [Text] = []) -> Server {
  program = Env.get("PROGRAM") else panic("PROGRAM isn't set")
  port = settings.port("PORT") else panic("PORT isn't set")
  arguments: List<Text> = ["--listen", "127.0.0.1:{port}"] + options
  :started(process) = exec.start(exec.any_program(program, arguments), exec.Start {
    output: :pipe,
    error: :inherit,
  }) else panic("the server didn't start")

  if Exec.stream(process, :output)?.next() is none { panic("the server didn't start") }
  Server { process, port }
}

// Starts it with this word list, the longest ring and the slowest shrinking.
pub fn Server.start_largest(words: [Text]) -> Server {
  io.save("words.txt", words.join("\n"))
  Server.start(["--words", "words.txt", "--length", "200", "--shrink", "1"])
}

pub fn Server.stop(take self) {
  // On Windows, :term is a kill.
  stopped = exec.stop(take @process, :term, 10s)
  if stopped is not :exited(0) and Process.system() is not :windows {
    panic("the server didn't stop cleanly")
  }
}

pub fn Server.connect(self) -> Client { Client { socket: net.connect("127.0.0.1", @port) } }

pub type Client { pub readonly socket: net.Conn, unread: List<u8> = [] }

pub fn Client.send(self, lines: Str) { @socket.add("{lines}\n".bytes) }

pub fn Client.ask(edit self, lines: Str, expected: Str) -> Text {
  @send(lines)
  @read_until(expected)
}

// Returns what's been sent, up to the end of the expected text, and keeps the rest for next time.
// Any other refusal on the way ends the script, which would otherwise wait forever.
pub fn Client.read_until(edit self, expected: Str) -> Text { @read_until_any([expected]) }

// The same, for whichever of these comes first.
pub fn Client.read_until_any(edit self, expected: [Str]) -> Text {
  loop {
    end = expected.filter_map(text => @unread.find_bytes(text).map(at => at + text.size)).min()
    if @unread.find_bytes("Refused: ") is some(at) and at < (end else @unread.size) {
      (reason, rest) = @unread[at..].cut('\n')
      if rest is not none and not expected.any(text => reason.starts_with(text)) {
        panic("a command was refused")
      }
    }

    if end is some(size) {
      rest = @unread.split_off(size)
      return replace(edit @unread, rest).utf8_lossy()
    }

    @unread.extend(@socket.next() else panic("the server hung up before an expected reply"))
  }
}
