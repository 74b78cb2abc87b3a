// Plays a large game against the built server, on real sockets: a full room, the longest ring, a
// dictionary for a word list, and a move on every turn until the serpent chokes.
import exec
import io
import net
import random
import settings
import unix

const players = 32
const word_size = 16
const ring_size = 192  // 12 words end to end, which fits the longest length for 9 rounds

fn main() {
  program = Env.get("PROGRAM") else panic("PROGRAM isn't set")
  port = settings.port("PORT") else panic("PORT isn't set")

  // The list has every stretch of the planned ring, so there's always a word to claim.
  var rng = random.new(1)
  ring = random_letters(edit rng, ring_size)
  stretches = List.filled_by(2 * ring_size, i => {
    start = i % ring_size
    copy (ring + ring)[start..start + word_size - i / ring_size]
  })

  io.save(
    "words.txt",
    (stretches + List.filled_by(300_000, _ => random_letters(edit rng, 9))).join("\n"),
  )

  arguments: List<Text> = [
    "--listen",
    "127.0.0.1:{port}",
    "--words",
    "words.txt",
    "--length",
    "200",
    "--shrink",
    "1",
  ]
  :started(server) = exec.start(exec.any_program(program, arguments), exec.Start {
    output: :pipe,
    error: :inherit,
  }) else panic("the server didn't start")

  if Exec.stream(server, :output)?.next() is none { panic("the server didn't start") }

  var clients = List<net.Conn>()
  for i in 0..players {
    clients.push(net.connect("127.0.0.1", port))
    _ = ask(clients[i], "p{i}", "Type start")
  }

  _ = ask(clients[0], "words", "more. Type words")
  clients[0].add("start\n".bytes)
  var moves = List<Text>()
  for start in word_size..ring_size by word_size {
    moves.push("add {stretches[start]} after {start}")
  }

  for i, word in stretches {
    if i >= ring_size or i % word_size != 0 { moves.push("add {word}") }
  }

  for turn in 0..9 * players {
    for client in clients { _ = read_until(client, "It's p{turn % players}'s turn.") }
    clients[turn % players].add("{moves[turn]}\n".bytes)
  }

  for client in clients { _ = read_until(client, "is allowed 191: 1 too many!") }

  // The longest line there can be, with as many copies of the whole ring as it holds.
  _ = ask(
    clients[0],
    "tighten{" 2-1 1".repeat(169)}",
    "Refused: that wouldn't make the ring any shorter.",
  )

  // As many words as a line holds. They're the ring's own 12, five times round but for the last.
  names = List.filled_by(59, i => stretches[i * word_size % ring_size]).join(" ")
  _ = ask(clients[0], "tighten {names}", "Refused: that wouldn't make the ring any shorter.")
  _ = ask(clients[0], "tighten {names} unclaimed", "Refused: unclaimed isn't a claimed word.")
  _ = ask(
    clients[0],
    "tighten 1-191",
    "Refused: that would lose {stretches[176]}, {stretches[177]}",
  )
  for turn in 0..players { _ = ask(clients[turn], "pass", "p{turn} passes.") }
  last = ask(clients[0], "who", "Here: ")
  if not last.contains("chokes on its tail") or not last.contains("Ring: {ring}\n") {
    panic("the game ended wrongly")
  }

  // On Windows, :term is a kill.
  stopped = exec.stop(server, :term, 10s)
  if stopped is not :exited(0) and Process.system() is not :windows {
    panic("the server didn't stop cleanly")
  }
}

fn random_letters(edit rng: random.Rng, count: Size) -> Text {
  List.filled_by(count, _ => u8(97 + rng.below(26))).utf8_lossy()
}

fn ask(client: net.Conn, line: Str, expected: Str) -> List<u8> {
  client.add("{line}\n".bytes)
  read_until(client, expected)
}

fn read_until(client: net.Conn, expected: Str) -> List<u8> {
  var heard = List<u8>()
  while not heard.contains(expected) {
    heard.extend(client.next() else panic("the server hung up before an expected reply"))
  }

  heard
}
