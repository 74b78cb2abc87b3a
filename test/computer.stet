// Times a computer player on the built server, with the longest ring and 300,000 words.
import exec
import io
import net
import random
import settings
import unix

type Client { socket: net.Conn, unread: List<u8> = [] }

fn main() {
  program = Env.get("PROGRAM") else panic("PROGRAM isn't set")
  port = settings.port("PORT") else panic("PORT isn't set")

  var rng = random.new(1), drawn = Set<Text>()
  while drawn.size < 300_000 {
    drawn.add(List.filled_by(3 + rng.below(7), _ => u8(97 + rng.below(26))).utf8_lossy())
  }

  list = drawn.keys()
  io.save("words.txt", list.join("\n"))
  arguments: List<Text> = [
    "--listen",
    "127.0.0.1:{port}",
    "--words",
    "words.txt",
    "--length",
    "200",
    "--shrink",
    "1",
  ]
  :started(server) = exec.start(exec.any_program(program, arguments), exec.Start {
    output: :pipe,
    error: :inherit,
  }) else panic("the server didn't start")

  if Exec.stream(server, :output)?.next() is none { panic("the server didn't start") }

  var ann = Client { socket: net.connect("127.0.0.1", port) }
  var board = ann.ask("ann\ninvite rex hard\nstart", "It's ann's turn.")
  var cy = Client { socket: net.connect("127.0.0.1", port) }
  _ = cy.ask("cy", "It's ann's turn.")

  var long_words = list.filter(word => word.size == 9), is_filled = false, early_answers = 0
  while not board.contains("Game over") {
    ring = board.cut_text("Ring: ").1?.cut('\n').0 else panic("no ring is shown")
    is_filled = is_filled or ring.size > 170
    move = if is_filled {
      "pass"
    } else {
      ann.find_add(long_words.pop() else panic("no words"), ring)
    }

    _ = ann.ask(move, "It's rex's turn.")
    began = Clock.monotonic()
    _ = cy.read_until("It's rex's turn.")

    // The watcher keeps asking until rex has moved or passed.
    loop {
      asked = Clock.monotonic()
      heard = cy.ask("who", "Here: ann, rex (computer), cy\n")
      if Clock.monotonic() - asked > 1s { panic("the watcher was kept waiting") }
      if Clock.monotonic() - began > 5s { panic("rex took too long") }
      if heard.contains("Scores: ") { break }
      early_answers += 1
    }

    board = ann.read_until("Scores: ") + ann.ask("who", "Here: ")
  }

  if not is_filled { panic("the game ended before the ring was full") }
  if early_answers < 100 {
    panic("the watcher was hardly answered while rex was thinking")
  }

  // rex goes first in the next game, which ann ends while it's thinking.
  _ = cy.ask("quit", "Goodbye.")
  _ = ann.read_until("cy has left.")
  _ = ann.ask("start", "It's rex's turn.")
  var dee = Client { socket: net.connect("127.0.0.1", port) }
  _ = dee.ask("dee", "Scores: ")
  _ = ann.ask("quit", "Goodbye.")
  _ = dee.read_until("Game over: all the players are away.")
  opening = dee.ask("start", "It's dee's turn.")
  if opening.contains("rex plays") { panic("rex moved in a game that was over") }
  if not dee.ask("pass", "It's dee's turn.").contains("rex plays") { panic("rex didn't move") }

  // On Windows, :term is a kill. Elsewhere the server has to stop cleanly while rex is thinking.
  _ = dee.ask("pass", "It's rex's turn.")
  stopped = exec.stop(server, :term, 10s)
  if stopped is not :exited(0) and Process.system() is not :windows {
    panic("the server didn't stop cleanly")
  }
}

// Squeezes the word in, followed by any letters that the claimed words need to have repeated.
fn Client.find_add(edit self, word: Str, ring: Str) -> Text {
  for repeated in 0..=7 {
    for position in max(repeated, 1)..=ring.size {
      move = "add {word} after {position} {word}{ring[position - repeated..position]}"
      if @ask("try {move}\nwho", "Here: ").contains("That would score") { return move }
    }
  }

  panic("the word fits nowhere")
}

fn Client.ask(edit self, lines: Str, expected: Str) -> Text {
  @socket.add("{lines}\n".bytes)
  @read_until(expected)
}

// Returns what's been sent, up to the end of the expected text.
fn Client.read_until(edit self, expected: Str) -> Text {
  loop {
    if @unread.find_bytes(expected) is some(at) {
      rest = @unread.split_off(at + expected.size)
      return replace(edit @unread, rest).utf8_lossy()
    }

    @unread.extend(@socket.next() else panic("the server hung up before an expected reply"))
  }
}
