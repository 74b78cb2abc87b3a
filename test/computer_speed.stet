// Times a computer player on the built server, with the longest ring and 300,000 random words,
// and checks that people are answered while it thinks.
import random
import ./harness { Client, Server }

fn main() {
  var rng = random.new(1), drawn = Set<Text>()
  while drawn.size < 300_000 {
    drawn.add(List.filled_by(3 + rng.below(7), _ => u8(97 + rng.below(26))).utf8_lossy())
  }

  list = drawn.keys()
  server = Server.start_largest(list)

  var ann = server.connect()
  var board = ann.ask("ann\ninvite rex hard\nstart", "It's ann's turn.")
  var cy = server.connect()
  _ = cy.ask("cy", "It's ann's turn.")

  var long_words = list.filter(word => word.size == 9), is_filled = false, early_answers = 0
  while not board.contains("Game over") {
    ring = board.cut_text("Ring: ").1?.cut('\n').0 else panic("no ring is shown")
    is_filled = is_filled or ring.size > 170
    move = if is_filled {
      "pass"
    } else {
      find_add(edit ann, long_words.pop() else panic("no words"), ring)
    }

    _ = ann.ask(move, "It's rex's turn.")
    began = Clock.monotonic()
    _ = cy.read_until("It's rex's turn.")

    // The watcher keeps asking until rex has moved or passed.
    loop {
      asked = Clock.monotonic()
      heard = cy.ask("who", "Here: ann, rex (computer), cy\n")
      if Clock.monotonic() - asked > 1s { panic("the watcher was kept waiting") }
      if Clock.monotonic() - began > 5s { panic("rex took too long") }
      if heard.contains("Scores: ") { break }
      early_answers += 1
    }

    board = ann.read_until("Scores: ") + ann.ask("who", "Here: ")
  }

  if not is_filled { panic("the game ended before the ring was full") }
  if early_answers < 100 {
    panic("the watcher was hardly answered while rex was thinking")
  }

  // rex goes first in the next game, which ann ends while it's thinking.
  _ = cy.ask("quit", "Goodbye.")
  _ = ann.read_until("cy has left.")
  _ = ann.ask("start", "It's rex's turn.")
  var dee = server.connect()
  _ = dee.ask("dee", "Scores: ")
  _ = ann.ask("quit", "Goodbye.")
  _ = dee.read_until("Game over: all the players are away.")
  opening = dee.ask("start", "It's dee's turn.")
  if opening.contains("rex plays") { panic("rex moved in a game that was over") }
  if not dee.ask("pass", "It's dee's turn.").contains("rex plays") { panic("rex didn't move") }

  // The server has to stop cleanly while rex is thinking.
  _ = dee.ask("pass", "It's rex's turn.")
  server.stop()
}

// Squeezes the word in, followed by any letters that the claimed words need to have repeated.
fn find_add(edit client: Client, word: Str, ring: Str) -> Text {
  for repeated in 0..=7 {
    for position in max(repeated, 1)..=ring.size {
      move = "add {word} after {position} {word}{ring[position - repeated..position]}"
      client.send("try {move}")
      if client.read_until_any(["That would score", "Refused: "]).ends_with("score") { return move }
    }
  }

  panic("the word fits nowhere")
}
