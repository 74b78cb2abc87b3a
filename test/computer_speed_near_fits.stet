// Times a computer player on the built server, with lists of 300,000 words that nearly fit in many
// places on the ring.
import random
import ./harness { Client, Server }

const list_size = 300_000
const letters = "abcdefghijklmnopqrstuvwxyz"

// Which end of a word has letters that suit the ring.
type Side = start | end | either | both

fn main() {
  var rng = random.new(1)
  for count in [23, 8, 1] {
    for side in Side.all {
      others = List.filled_by(list_size - count, i => padded(edit rng, numeral(i, 4), side))
      _ = turn_after(count, others, ["easy", "medium", "hard"][rng.below(3)])
    }
  }

  for (run, level) in [(7, "medium"), (7, "hard"), (12, "medium"), (12, "hard")] {
    start = "a".repeat(run)
    news = turn_after(23, List.filled_by(list_size - 23, i => start + numeral(i, 4)), level)
    if not news.contains("rex adds {start}bbbb,") { panic("rex missed its best move") }
  }
}

// Adds 7 to 12 a's.
fn padded(edit rng: random.Rng, core: Str, side: Side) -> Text {
  run = 7 + rng.below(6)
  before = match side {
    :start => run
    :end => 0
    :either => run * rng.below(2)
    :both => rng.below(run + 1)
  }

  "a".repeat(before) + core + "a".repeat(run - before)
}

// The number in base 24, written with the letters from b to y.
fn numeral(number: Size, digits: Size) -> Text {
  List.filled_by(digits, i => letters[1 + number / Int(24).pow(digits - 1 - i) % 24]).utf8_lossy()
}

// Has people chain `count` words like aaaaaaabaaaaaaa into a ring, and returns the news of rex's
// turn after that. The list has those words, and then the others.
fn turn_after(count: Size, others: [Text], level: Str) -> Text {
  chain = List.filled_by(count, i => "aaaaaaa{numeral(i, 1)}aaaaaaa")
  server = Server.start_largest(chain + others)

  // The last word ends with the letters that the first begins with.
  var moves = List<Text>()
  for i in 1..count {
    written = if i == count - 1 { chain[i][7..8] } else { chain[i][7..] }
    moves.push("add {chain[i]} after {chain[i - 1]} {written}")
  }

  if moves.is_empty() { moves.push("pass") }
  var clients = List<Client>()
  for i in 0..moves.size {
    clients.push(server.connect())
    _ = clients[i].ask("p{i}", "Type start")
  }

  _ = clients[0].ask("invite rex {level}\nstart", "It's p0's turn.")
  for i in 0..moves.size - 1 { _ = clients[i].ask(moves[i], "It's p{i + 1}'s turn.") }
  edit last = clients[moves.size - 1]
  _ = last.ask("who", "Here: ")

  began = Clock.monotonic()
  news = last.ask(moves[moves.size - 1], "It's p0's turn.")
  took = Clock.monotonic() - began
  Log.line("{took} as {level}, with {count} on the ring and words like {others[0]}")
  if took > 5s { panic("rex took too long") }
  server.stop()
  news
}
