// Plays a large game against the built server, on real sockets: a full room, the longest ring, a
// dictionary for a word list, and a move on every turn until the serpent chokes.
import random
import ./harness { Client, Server }

const players = 32
const word_size = 16
const ring_size = 192  // 12 words end to end, which fits the longest length for 9 rounds

fn main() {
  // The list has every stretch of the planned ring, so there's always a word to claim.
  var rng = random.new(1)
  ring = random_letters(edit rng, ring_size)
  stretches = List.filled_by(2 * ring_size, i => {
    start = i % ring_size
    copy (ring + ring)[start..start + word_size - i / ring_size]
  })

  others = List.filled_by(300_000, _ => random_letters(edit rng, 9))
  server = Server.start_largest(stretches + others)

  var clients = List<Client>()
  for i in 0..players {
    clients.push(server.connect())
    _ = clients[i].ask("p{i}", "Type start")
  }

  _ = clients[0].ask("words", "more. Type words")
  clients[0].send("start")
  var moves = List<Text>()
  for start in word_size..ring_size by word_size {
    moves.push("add {stretches[start]} after {start}")
  }

  for i, word in stretches {
    if i >= ring_size or i % word_size != 0 { moves.push("add {word}") }
  }

  for turn in 0..9 * players {
    for edit client in clients { _ = client.read_until("It's p{turn % players}'s turn.") }
    clients[turn % players].send(moves[turn])
  }

  for edit client in clients { _ = client.read_until("is allowed 191: 1 too many!") }

  // The longest line there can be, with as many copies of the whole ring as it holds.
  _ = clients[0].ask(
    "tighten{" 2-1 1".repeat(169)}",
    "Refused: that wouldn't make the ring any shorter.",
  )

  // As many words as a line holds. They're the ring's own 12, five times round but for the last.
  names = List.filled_by(59, i => stretches[i * word_size % ring_size]).join(" ")
  _ = clients[0].ask("tighten {names}", "Refused: that wouldn't make the ring any shorter.")
  _ = clients[0].ask("tighten {names} unclaimed", "Refused: unclaimed isn't a claimed word.")
  _ = clients[0].ask("tighten 1-191", "Refused: that would lose {stretches[176]}, {stretches[177]}")
  for turn in 0..players { _ = clients[turn].ask("pass", "p{turn} passes.") }
  _ = clients[0].read_until("p{players - 1} passes.")
  last = clients[0].ask("who", "Here: ")
  if not last.contains("chokes on its tail") or not last.contains("Ring: {ring}\n") {
    panic("the game ended wrongly")
  }

  server.stop()
}

fn random_letters(edit rng: random.Rng, count: Size) -> Text {
  List.filled_by(count, _ => u8(97 + rng.below(26))).utf8_lossy()
}
