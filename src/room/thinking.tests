import ../helpers { after, over }

// ann has passed, and it's rex's turn. A scene can't stop there, since thinking takes no time in
// one.
fn room_with_rex_to_move() -> Room {
  var room = room_with(["ann"], words: "stone next nest")
  for line in ["invite rex", "start", "pass"] { _ = room.reply_to("ann", line) }
  room
}

test "people come, go and are answered in a computer player's turn, which isn't timed" {
  var room = room_with_rex_to_move(), tx = Tx.for_test()
  turn = room.computer_turn() else panic("it's rex's turn")
  for name in ["bob", "cy"] { _ = room.enter(edit tx, name) }
  room.leave(edit tx, "cy")
  _ = room.take_outbox("ann")
  expect room.reply_to("ann", "add next 4-5") == "Refused: it isn't your turn.\n"
  room.end_late_turn(edit tx, Clock.monotonic() + 1h)
  expect room.reply_to("ann", "board").ends_with("Scores: ann 0, rex 0\nIt's rex's turn.\n")

  _ = tasks.sleep(4s)
  room.finish_computer_turn(edit tx, turn, over("next", 4, 5))
  expect room.take_outbox("ann").text.starts_with("rex plays: add next 4-5\nrex adds next")
  expect room.turn_deadline == Clock.monotonic() + 1m
}

test "a move that was being worked out when the game ended is never made" {
  var room = room_with_rex_to_move(), tx = Tx.for_test()
  turn = room.computer_turn() else panic("it's rex's turn")
  _ = room.enter(edit tx, "bob")
  _ = room.take_outbox("bob")
  room.leave(edit tx, "ann")
  news = room.take_outbox("bob").text
  expect news.starts_with("ann has left.\n\nRound 1.")
  expect news.contains("Game over: all the players are away.")

  // In the last of these, rex has the same seat in the same round of a later game.
  lines = ["start", "rex", "pass", "start", "pass"]
  for line in lines[..each(0, 1, 5)] {
    if line == "rex" and room.computer_turn() is some(other) {
      room.finish_computer_turn(edit tx, other, none)
    } else {
      _ = room.reply_to("bob", line)
    }
  }

  board = room.reply_to("bob", "board")
  room.finish_computer_turn(edit tx, turn, each(some(over("next", 4, 5)), none))
  expect room.reply_to("bob", "board") == board
}

test "a computer player's illegal move would only be a pass" {
  var room = room_with_rex_to_move(), tx = Tx.for_test()
  turn = room.computer_turn() else panic("it's rex's turn")
  room.finish_computer_turn(edit tx, turn, after("next", 2))
  expect room.take_outbox("ann").text.starts_with("rex passes.\n")
}
