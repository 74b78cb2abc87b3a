// The helpers that the tests in room/ share.
import ./helpers { setup_of }

// A room that these people have entered, in this order.
fn room_with(
  names: [Str],
  words: Str = "cat dog",
  length: game.Length = 20,
  turn_time: TurnTime = 1m,
) -> Room {
  var room = Room(setup_of(words, length, shrink: 1), turn_time), tx = Tx.for_test()
  for name in names { _ = room.enter(edit tx, name) }
  room
}

// Returns what the member is sent for typing this line.
fn Room.reply_to(edit self, name: Str, line: Str) -> Text {
  var tx = Tx.for_test()
  @obey(edit tx, name, command.parse(line))
  @take_outbox(name).text
}
