import ./words

test "an outbox that isn't emptied stops growing, and ends its connection" {
  setup = Setup { words: Frozen.of(words.parse("cat dog")), length: 20, shrink: 1 }
  var room = Room { setup, turn_time: 1m }, tx = Tx.for_test()
  for name in ["ann", "deaf"] { _ = room.enter(edit tx, name) }
  for _ in 0..300 {
    room.tell_everyone(edit tx, "a".repeat(1000))
    expect not room.take_outbox("ann").is_last
  }

  outbox = room.take_outbox("deaf")
  expect outbox.is_last and outbox.text.ends_with("a\nYou fell too far behind.\n")
  expect outbox.text.size < max_outbox_size + 100
}
