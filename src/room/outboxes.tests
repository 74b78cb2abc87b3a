import random

// Has someone come or go, in one of the ways that are open, and returns the line that announces it.
fn Room.come_or_go(edit self, edit rng: random.Rng) -> Text {
  var tx = Tx.for_test()
  name = ["bob", "abcdefghijklmnop", "qrstuvwxyzabcdef"][rng.below(3)]
  is_playing = not @seated_names().is_empty()
  if @computers.has(name) and not is_playing {
    _ = @reply_to("cy", "dismiss {name}")
    "{name} has left."
  } else if not @names.has(name) and not is_playing and rng.below(2) == 0 {
    _ = @reply_to("cy", "invite {name}")
    "{name} is here, played by the computer (medium)."
  } else if @enter(edit tx, name) is :entered {
    "{name} is here."
  } else if rng.below(2) == 0 {
    @leave(edit tx, name)
    "{name} has left."
  } else {
    @lose_connection(edit tx, name, Clock.monotonic())
    if @seated_names().has(name) {
      "{name} has lost the connection, and has 20 seconds to come back."
    } else {
      "{name} has left."
    }
  }
}

test "an outbox that isn't emptied stops growing, and ends its connection" {
  var room = room_with(["ann", "deaf"]), tx = Tx.for_test()
  for _ in 0..300 {
    room.tell_everyone(edit tx, "a".repeat(1000))
    expect not room.take_outbox("ann").is_last
  }

  outbox = room.take_outbox("deaf")
  expect outbox.is_last and outbox.text.ends_with("a\nYou fell too far behind.\n")
  expect outbox.text.size < max_outbox_size + 100
}

test "however people come and go, a slow reader keeps up, and only misses what's beyond 100 a second" (
  seed: u32,
) {
  var room = room_with(["ann", "cy", "bob"], turn_time: 1h), rng = random.new(seed)
  if rng.below(2) == 0 { _ = room.reply_to("ann", "start") }
  _ = room.take_outbox("ann")
  _ = tasks.sleep(1s)

  // ann reads 50 bytes each millisecond.
  var unread = 0, announced_at = List<MonotonicTime>()
  for _ in 0..5 {
    pause_ms = [0, 1, 9, 11, 400][rng.below(5)]
    for _ in 0..[1, 99, 101, 1500][rng.below(4)] {
      line = room.come_or_go(edit rng)
      now = Clock.monotonic()
      heard = room.take_outbox("ann").text
      if heard != "{line}\n" {
        expect heard == "" and announced_at.last_items(100).count(at => now - at <= 1s) == 100
      }

      announced_at.push(now)
      unread += heard.size
      expect unread <= 25_000  // She's never more than half a second behind.

      if pause_ms > 0 { _ = tasks.sleep(Duration.from_ms(pause_ms)) }
      unread = max(unread - 50 * pause_ms, 0)
    }

    expect room.reply_to("ann", "who") == "{view.who(room.names, room.computers)}\n"
  }

  // Other news is never left out.
  if room.seated_names().is_empty() {
    _ = room.reply_to("cy", "start")
    expect room.take_outbox("ann").text.starts_with("cy starts a game.")
  } else {
    _ = room.take_outbox("cy")
    news = room.reply_to("ann", "pass")
    expect news.starts_with("ann passes.") and room.take_outbox("cy").text == news
  }
}
