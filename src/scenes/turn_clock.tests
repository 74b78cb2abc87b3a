// The time that a player has for their turn.
import server/scenarios { wait, write_bytes }
import ../main { enter, expect_move, receive, reply_to, send, start_game, with_server }

test "a silent player loses the turn after three minutes, and is skipped until they speak"
    with scenarios {
  with_server(() => {
    start_game(["ann", "bob"])
    wait(170s)
    _ = send("ann", "board\nadd cow 1\n")  // Neither of these buys more time.
    expect receive("bob") == ""
    wait(10s)
    news = receive("bob")
    expect news.starts_with("ann ran out of time")
    expect news.ends_with("Scores: ann 0 (away), bob 0\nIt's bob's turn.\n")

    wait(170s)
    expect send("bob", "add trust 7\n").ends_with("It's bob's turn.\n")
    expect reply_to("ann", "add pen") == "Refused: it isn't your turn.\n"
    wait(170s)
    expect send("bob", "add pen\n").ends_with("Scores: ann 0, bob 1\nIt's ann's turn.\n")
  })
}

test "a player who's alone isn't timed until someone comes" with scenarios {
  with_server(() => {
    start_game(["ann"])
    wait(10m)
    expect send("bob", "bob\n").ends_with("It's ann's turn.\n")
    wait(170s)
    expect receive("bob") == ""
    wait(15s)
    expect receive("bob").contains("Game over: all the players are away.")
  })
}

test "a move that races the clock either counts or is refused" with scenarios {
  with_server(() => {
    start_game(["ann", "bob"])
    wait(176s + 500ms * each(0..8))
    _ = simulate(only: [], () => send("ann", "add trust 7\n"))
    wait(5s)
    news = receive("bob")
    expect news.contains("ann adds trust") != news.contains("ann ran out of time")
    expect news.count("It's bob's turn.") == 1 and not news.contains("bob ran out")
  })
}

test "a turn may take over two hours, if the host allows that" with scenarios {
  with_server(turn_time: 3h, () => {
    start_game(["ann", "bob"])
    wait(150m)
    expect_move("ann", "add trust 7", "adds trust, and scores 1", "serpentrust")
    expect receive("bob").ends_with("It's bob's turn.\n")
  })
}

// Only the turn's clock may hurry a player, however slow the others are and whatever has been
// typed.
test "players who each take nearly all their time stay connected for the round" with scenarios {
  (turn_time, count) = each((2m, 1), (3m, 32), (5m, 32), (70m, 2), (3h, 3))
  typed_early = each("", "pa", "pass")
  with_server(turn_time: turn_time, () => {
    names = List.filled_by(count, i => "p{i}")
    enter(names)
    _ = write_bytes(names[0], "start\n", 0s)
    for name in names { _ = write_bytes(name, typed_early, 0s) }

    for name in names {
      wait(turn_time - 10s)
      news = send(name, "pass\n".trim_prefix(typed_early))
      expect news.contains("{name} passes.")
      expect not news.contains("has left") and not news.contains("ran out of time")
    }
  })
}

test "a mistyped line doesn't bring back a player who ran out of time, but a command does"
    with scenarios {
  with_server(turn_time: 3s, () => {
    enter(["ann", "bob"])
    _ = send("ann", "start\n")
    wait(3s)
    expect receive("ann").starts_with("ann ran out of time")
    for line in ["try pass", "words 4", "start now"] {
      expect send("ann", "{line}\n") == "That isn't a command. Type help.\n"
    }

    expect reply_to("bob", "board").ends_with("Scores: ann 0 (away), bob 0\nIt's bob's turn.\n")
    _ = send("ann", "who\n")
    expect send("bob", "board\n").ends_with("Scores: ann 0, bob 0\nIt's bob's turn.\n")
  })
}
