// Coming, watching and leaving, and the news of it. reconnecting.tests has the 20 seconds that a
// lost connection is given.
import tasks
import server/scenarios { close, wait }
import ../main { enter, greeting, receive, reply_to, send, start_game, watchers, with_server }

test "members hear who comes and goes" with scenarios {
  with_server(() => {
    expect receive("ann") == greeting
    expect send("ann", " Ann\r\n").starts_with("Welcome, ann.")
    enter(["bob"])
    expect receive("ann") == "bob is here.\n"
    expect send("ann", "\nWHO\n") == "Here: ann, bob\n"
    expect send("bob", "quit\n") == "Goodbye.\n"
    expect receive("ann") == "bob has left.\n"
  })
}

test "when 31 people come at once, whoever was alone is told of each" with scenarios {
  with_server(() => {
    enter(["ann"])
    _ = tasks.map(watchers(31), name => send(name, "{name}\n"))
    news = receive("ann")
    expect news.count("\n") == 31 and watchers(31).all(name => news.contains("{name} is here.\n"))
  })
}

test "someone who invites and dismisses in a loop throws nobody out, and is always answered"
    with scenarios {
  with_server(() => {
    enter(["ann", "bob"])
    for _ in 0..10 {
      replies = send("bob", "invite abcdefghijklmnop\ndismiss abcdefghijklmnop\n".repeat(500))
      expect replies.count("is here") == 500 and replies.count("has left") == 500
    }

    expect send("ann", "who\n").ends_with("Here: ann, bob\n")
  })
}

test "a latecomer watches, and a player who drops out gets their seat back" with scenarios {
  with_server(() => {
    start_game(["ann", "bob"])
    expect send("cy", "cy\n").ends_with("Scores: ann 0, bob 0\nIt's ann's turn.\n")
    expect send("cy", "pass\n").starts_with("Refused: you're watching")

    close("ann")
    wait(22s)
    expect receive("bob").ends_with("Scores: ann 0 (away), bob 0\nIt's bob's turn.\n")
    expect send("ann", "ann\n").ends_with("Scores: ann 0, bob 0\nIt's bob's turn.\n")
  })
}

test "a player keeps their score while they're gone" with scenarios {
  with_server(() => {
    start_game(["ann", "bob"])
    _ = send("ann", "add toes 7-1\n")
    close("ann")
    wait(22s)
    expect send("bob", "add pen\n").ends_with("Scores: ann 2 (away), bob 0\nIt's bob's turn.\n")
    expect send("ann", "ann\n").ends_with("Scores: ann 2, bob 0\nIt's bob's turn.\n")
  })
}

test "a game that all its players have left is over" with scenarios {
  with_server(() => {
    start_game(["ann"])
    enter(["cy"])
    _ = send("ann", "quit\n")
    expect receive("cy").contains("Game over: all the players are away.")
    expect send("cy", "start\n").ends_with("It's cy's turn.\n")
  })
}

test "when one player moves as the next one quits, the move counts and the third has the turn"
    with scenarios {
  with_server(() => {
    start_game(["ann", "bob", "cy"])
    lines = [("ann", "add trust 7\n"), ("bob", "quit\n"), ("dee", "dee\n")]
    _ = simulate(only: [], () => tasks.map(lines, ((name, line)) => send(name, line)))
    wait(5s)
    expect send("cy", "board\n").ends_with("Scores: ann 1, bob 0 (away), cy 0\nIt's cy's turn.\n")
  })
}

test "a player who quit can still win, and their name is then free for a computer player"
    with scenarios {
  with_server(() => {
    start_game(["ann", "bob"])
    _ = send("ann", "add toes 7-1\nquit\n")
    _ = reply_to("bob", "pass")
    ending = reply_to("bob", "pass")
    expect ending.contains("Scores: ann 2 (away), bob 0\nGame over: ")
    expect ending.contains("ann wins!")
    expect reply_to("bob", "invite ann") == "ann is here, played by the computer (medium).\n"
    expect reply_to("bob", "start").ends_with("Scores: bob 0, ann 0\nIt's bob's turn.\n")
  })
}
