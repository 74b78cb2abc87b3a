// Starting a game: the host's options, the opening word, and who goes first.
import tasks
import server/scenarios { wait }
import ../main { enter, few_words, receive, send, start_game, with_server }

// Plays a game of passes among these players, and returns who went first.
fn pass_a_game(names: [Str]) -> Text {
  _ = send(names[0], "start\n")
  first = names.first_where(name => send(name, "board\n").ends_with("It's {name}'s turn.\n"))
  for _ in names {
    for name in names { _ = send(name, "pass\n") }
  }

  first else panic("someone has the turn")
}

test "the host's options set the length, the shrinking and the clock" with scenarios {
  with_server(length: 16, shrink: 16, turn_time: 20s, () => {
    start_game(["ann", "bob"])
    expect send("ann", "add pen\n").contains("is allowed 16: 9 to spare.")
    wait(17s)
    expect receive("ann") == ""
    wait(4s)
    expect receive("ann").contains("Game over: the serpent can't get any tighter.")
    expect send("ann", "try add trust 7\n")
      == "Refused: the game is over. Type start to play again.\n"
  })
}

test "a list whose lines end in CR alone has all its words" with scenarios {
  with_server(words: "cat\rdog\r# more\rowl\rhen\r", () => {
    enter(["ann"])
    expect send("ann", "words\n") == "cat dog hen owl\n"
  })
}

test "a game starts from the host's first word, and the next from the second" with scenarios {
  with_server(words: few_words, length: 20, () => {
    enter(["ann", "bob"])
    for line in ["pass", "add pen", "try add pen"] {
      expect send("ann", "{line}\n") == "Refused: no game has started. Type start.\n"
    }

    opening = send("bob", "start\n")
    expect opening.contains("Round 1. The serpent has 7 letters and is allowed 20")
    expect opening.ends_with("Claimed: serpent 1-7\nScores: ann 0, bob 0\nIt's ann's turn.\n")
    expect receive("ann") == opening

    expect send("bob", "start\n") == "Refused: a game is under way.\n"
    expect send("bob", "pass\n") == "Refused: it isn't your turn.\n"
    expect send("ann", "pass\n").ends_with("It's bob's turn.\n")
    expect send("bob", "pass\n").contains("Game over: a whole round went by without a move.")
    expect send("bob", "start\n").ends_with("trust 1-5\nScores: bob 0, ann 0\nIt's bob's turn.\n")
  })
}

test "when several start a game at once, there's one game" with scenarios {
  with_server(() => {
    names = ["ann", "bob", "cy"]
    enter(names)
    replies = simulate(only: [], () => tasks.map(names, name => send(name, "start\n")))
    for i, name in names {
      expect (replies[i] + receive(name)).count("starts a game") == 1
    }
  })
}

test "each game, the next of three players goes first" with scenarios {
  with_server(words: few_words, () => {
    enter(["ann", "bob", "cy"])
    for order in [["ann", "bob", "cy"], ["bob", "cy", "ann"], ["cy", "ann", "bob"]] {
      expect send("ann", "start\n")
        .ends_with("Scores: {order[0]} 0, {order[1]} 0, {order[2]} 0\nIt's {order[0]}'s turn.\n")
      for name in order { _ = send(name, "pass\n") }
    }

    // A finished game's words can be claimed in the next.
    expect send("ann", "words\n").ends_with("cat dog pen rust serpent toes trust\n")
  })
}

test "a newcomer doesn't let the same player go first again" with scenarios {
  with_server(() => {
    enter(["ann", "bob"])
    for first in ["ann", "bob", "ann"] { expect pass_a_game(["ann", "bob"]) == first }
    enter(["cy"])
    expect pass_a_game(["ann", "bob", "cy"]) == "bob"
  })
}

test "when someone leaves between games, the next player still goes first" with scenarios {
  with_server(() => {
    names = ["ann", "bob", "cy"]
    enter(names)
    for first in ["ann", "bob"] { expect pass_a_game(names) == first }
    leaver = each("ann", "bob")
    _ = send(leaver, "quit\n")
    expect pass_a_game(names.filter(name => name != leaver)) == "cy"
  })
}
