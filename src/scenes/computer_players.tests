// Inviting computer players, and playing against them.
import tasks
import server/scenarios { close, wait }
import ../main {
  enter, greeting, receive, reply_to, send, start_with_rex, stone_words, with_server, would_score,
}

test "computer players are invited and dismissed between games" with scenarios {
  with_server(words: stone_words, () => {
    enter(["ann"])
    expect reply_to("ann", "invite rex") == "rex is here, played by the computer (medium).\n"
    expect reply_to("ann", "who") == "Here: ann, rex (computer)\n"
    for name in ["ann", "REX"] {
      expect reply_to("ann", "invite {name}") == "Refused: that name is taken.\n"
    }

    expect send("bob", "rex\n") == "{greeting}That name is taken. Try another.\n"
    expect reply_to("ann", "invite max expert").starts_with("Write it like: invite rex")
    expect reply_to("ann", "who") == "Here: ann, rex (computer)\n"
    for name in ["ann", "max"] {
      expect reply_to("ann", "dismiss {name}") == "Refused: no computer player has that name.\n"
    }

    enter(["bob"])
    for level in ["easy", "medium", "hard"] {
      news = reply_to("ann", "invite {level}1 {level}")
      expect news == "{level}1 is here, played by the computer ({level}).\n"
      expect receive("bob") == news
    }

    expect reply_to("ann", "invite max") == "Refused: the room has 4 computer players already.\n"
    expect reply_to("ann", "invite bob") == "Refused: that name is taken.\n"
    expect reply_to("bob", "dismiss easy1") == "easy1 has left.\n"
    expect receive("ann") == "easy1 has left.\n"
    enter(["easy1"])
    expect reply_to("ann", "who")
      == "Here: ann, rex (computer), bob, medium1 (computer), hard1 (computer), easy1\n"

    expect reply_to("ann", "start")
      .contains("Scores: ann 0, rex 0, bob 0, medium1 0, hard1 0, easy1 0\n")
    for line in ["dismiss rex", "dismiss ann", "invite max", "invite ann"] {
      expect reply_to("ann", line) == "Refused: a game is under way.\n"
    }
  })
}

test "when two invitations and a newcomer race for one name, one of them gets it" with scenarios {
  with_server(() => {
    enter(["ann", "bob"])
    lines = [("ann", "invite rex\n"), ("bob", "invite rex hard\n"), ("rex", "rex\n")]
    replies = simulate(only: [], () => tasks.map(lines, ((name, line)) => send(name, line)))
    expect replies.count(reply => reply.contains("name is taken")) == 2
    expect reply_to("ann", "who").count("rex") == 1
  })
}

test "computer players go when the last person does" with scenarios {
  with_server(words: stone_words, () => {
    enter(["ann", "bob"])
    _ = send("ann", "invite rex\nquit\n")
    expect reply_to("bob", "who") == "Here: bob, rex (computer)\n"
    _ = send("bob", "quit\n")
    enter(["rex"])
    expect reply_to("rex", "who") == "Here: rex\n"
  })
}

test "a computer player moves by itself, as strongly as its level allows" with scenarios {
  (level, move, deed, ring) = each(
    ("hard", "add onerous 3-1", "adds onerous, and scores 4", "stonerou"),
    ("", "add next 4-5", "adds next, and scores 2", "stonext"),
    ("easy", "add echo 5-5", "adds echo, and scores 1", "stonecho"),
  )
  with_server(words: "stone echo next onerous", () => {
    start_with_rex(level)
    enter(["cy"])
    news = reply_to("ann", "pass")
    expect news.contains("It's rex's turn.\nrex plays: {move}\nrex {deed}.\n\nRound 2.")
    expect news.contains("Ring: {ring}\n") and news.ends_with("It's ann's turn.\n")
    expect receive("cy") == news
  })
}

test "a computer player settles a tie by the ring's length, and then by the list" with scenarios {
  (list, word) = each(("stone emit echo", "emit"), ("stone emit echo eel", "eel"))
  with_server(words: list, () => {
    start_with_rex()
    expect reply_to("ann", "pass").contains("rex adds {word}, and scores 1.\n")
  })
}

test "a computer player breaks up a word, wins, and goes first in the next game" with scenarios {
  with_server(words: "stone next nest", () => {
    start_with_rex()
    expect reply_to("ann", "pass").contains("rex plays: add next 4-5\n")
    expect would_score("ann", "add nest 1-2", 2)
    news = reply_to("ann", "pass")
    expect news.contains("It's rex's turn.\nrex passes.\n")
    expect news.contains("Game over: a whole round went by without a move. rex wins!")

    opening = reply_to("ann", "start")
    expect opening.contains("Ring: next\n") and opening.contains("It's rex's turn.\nrex plays: ")
    expect opening.ends_with("It's ann's turn.\n")
  })
}

test "a computer player tightens" with scenarios {
  with_server(words: "stone one cat", () => {
    start_with_rex()
    news = reply_to("ann", "add one after 5 xyz")
    expect news.contains("rex plays: tighten 1-5\nrex tightens the serpent, and scores 3.\n")
    expect news.contains("Scores: ann -3, rex 3\n")
  })
}

test "four computer players move in turn, and can share a tie" with scenarios {
  with_server(words: "stone one ton to on", () => {
    enter(["ann"])
    _ = send("ann", "invite a\ninvite b easy\ninvite c hard\ninvite d\nstart\n")
    expect reply_to("ann", "pass").lines().filter(line => line.contains(" plays: "))
      == ["a plays: add one", "b plays: add ton", "c plays: add to", "d plays: add on"]
    expect reply_to("ann", "pass").contains("It's a tie: ann, a, b, c, d.")
  })
}

test "a person's turn gets its full time after a computer player's" with scenarios {
  with_server(turn_time: 20s, () => {
    enter(["ann"])
    _ = send("ann", "invite rex\n")
    enter(["bob"])
    _ = send("ann", "start\n")
    wait(15s)
    expect reply_to("ann", "pass").ends_with("It's bob's turn.\n")
    wait(19s)
    expect not receive("bob").contains("ran out of time")
    wait(3s)
    expect receive("bob").starts_with("bob ran out of time")
  })
}

test "a computer player isn't kept waiting, and doesn't play on for a watcher" with scenarios {
  with_server(turn_time: 1s, () => {
    enter(["ann"])
    _ = send("ann", "invite rex hard\nstart\n")
    wait(3s)
    expect reply_to("ann", "board").ends_with("It's ann's turn.\n")
    _ = send("bob", "bob\n")
    wait(3s)
    news = receive("ann")
    expect news.starts_with("bob is here.\nann ran out of time")
    expect news.contains("Scores: ann 0 (away), rex 0\nGame over: all the players are away.")
    expect not news.contains("rex plays") and not news.contains("rex passes")
  })
}

test "a game goes on while one of its people is here, and no longer" with scenarios {
  with_server(() => {
    enter(["ann", "bob"])
    _ = send("ann", "invite rex\nstart\n")
    close("ann")
    wait(22s)
    news = reply_to("bob", "pass")
    expect news.contains("rex plays: ") and news.ends_with("It's bob's turn.\n")
    close("bob")
    wait(22s)
    expect send("cy", "cy\n").contains("Game over: all the players are away.")
    expect reply_to("cy", "who") == "Here: cy\n"
  })
}

test "when the last player quits as a computer player moves, nothing follows the ending"
    with scenarios {
  with_server(() => {
    start_with_rex()
    enter(["cy"])
    lines = [("ann", "pass\nquit\n"), ("dee", "dee\n")]
    _ = simulate(only: [], () => tasks.map(lines, ((name, line)) => send(name, line)))
    wait(5s)
    news = receive("cy").replace("dee is here.\n", "")
    expect news.count("Game over: all the players are away.") == 1
    expect news.ends_with("Type start to play again.\n") and news.count("rex plays") <= 1
  })
}

test "a computer player takes a worse place for a word whose best is above its level"
    with scenarios {
  with_server(words: "stone onerous", () => {
    level = each("medium", "easy")
    start_with_rex(level)
    news = reply_to("ann", "pass")
    if level == "medium" {
      expect news.contains("rex plays: add onerous 3-4\nrex adds onerous, and scores 2.\n")
      expect news.contains("Ring: stonerouse\n")
    } else {
      expect news.contains("rex adds onerous, and scores 1.\n")
    }
  })
}
