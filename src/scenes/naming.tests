// Claimed words that stand for their numbers in a move.
import tasks
import server/scenarios
import ../main { enter, expect_move, reply_to, send, start_game, with_server, would_score }

fn start_with_cat_and_trust() {
  start_game(["ann"])
  expect_move("ann", "add cat after serpent", "adds cat, and scores 0", "serpentcat")
  expect_move("ann", "add trust after cat", "adds trust, and scores 0", "serpentcattrust")
}

test "claimed words can stand for their numbers" with scenarios {
  with_server(() => {
    start_with_cat_and_trust()
    expect_move(
      "ann",
      "tighten serpent trust cat",
      "tightens the serpent, and scores 1",
      "serpentrustcat",
    )
  })
}

test "named and numbered pieces may be mixed, and are judged as usual" with scenarios {
  with_server(() => {
    start_with_cat_and_trust()
    expect reply_to("ann", "try tighten serpent 11-15 cat")
      == "That would score 1, and leave 14 letters: serpentrustcat\n"
    expect reply_to("ann", "tighten serpent trust") == "Refused: that would lose cat.\n"
    expect reply_to("ann", "tighten serpent 1-99")
      == "Refused: the ring has no letter with that number.\n"
  })
}

test "other letters may follow a named word, and case doesn't matter" with scenarios {
  with_server(() => {
    start_game(["ann"])
    expect_move("ann", "ADD trust AFTER Serpent rust", "adds trust, and scores 1", "serpentrust")
    expect_move(
      "ann",
      "add pen after trust -",
      "claims pen, which was already there, and scores 0",
      "serpentrust",
    )
  })
}

test "a word that crosses the join can be named" with scenarios {
  with_server(() => {
    start_game(["ann"])
    expect_move("ann", "add toes 7-1", "adds toes, and scores 2", "serpentoe")
    expect reply_to("ann", "add owl after toes") == "Refused: that would lose serpent.\n"
    expect reply_to("ann", "tighten toes serpent")
      == "Refused: that wouldn't make the ring any shorter.\n"
    expect_move("ann", "add sea after toes eas", "adds sea, and scores 0", "serpentoesea")
  })
}

test "a command's own words can be claimed and named" with scenarios {
  with_server(words: "stone after add", () => {
    start_game(["ann"])
    expect_move("ann", "add after after stone", "adds after, and scores 0", "stoneafter")
    expect_move("ann", "add add after after", "adds add, and scores 0", "stoneafteradd")
  })
}

test "a word that's named as the ring changes is looked up when the move is judged" with scenarios {
  with_server(() => {
    start_game(["ann", "bob"])
    expect_move("ann", "add cat after serpent", "adds cat, and scores 0", "serpentcat")
    _ = reply_to("bob", "pass")
    (_, heard) = simulate(
      only: [],
      () => tasks.all(
        () => send("ann", "add owl after serpent\n"),
        () => send("bob", "add sea after cat\n"),
      ),
    )

    if heard.contains("Refused: it isn't your turn.") { _ = reply_to("bob", "add sea after cat") }
    expect reply_to("ann", "board").contains("Ring: serpentowlcatsea\n")
  })
}

test "only a claimed word can be named" with scenarios {
  with_server(() => {
    start_game(["ann"])
    prefix = each("", "try ")
    expect reply_to("ann", "{prefix}add cat after pen") == "Refused: pen isn't a claimed word.\n"
    for move in ["tighten serpent owl dog", "tighten 1-99 owl"] {
      expect reply_to("ann", "{prefix}{move}") == "Refused: owl isn't a claimed word.\n"
    }

    expect reply_to("ann", "{prefix}add serpent after zzz")
      == "Refused: zzz isn't a claimed word.\n"
    expect reply_to("ann", "{prefix}add zzz after pen")
      == "Refused: that word isn't on the host's list. Type words to see it.\n"
    expect_move("ann", "add pen", "claims pen, which was already there, and scores 0", "serpent")
    expect reply_to("ann", "{prefix}add cat after pen") == "Refused: that would lose serpent.\n"
  })
}

test "a word in the wrong place is only explained" with scenarios {
  with_server(() => {
    start_game(["ann"])
    board = reply_to("ann", "board")
    line = each("add cat serpent", "add cat after serpent-1", "tighten serpent-7")
    expect reply_to("ann", line).starts_with("Write it like: {line.cut(' ').0} ")
    expect reply_to("ann", "board") == board
  })
}

test "someone who can't move is told that, whatever they name" with scenarios {
  with_server(() => {
    enter(["ann", "bob"])
    move = each("add cat after owl", "tighten owl")
    expect reply_to("bob", move) == "Refused: no game has started. Type start.\n"
    _ = reply_to("ann", "start")
    expect reply_to("bob", move) == "Refused: it isn't your turn.\n"
    expect reply_to("bob", "try {move}") == "Refused: owl isn't a claimed word.\n"
    expect reply_to("bob", "try add cat after serpent")
      == "That would score 0, and leave 10 letters: serpentcat\n"
    enter(["cy"])
    expect reply_to("cy", move).starts_with("Refused: you're watching")

    for name in ["ann", "bob"] { _ = reply_to(name, "pass") }
    for line in [move, "try {move}", "try add zzz after owl"] {
      expect reply_to("ann", line).starts_with("Refused: the game is over.")
    }

    // The next game opens with adder.
    _ = reply_to("ann", "start")
    expect reply_to("bob", "add cat after serpent") == "Refused: serpent isn't a claimed word.\n"
  })
}

test "a word that's on the ring twice is shown at its first copy, whose number works"
    with scenarios {
  with_server(words: "stone one cat", () => {
    start_game(["ann"])
    expect reply_to("ann", "add one after stone")
      .contains("Ring: stoneone\nClaimed: stone 1-5, one 3-5\n")
    expect reply_to("ann", "add cat after one")
      == "Refused: one is on the ring more than once. Use a number.\n"
    expect_move("ann", "add cat after 5", "adds cat, and scores 0", "stonecatone")
  })
}

test "after a word that's on the ring twice is refused, wherever the ring starts" with scenarios {
  with_server(() => {
    start_game(["ann"])
    _ = reply_to("ann", "add cat after 7 {each("serpentcat", "catserpent")}")
    for prefix in ["", "try "] {
      expect reply_to("ann", "{prefix}add toes after serpent oe")
        == "Refused: serpent is on the ring more than once. Use a number.\n"
    }

    expect would_score("ann", "add owl after cat", 0)
    expect_move("ann", "tighten serpent cat", "tightens the serpent, and scores 7", "serpentcat")
  })
}

test "copies of a word count even if they overlap, or cross the join" with scenarios {
  with_server(words: "aba bab cat", () => {
    start_game(["ann"])
    expect_move("ann", "add bab after 3 b", "adds bab, and scores 2", "abab")
    for word in ["cat", "bab"] {
      expect reply_to("ann", "add {word} after aba")
        == "Refused: aba is on the ring more than once. Use a number.\n"
    }

    expect reply_to("ann", "add zzz after aba")
      == "Refused: that word isn't on the host's list. Type words to see it.\n"
    expect_move("ann", "add cat after 3", "adds cat, and scores 0", "abacatb")
  })
}
