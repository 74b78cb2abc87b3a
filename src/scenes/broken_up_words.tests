// A word that a player has broken up counts as already there for them.
import server/scenarios { close, wait }
import ../main {
  enter, expect_move, reply_to, send, start_game, stone_words, with_server, would_score,
}

test "breaking a word up and putting it back gains nothing" with scenarios {
  with_server(words: stone_words, () => {
    start_game(["ann"])
    expect_move(
      "ann",
      "add one after 5 x",
      "claims one, which was already there, and scores -1",
      "stonex",
    )
    expect would_score("ann", "add nest 6 -", 1)
    expect_move("ann", "add nest 6 -", "adds nest, which they broke up, and scores 1", "stone")
    expect reply_to("ann", "board").contains("Scores: ann 0\n")
  })
}

test "nor does writing the word somewhere else, and tightening afterward" with scenarios {
  with_server(words: stone_words, () => {
    start_game(["ann"])
    expect_move(
      "ann",
      "add one after 5 x",
      "claims one, which was already there, and scores -1",
      "stonex",
    )
    expect_move(
      "ann",
      "add nest after 6",
      "adds nest, which they broke up, and scores -4",
      "stonexnest",
    )
    expect_move("ann", "tighten 1-5 7-10", "tightens the serpent, and scores 5", "stone")
    expect reply_to("ann", "board").contains("Scores: ann 0\n")
  })
}

test "a word that one player broke up is still new to everyone else" with scenarios {
  with_server(words: stone_words, () => {
    start_game(["ann", "bob"])
    enter(["cy"])
    expect_move("ann", "add cat after 5", "adds cat, and scores 0", "stonecat")
    expect would_score("ann", "add nest 4-5", -2)
    for name in ["bob", "cy"] { expect would_score(name, "add nest 4-5", 2) }
    expect_move("bob", "add nest 4-5", "adds nest, and scores 2", "stonestcat")
  })
}

test "a tightening can break a word up" with scenarios {
  with_server(words: stone_words, () => {
    start_game(["ann", "bob"])
    expect_move(
      "ann",
      "add one after 5 xt",
      "claims one, which was already there, and scores -2",
      "stonext",
    )
    expect_move("bob", "tighten 1-5", "tightens the serpent, and scores 2", "stone")
    expect would_score("bob", "add next 4-5", -2)
    expect would_score("ann", "add next 4-5", 2)
  })
}

test "a word stays broken up when its player disconnects, but not in the next game" with scenarios {
  with_server(words: stone_words, () => {
    start_game(["ann", "bob"])
    _ = send("ann", "add cat after 5\n")
    close("ann")
    wait(each(1s, 22s))
    enter(["ann"])
    expect would_score("ann", "add nest 4-5", -2)

    for name in ["bob", "ann", "bob"] { _ = send(name, "pass\n") }
    expect reply_to("ann", "start").contains("Ring: one\n")
    expect would_score("ann", "add nest 2-3", 2)
  })
}

test "trying a move, or being refused, breaks up nothing" with scenarios {
  with_server(words: stone_words, () => {
    start_game(["ann", "bob"])
    expect would_score("ann", "add cat after 5", 0)
    expect reply_to("ann", "add cat after 1") == "Refused: that would lose stone.\n"
    _ = send("ann", "pass\n")
    _ = send("bob", "add cat after 5\n")
    expect_move("ann", "add nest 4-5", "adds nest, and scores 2", "stonestcat")
  })
}

test "a broken-up word that's back on the ring is announced as already there" with scenarios {
  with_server(words: stone_words, () => {
    start_game(["ann"])
    expect send("ann", "help\n").contains("Once a move of yours breaks up a word")
    _ = send("ann", "add one after 5 x\ntighten 1-5\n")
    expect_move("ann", "add nest", "claims nest, which was already there, and scores 0", "stone")
  })
}
