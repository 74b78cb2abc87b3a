// Making and trying moves with numbers, and how the ring is shown afterward.
import tasks
import server/scenarios
import ../main { enter, expect_move, few_words, receive, reply_to, send, start_game, with_server }

// As in a dictionary, the opening word is one that's soon on the ring more than once.
const banana_words = "a banana ban an"

test "a whole game, until the serpent chokes" with scenarios {
  with_server(words: few_words, length: 20, () => {
    start_game(["ann", "bob"])
    expect_move("ann", "add pen", "claims pen, which was already there, and scores 0", "serpent")
    expect reply_to("bob", "add cat after 4") == "Refused: that would lose serpent, pen.\n"
    expect send("bob", "add cow after 7\n")
      .starts_with("Refused: that word isn't on the host's list.")
    expect send("bob", "add cat after 8\n") == "Refused: the ring has no letter with that number.\n"
    expect send("bob", "add cat\n") == "Refused: your word wouldn't be readable on the ring.\n"
    expect send("bob", "add\n").starts_with("Write it like")
    expect receive("ann") == ""

    expect send("bob", "add dog after 7\n")
      .contains("Round 2. The serpent has 10 letters and is allowed 17")
    expect_move("ann", "add trust after 10", "adds trust, and scores 0", "serpentdogtrust")
    tightened = send("bob", "tighten 1-7 11-15 8-10\n")
    expect tightened.contains("bob tightens the serpent, and scores 1.")
    expect tightened.contains("Round 3. The serpent has 14 letters and is allowed 14")
    expect reply_to("ann", "add cat after 14")
      .ends_with("17 letters, which is more than allowed.\n")

    expect_move(
      "ann",
      "add rust",
      "claims rust, which was already there, and scores 0",
      "serpentrustdog",
    )
    expect send("bob", "pass\n").contains("is allowed 11: 3 too many!")
    _ = send("ann", "pass\n")
    expect send("bob", "pass\n").ends_with(
      "Game over: the serpent is too long, and chokes on its tail. bob wins! Type start to play again.\n"
    )
  })
}

test "a word across the join is scored, and then protected" with scenarios {
  with_server(words: few_words, () => {
    start_game(["ann", "bob"])
    expect_move("ann", "add toes 7-1", "adds toes, and scores 2", "serpentoe")
    expect receive("bob").contains("Ring: serpentoe\nClaimed: serpent 1-7, toes 7-1\n")
    expect send("bob", "add dog after 9\n") == "Refused: that would lose toes.\n"
  })
}

test "when players go for one word at once, it's claimed and scored once" with scenarios {
  with_server(() => {
    names = ["ann", "bob", "cy"]
    start_game(names)
    _ = simulate(only: [], () => tasks.map(names, name => send(name, "add trust 7\n")))
    expect send("cy", "board\n")
      .ends_with("Claimed: serpent 1-7, trust 7-11\nScores: ann 1, bob 0, cy 0\nIt's bob's turn.\n")
  })
}

test "anyone can try a move, and nobody else sees it" with scenarios {
  with_server(() => {
    start_game(["ann", "bob"])
    board = send("ann", "board\n")
    expect send("bob", "try add toes 7-1\n")
      == "That would score 2, and leave 9 letters: serpentoe\n"
    expect send("bob", "try tighten 1-6\n") == "Refused: that would lose serpent.\n"
    expect send("bob", "try add cow after 7\n").starts_with("Refused: that word isn't on")
    expect send("ann", "board\n") == board
  })
}

test "words lists what's still to be claimed" with scenarios {
  with_server(words: few_words, () => {
    enter(["ann"])
    expect send("ann", "words\n") == "cat dog pen rust serpent toes trust\n"
    _ = send("ann", "start\nadd trust 7\n")
    expect send("ann", "words\n") == "cat dog pen rust toes\n"
    expect send("ann", "words us\n") == "rust\n"
    expect send("ann", "words serp\n") == "No unclaimed word matches.\n"
  })
}

test "claiming a word that's already there leaves the numbers as they were" with scenarios {
  with_server(words: banana_words, () => {
    start_game(["ann"])
    expect reply_to("ann", "add banana after 1")
      .contains("Ring: abanana\nClaimed: a 1-1, banana 2-7\n")
    for word in ["ban", "an"] {
      expect reply_to("ann", "try add {word}")
        == "That would score 0, and leave 7 letters: abanana\n"
      expect_move(
        "ann",
        "add {word}",
        "claims {word}, which was already there, and scores 0",
        "abanana",
      )
    }
  })
}

test "an add that spares a longer opening word leaves that copy at 1" with scenarios {
  with_server(words: "an banana ban nab", () => {
    start_game(["ann"])
    expect reply_to("ann", "add banana after 2").contains("Ring: anbanana\n")
    (move, ring) = each(
      ("add ban", "anbanana"),
      ("add ban after 1 -", "anbanana"),
      ("add nab after 2", "annabbanana"),
      ("add nab after 8", "anbanananab"),
      ("add nab 7-8", "anbananab"),
    )
    expect reply_to("ann", "try {move}").ends_with(" letters: {ring}\n")
    expect reply_to("ann", move).contains("Ring: {ring}\n")
  })
}

test "an add that writes nothing only claims a word that's there, and still readable"
    with scenarios {
  with_server(() => {
    start_game(["ann"])
    expect reply_to("ann", "add cat after 3 -")
      == "Refused: your word wouldn't be readable on the ring.\n"
    expect reply_to("ann", "add pen 3 -") == "Refused: that would lose serpent.\n"
    news = reply_to("ann", "add pen after 3 -")
    expect news.starts_with("ann claims pen, which was already there, and scores 0.\n")
    expect news.contains("Ring: serpent\nClaimed: serpent 1-7, pen 4-6\n")
  })
}

test "a move with several faults is refused for the first, when it's tried too" with scenarios {
  with_server(() => {
    start_game(["ann"])
    too_many = "x".repeat(17)
    (move, reason) = each(
      ("add zzz after 99 {too_many}", "that word isn't on the host's list. Type words to see it."),
      ("add serpent after 99 {too_many}", "the ring has no letter with that number."),
      ("add serpent after 3 {too_many}", "a move may replace up to 8 letters, and write up to 16."),
      ("add serpent after 3 x", "that word is already claimed."),
    )
    for line in [move, "try {move}"] { expect reply_to("ann", line) == "Refused: {reason}\n" }
  })
}

test "a move is announced with the whole board, and whose turn is next" with scenarios {
  with_server(() => {
    start_game(["ann", "bob"])
    expect send("ann", "add toes 7-1\n") == """
      ann adds toes, and scores 2.

      Round 1. The serpent has 9 letters and is allowed 60: 51 to spare.

         1   2   3   4   5   6   7   8   9
         s   e   r   p   e   n   t   o   e > ser..

      Ring: serpentoe
      Claimed: serpent 1-7, toes 7-1
      Scores: ann 2, bob 0
      It's bob's turn.

      """
    expect reply_to("bob", "add owl after 9") == "Refused: that would lose toes.\n"
  })
}
