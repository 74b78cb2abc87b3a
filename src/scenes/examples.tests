// The examples that players are given, in help, in advice and in README.md, work as they say.
import server/scenarios
import ../main { enter, expect_move, receive, reply_to, send, start_game, with_server }

test "help's examples do what it says" with scenarios {
  with_server(() => {
    start_game(["ann"])
    (move, score, ring) = each(
      ("add trust 7", 1, "serpentrust"),
      ("add toes 7-1", 2, "serpentoe"),
      ("add cat after 7", 0, "serpentcat"),
      ("add cat after serpent", 0, "serpentcat"),
      ("add trust 7 trusty", 0, "serpentrusty"),
      ("add pen", 0, "serpent"),
    )
    expect send("ann", "help\n").contains(move)
    expect send("ann", "try {move}\n")
      == "That would score {score}, and leave {ring.size} letters: {ring}\n"
  })
}

test "help's tightening works on the ring that it names" with scenarios {
  with_server(() => {
    start_game(["ann"])
    help = send("ann", "help\n")
    move = each("tighten 1-7 11-15 8-10", "tighten serpent trust cat")
    expect help.contains(move)
    expect help.contains("serpentcattrust becomes serpentrustcat, and saves 1")
    expect_move("ann", "add cat after 7", "adds cat, and scores 0", "serpentcat")
    expect_move("ann", "add trust after 10", "adds trust, and scores 0", "serpentcattrust")
    expect send("ann", "try {move}\n")
      == "That would score 1, and leave 14 letters: serpentrustcat\n"
  })
}

test "help explains computer players" with scenarios {
  with_server(() => {
    enter(["ann"])
    help = reply_to("ann", "help")
    expect help.contains("invite rex hard") and help.contains("dismiss rex")
    expect send("ann", "invite rex hard\ndismiss rex\n").ends_with("(hard).\nrex has left.\n")
  })
}

// The examples are read from the advice itself, so one that's added later is tried too.
test "the advice on a mistyped move has only moves that work" with scenarios {
  with_server(() => {
    start_game(["ann"])
    mistyped = each("add", "tighten")
    if mistyped == "tighten" { _ = send("ann", "add cat after 7\nadd trust after 10\n") }
    advice = send("ann", "{mistyped}\n")
    expect advice.starts_with("Write it like: {mistyped} ") and advice.contains(" serpent")
    for example in advice.trim_prefix("Write it like: ").trim_suffix(".\n").split(',') {
      expect send("ann", "try {example.trim_prefix(" or")}\n").starts_with("That would score")
    }
  })
}

// Copied from README.md. The player types the lines that are marked.
const first_game = """
  The Tightening Serpent. What's your name?
  > ann
  Welcome, ann. Type help for the rules.
  No game has started. Type start when everyone is here.
  > start
  ann starts a game. The allowed length shrinks by 3 each round, and a turn may take 180s.

  Round 1. The serpent has 7 letters and is allowed 60: 53 to spare.

     1   2   3   4   5   6   7
     s   e   r   p   e   n   t > ser..

  Ring: serpent
  Claimed: serpent 1-7
  Scores: ann 0
  It's ann's turn.
  > add toes 7-1
  ann adds toes, and scores 2.

  Round 2. The serpent has 9 letters and is allowed 57: 48 to spare.

     1   2   3   4   5   6   7   8   9
     s   e   r   p   e   n   t   o   e > ser..

  Ring: serpentoe
  Claimed: serpent 1-7, toes 7-1
  Scores: ann 2
  It's ann's turn.
  > add owl after 9
  Refused: that would lose toes.

  """

test "README's first game goes as it says" with scenarios {
  with_server(() => {
    var shown = receive("ann")
    for line in ["ann", "start", "add toes 7-1", "add owl after 9"] {
      shown.add("> {line}\n" + send("ann", "{line}\n"))
    }

    expect shown == first_game
  })
}
