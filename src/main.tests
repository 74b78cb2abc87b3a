// These tests run the real main on a simulated network and clock, so a wait takes no time and a
// race can be repeated.
import tasks
import server/scenarios { close, wait, write_bytes }

pub const greeting = "The Tightening Serpent. What's your name?\n"

pub const few_words = "serpent trust toes pen cat dog rust"

// On the first game's ring, nest can be read across the join.
pub const stone_words = "stone one nest cat next"

// Runs the scene against a fresh server. An option that's left out isn't given to the server, which
// then uses its own default.
pub fn with_server(
  words: Str? = none,
  length: Int? = none,
  shrink: Int? = none,
  turn_time: Duration? = none,
  scene: fn(),
) {
  var settings: List<Text> = ["--listen", "127.0.0.1:8090"], files = List<(Str, [u8])>()
  if words is some(list) {
    settings += ["--words", "words.txt"]
    files.push(("words.txt", list.bytes))
  }

  if length is some(letters) { settings += ["--length", "{letters}"] }
  if shrink is some(letters) { settings += ["--shrink", "{letters}"] }
  if turn_time is some(time) { settings += ["--turn-time", "{time}"] }
  scenarios.run(main, settings: settings, files: files, scene)
}

// Sends text on the named connection, which stays open, and returns what arrives within a second.
pub fn send(connection: Str, text: Str) -> Text {
  write_bytes(connection, text, 1s).bytes().utf8_lossy()
}

pub fn receive(connection: Str) -> Text { send(connection, "") }

// Types a line, and returns just what follows from it.
pub fn reply_to(name: Str, line: Str) -> Text {
  _ = receive(name)
  send(name, "{line}\n")
}

// Makes a move that has to be announced with this outcome, and leave this ring.
pub fn expect_move(name: Str, move: Str, outcome: Str, ring: Str) {
  news = reply_to(name, move)
  expect news.starts_with("{name} {outcome}.\n") and news.contains("\nRing: {ring}\n")
}

pub fn would_score(name: Str, move: Str, score: Int) -> Bool {
  reply_to(name, "try {move}").starts_with("That would score {score},")
}

// Connects each of these players, and drops what they've been sent so far.
pub fn enter(names: [Str]) {
  for name in names { expect send(name, "{name}\n").contains("Welcome, {name}.") }
  for name in names { _ = receive(name) }
}

// Starts a game between these players, and drops what they've been sent so far.
pub fn start_game(names: [Str]) {
  enter(names)
  expect send(names[0], "start\n").ends_with("It's {names[0]}'s turn.\n")
  for name in names { _ = receive(name) }
}

// ann comes, invites rex at this level and starts a game.
pub fn start_with_rex(level: Str = "hard") {
  enter(["ann"])
  expect send("ann", "invite rex {level}\nstart\n").ends_with("It's ann's turn.\n")
}

pub fn watchers(count: Size) -> List<Text> { List.filled_by(count, i => "w{i}") }

test "help's examples do what it says" with scenarios {
  with_server(() => {
    start_game(["ann"])
    (move, score, ring) = each(
      ("add trust 7", 1, "serpentrust"),
      ("add toes 7-1", 2, "serpentoe"),
      ("add cat after 7", 0, "serpentcat"),
      ("add cat after serpent", 0, "serpentcat"),
      ("add trust 7 trusty", 0, "serpentrusty"),
      ("add pen", 0, "serpent"),
    )
    expect send("ann", "help\n").contains(move)
    expect send("ann", "try {move}\n")
      == "That would score {score}, and leave {ring.size} letters: {ring}\n"
  })
}

test "help's tightening works on the ring that it names" with scenarios {
  with_server(() => {
    start_game(["ann"])
    help = send("ann", "help\n")
    move = each("tighten 1-7 11-15 8-10", "tighten serpent trust cat")
    expect help.contains(move)
    expect help.contains("serpentcattrust becomes serpentrustcat, and saves 1")
    expect_move("ann", "add cat after 7", "adds cat, and scores 0", "serpentcat")
    expect_move("ann", "add trust after 10", "adds trust, and scores 0", "serpentcattrust")
    expect send("ann", "try {move}\n")
      == "That would score 1, and leave 14 letters: serpentrustcat\n"
  })
}

// The examples are read from the advice itself, so one that's added later is tried too.
test "the advice on a mistyped move has only moves that work" with scenarios {
  with_server(() => {
    start_game(["ann"])
    mistyped = each("add", "tighten")
    if mistyped == "tighten" { _ = send("ann", "add cat after 7\nadd trust after 10\n") }
    advice = send("ann", "{mistyped}\n")
    expect advice.starts_with("Write it like: {mistyped} ") and advice.contains(" serpent")
    for example in advice.trim_prefix("Write it like: ").trim_suffix(".\n").split(',') {
      expect send("ann", "try {example.trim_prefix(" or")}\n").starts_with("That would score")
    }
  })
}

test "README's session goes as it says" with scenarios {
  with_server(() => {
    start_game(["ann", "bob"])
    expect send("ann", "add toes 7-1\n") == """
      ann adds toes, and scores 2.

      Round 1. The serpent has 9 letters and is allowed 60: 51 to spare.

         1   2   3   4   5   6   7   8   9
         s   e   r   p   e   n   t   o   e > ser..

      Ring: serpentoe
      Claimed: serpent 1-7, toes 7-1
      Scores: ann 2, bob 0
      It's bob's turn.

      """
    expect reply_to("bob", "add owl after 9") == "Refused: that would lose toes.\n"
  })
}

test "computer players are invited and dismissed between games" with scenarios {
  with_server(words: stone_words, () => {
    enter(["ann"])
    expect reply_to("ann", "invite rex") == "rex is here, played by the computer (medium).\n"
    expect reply_to("ann", "who") == "Here: ann, rex (computer)\n"
    for name in ["ann", "REX"] {
      expect reply_to("ann", "invite {name}") == "Refused: that name is taken.\n"
    }

    expect send("bob", "rex\n") == "{greeting}That name is taken. Try another.\n"
    expect reply_to("ann", "invite max expert").starts_with("Write it like: invite rex")
    expect reply_to("ann", "who") == "Here: ann, rex (computer)\n"
    for name in ["ann", "max"] {
      expect reply_to("ann", "dismiss {name}") == "Refused: no computer player has that name.\n"
    }

    enter(["bob"])
    for level in ["easy", "medium", "hard"] {
      news = reply_to("ann", "invite {level}1 {level}")
      expect news == "{level}1 is here, played by the computer ({level}).\n"
      expect receive("bob") == news
    }

    expect reply_to("ann", "invite max") == "Refused: the room has 4 computer players already.\n"
    expect reply_to("ann", "invite bob") == "Refused: that name is taken.\n"
    expect reply_to("bob", "dismiss easy1") == "easy1 has left.\n"
    expect receive("ann") == "easy1 has left.\n"
    enter(["easy1"])
    expect reply_to("ann", "who")
      == "Here: ann, rex (computer), bob, medium1 (computer), hard1 (computer), easy1\n"

    expect reply_to("ann", "start")
      .contains("Scores: ann 0, rex 0, bob 0, medium1 0, hard1 0, easy1 0\n")
    for line in ["dismiss rex", "dismiss ann", "invite max", "invite ann"] {
      expect reply_to("ann", line) == "Refused: a game is under way.\n"
    }
  })
}

test "when two invitations and a newcomer race for one name, one of them gets it" with scenarios {
  with_server(() => {
    enter(["ann", "bob"])
    lines = [("ann", "invite rex\n"), ("bob", "invite rex hard\n"), ("rex", "rex\n")]
    replies = simulate(only: [], () => tasks.map(lines, ((name, line)) => send(name, line)))
    expect replies.count(reply => reply.contains("name is taken")) == 2
    expect reply_to("ann", "who").count("rex") == 1
  })
}

test "computer players go when the last person does" with scenarios {
  with_server(words: stone_words, () => {
    enter(["ann", "bob"])
    _ = send("ann", "invite rex\nquit\n")
    expect reply_to("bob", "who") == "Here: bob, rex (computer)\n"
    _ = send("bob", "quit\n")
    enter(["rex"])
    expect reply_to("rex", "who") == "Here: rex\n"
  })
}

test "a computer player isn't kept waiting, and doesn't play on for a watcher" with scenarios {
  with_server(turn_time: 1s, () => {
    enter(["ann"])
    _ = send("ann", "invite rex hard\nstart\n")
    wait(3s)
    expect reply_to("ann", "board").ends_with("It's ann's turn.\n")
    _ = send("bob", "bob\n")
    wait(3s)
    news = receive("ann")
    expect news.starts_with("bob is here.\nann ran out of time")
    expect news.contains("Scores: ann 0 (away), rex 0\nGame over: all the players are away.")
    expect not news.contains("rex plays") and not news.contains("rex passes")
  })
}

test "a computer player moves by itself, as strongly as its level allows" with scenarios {
  (level, move, deed, ring) = each(
    ("hard", "add onerous 3-1", "adds onerous, and scores 4", "stonerou"),
    ("", "add next 4-5", "adds next, and scores 2", "stonext"),
    ("easy", "add echo 5-5", "adds echo, and scores 1", "stonecho"),
  )
  with_server(words: "stone echo next onerous", () => {
    start_with_rex(level)
    enter(["cy"])
    news = reply_to("ann", "pass")
    expect news.contains("It's rex's turn.\nrex plays: {move}\nrex {deed}.\n\nRound 2.")
    expect news.contains("Ring: {ring}\n") and news.ends_with("It's ann's turn.\n")
    expect receive("cy") == news
  })
}

test "a computer player settles a tie by the ring's length, and then by the list" with scenarios {
  (list, word) = each(("stone emit echo", "emit"), ("stone emit echo eel", "eel"))
  with_server(words: list, () => {
    start_with_rex()
    expect reply_to("ann", "pass").contains("rex adds {word}, and scores 1.\n")
  })
}

test "a computer player breaks up a word, wins, and goes first in the next game" with scenarios {
  with_server(words: "stone next nest", () => {
    start_with_rex()
    expect reply_to("ann", "pass").contains("rex plays: add next 4-5\n")
    expect would_score("ann", "add nest 1-2", 2)
    news = reply_to("ann", "pass")
    expect news.contains("It's rex's turn.\nrex passes.\n")
    expect news.contains("Game over: a whole round went by without a move. rex wins!")

    opening = reply_to("ann", "start")
    expect opening.contains("Ring: next\n") and opening.contains("It's rex's turn.\nrex plays: ")
    expect opening.ends_with("It's ann's turn.\n")
  })
}

test "a computer player tightens" with scenarios {
  with_server(words: "stone one cat", () => {
    start_with_rex()
    news = reply_to("ann", "add one after 5 xyz")
    expect news.contains("rex plays: tighten 1-5\nrex tightens the serpent, and scores 3.\n")
    expect news.contains("Scores: ann -3, rex 3\n")
  })
}

test "four computer players move in turn, and can share a tie" with scenarios {
  with_server(words: "stone one ton to on", () => {
    enter(["ann"])
    _ = send("ann", "invite a\ninvite b easy\ninvite c hard\ninvite d\nstart\n")
    expect reply_to("ann", "pass").lines().filter(line => line.contains(" plays: "))
      == ["a plays: add one", "b plays: add ton", "c plays: add to", "d plays: add on"]
    expect reply_to("ann", "pass").contains("It's a tie: ann, a, b, c, d.")
  })
}

test "a game goes on while one of its people is here, and no longer" with scenarios {
  with_server(() => {
    enter(["ann", "bob"])
    _ = send("ann", "invite rex\nstart\n")
    close("ann")
    wait(22s)
    news = reply_to("bob", "pass")
    expect news.contains("rex plays: ") and news.ends_with("It's bob's turn.\n")
    close("bob")
    wait(22s)
    expect send("cy", "cy\n").contains("Game over: all the players are away.")
    expect reply_to("cy", "who") == "Here: cy\n"
  })
}

test "a person's turn gets its full time after a computer player's" with scenarios {
  with_server(turn_time: 20s, () => {
    enter(["ann"])
    _ = send("ann", "invite rex\n")
    enter(["bob"])
    _ = send("ann", "start\n")
    wait(15s)
    expect reply_to("ann", "pass").ends_with("It's bob's turn.\n")
    wait(19s)
    expect not receive("bob").contains("ran out of time")
    wait(3s)
    expect receive("bob").starts_with("bob ran out of time")
  })
}

test "when the last player quits as a computer player moves, nothing follows the ending"
    with scenarios {
  with_server(() => {
    start_with_rex()
    enter(["cy"])
    lines = [("ann", "pass\nquit\n"), ("dee", "dee\n")]
    _ = simulate(only: [], () => tasks.map(lines, ((name, line)) => send(name, line)))
    wait(5s)
    news = receive("cy").replace("dee is here.\n", "")
    expect news.count("Game over: all the players are away.") == 1
    expect news.ends_with("Type start to play again.\n") and news.count("rex plays") <= 1
  })
}

test "help explains computer players" with scenarios {
  with_server(() => {
    enter(["ann"])
    help = reply_to("ann", "help")
    expect help.contains("invite rex hard") and help.contains("dismiss rex")
    expect send("ann", "invite rex hard\ndismiss rex\n").ends_with("(hard).\nrex has left.\n")
  })
}
