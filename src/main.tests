// These tests run the real main on a simulated network and clock, so a wait takes no time and a
// race can be repeated.
import server/scenarios { write_bytes }

pub const greeting = "The Tightening Serpent. What's your name?\n"

pub const few_words = "serpent trust toes pen cat dog rust"

// On the first game's ring, nest can be read across the join.
pub const stone_words = "stone one nest cat next"

// Runs the scene against a fresh server. An option that's left out isn't given to the server, which
// then uses its own default.
pub fn with_server(
  words: Str? = none,
  length: Int? = none,
  shrink: Int? = none,
  turn_time: Duration? = none,
  scene: fn(),
) {
  var settings: List<Text> = ["--listen", "127.0.0.1:8090"], files = List<(Str, [u8])>()
  if words is some(list) {
    settings += ["--words", "words.txt"]
    files.push(("words.txt", list.bytes))
  }

  if length is some(letters) { settings += ["--length", "{letters}"] }
  if shrink is some(letters) { settings += ["--shrink", "{letters}"] }
  if turn_time is some(time) { settings += ["--turn-time", "{time}"] }
  scenarios.run(main, settings: settings, files: files, scene)
}

// Sends text on the named connection, which stays open, and returns what arrives within a second.
pub fn send(connection: Str, text: Str) -> Text {
  write_bytes(connection, text, 1s).bytes().utf8_lossy()
}

pub fn receive(connection: Str) -> Text { send(connection, "") }

// Types a line, and returns just what follows from it.
pub fn reply_to(name: Str, line: Str) -> Text {
  _ = receive(name)
  send(name, "{line}\n")
}

// Makes a move that has to be announced with this outcome, and leave this ring.
pub fn expect_move(name: Str, move: Str, outcome: Str, ring: Str) {
  news = reply_to(name, move)
  expect news.starts_with("{name} {outcome}.\n") and news.contains("\nRing: {ring}\n")
}

pub fn would_score(name: Str, move: Str, score: Int) -> Bool {
  reply_to(name, "try {move}").starts_with("That would score {score},")
}

// Connects each of these players, and drops what they've been sent so far.
pub fn enter(names: [Str]) {
  for name in names { expect send(name, "{name}\n").contains("Welcome, {name}.") }
  for name in names { _ = receive(name) }
}

// Starts a game between these players, and drops what they've been sent so far.
pub fn start_game(names: [Str]) {
  enter(names)
  expect send(names[0], "start\n").ends_with("It's {names[0]}'s turn.\n")
  for name in names { _ = receive(name) }
}

// ann comes, invites rex at this level and starts a game.
pub fn start_with_rex(level: Str = "hard") {
  enter(["ann"])
  expect send("ann", "invite rex {level}\nstart\n").ends_with("It's ann's turn.\n")
}

pub fn watchers(count: Size) -> List<Text> { List.filled_by(count, i => "w{i}") }

test "help's examples do what it says" with scenarios {
  with_server(() => {
    start_game(["ann"])
    (move, score, ring) = each(
      ("add trust 7", 1, "serpentrust"),
      ("add toes 7-1", 2, "serpentoe"),
      ("add cat after 7", 0, "serpentcat"),
      ("add cat after serpent", 0, "serpentcat"),
      ("add trust 7 trusty", 0, "serpentrusty"),
      ("add pen", 0, "serpent"),
    )
    expect send("ann", "help\n").contains(move)
    expect send("ann", "try {move}\n")
      == "That would score {score}, and leave {ring.size} letters: {ring}\n"
  })
}

test "help's tightening works on the ring that it names" with scenarios {
  with_server(() => {
    start_game(["ann"])
    help = send("ann", "help\n")
    move = each("tighten 1-7 11-15 8-10", "tighten serpent trust cat")
    expect help.contains(move)
    expect help.contains("serpentcattrust becomes serpentrustcat, and saves 1")
    expect_move("ann", "add cat after 7", "adds cat, and scores 0", "serpentcat")
    expect_move("ann", "add trust after 10", "adds trust, and scores 0", "serpentcattrust")
    expect send("ann", "try {move}\n")
      == "That would score 1, and leave 14 letters: serpentrustcat\n"
  })
}

// The examples are read from the advice itself, so one that's added later is tried too.
test "the advice on a mistyped move has only moves that work" with scenarios {
  with_server(() => {
    start_game(["ann"])
    mistyped = each("add", "tighten")
    if mistyped == "tighten" { _ = send("ann", "add cat after 7\nadd trust after 10\n") }
    advice = send("ann", "{mistyped}\n")
    expect advice.starts_with("Write it like: {mistyped} ") and advice.contains(" serpent")
    for example in advice.trim_prefix("Write it like: ").trim_suffix(".\n").split(',') {
      expect send("ann", "try {example.trim_prefix(" or")}\n").starts_with("That would score")
    }
  })
}

test "README's session goes as it says" with scenarios {
  with_server(() => {
    start_game(["ann", "bob"])
    expect send("ann", "add toes 7-1\n") == """
      ann adds toes, and scores 2.

      Round 1. The serpent has 9 letters and is allowed 60: 51 to spare.

         1   2   3   4   5   6   7   8   9
         s   e   r   p   e   n   t   o   e > ser..

      Ring: serpentoe
      Claimed: serpent 1-7, toes 7-1
      Scores: ann 2, bob 0
      It's bob's turn.

      """
    expect reply_to("bob", "add owl after 9") == "Refused: that would lose toes.\n"
  })
}

test "help explains computer players" with scenarios {
  with_server(() => {
    enter(["ann"])
    help = reply_to("ann", "help")
    expect help.contains("invite rex hard") and help.contains("dismiss rex")
    expect send("ann", "invite rex hard\ndismiss rex\n").ends_with("(hard).\nrex has left.\n")
  })
}
