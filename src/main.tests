// The helpers that the tests in scenes/ share. Those run the real main on a simulated network and
// clock, so a wait takes no time and a race can be repeated.
import server/scenarios { write_bytes }

pub const greeting = "The Tightening Serpent. What's your name?\n"

pub const few_words = "serpent trust toes pen cat dog rust"

// On the first game's ring, nest can be read across the join.
pub const stone_words = "stone one nest cat next"

// Runs the scene against a fresh server. An option that's left out isn't given to the server, which
// then uses its own default.
pub fn with_server(
  words: Str? = none,
  length: Int? = none,
  shrink: Int? = none,
  turn_time: Duration? = none,
  scene: fn(),
) {
  var settings: List<Text> = ["--listen", "127.0.0.1:8090"], files = List<(Str, [u8])>()
  if words is some(list) {
    settings += ["--words", "words.txt"]
    files.push(("words.txt", list.bytes))
  }

  if length is some(letters) { settings += ["--length", "{letters}"] }
  if shrink is some(letters) { settings += ["--shrink", "{letters}"] }
  if turn_time is some(time) { settings += ["--turn-time", "{time}"] }
  scenarios.run(main, settings: settings, files: files, scene)
}

// Sends text on the named connection, which stays open, and returns what arrives within a second.
pub fn send(connection: Str, text: Str) -> Text {
  write_bytes(connection, text, 1s).bytes().utf8_lossy()
}

pub fn receive(connection: Str) -> Text { send(connection, "") }

// Types a line, and returns just what follows from it.
pub fn reply_to(name: Str, line: Str) -> Text {
  _ = receive(name)
  send(name, "{line}\n")
}

// Makes a move that has to be announced with this outcome, and leave this ring.
pub fn expect_move(name: Str, move: Str, outcome: Str, ring: Str) {
  news = reply_to(name, move)
  expect news.starts_with("{name} {outcome}.\n") and news.contains("\nRing: {ring}\n")
}

pub fn would_score(name: Str, move: Str, score: Int) -> Bool {
  reply_to(name, "try {move}").starts_with("That would score {score},")
}

// Connects each of these players, and drops what they've been sent so far.
pub fn enter(names: [Str]) {
  for name in names { expect send(name, "{name}\n").contains("Welcome, {name}.") }
  for name in names { _ = receive(name) }
}

// Starts a game between these players, and drops what they've been sent so far.
pub fn start_game(names: [Str]) {
  enter(names)
  expect send(names[0], "start\n").ends_with("It's {names[0]}'s turn.\n")
  for name in names { _ = receive(name) }
}

// ann comes, invites rex at this level and starts a game.
pub fn start_with_rex(level: Str = "hard") {
  enter(["ann"])
  expect send("ann", "invite rex {level}\nstart\n").ends_with("It's ann's turn.\n")
}

pub fn watchers(count: Size) -> List<Text> { List.filled_by(count, i => "w{i}") }
