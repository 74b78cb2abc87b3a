// The 20 seconds that a player has to come back, when their connection is lost.
import random
import tasks
import server/scenarios { close, wait, write_bytes }
import ../main {
  enter, expect_move, greeting, receive, reply_to, send, start_game, start_with_rex, with_server,
}

fn lost_connection(name: Str) -> Text {
  "{name} has lost the connection, and has 20 seconds to come back.\n"
}

// ann is ahead, and it's her turn as a round begins.
fn start_with_ann_ahead() {
  start_game(["ann", "bob"])
  _ = reply_to("ann", "add trust 7")
  _ = reply_to("bob", "pass")
  _ = receive("ann")
}

fn wait_until(ms: Int) { wait(Duration.from_ms(ms - scenarios.now())) }

// Plays at random, and returns the board that each step's player sees. Now and then one falls
// silent for up to 19 seconds, and then looks at the board. With `drops`, they're disconnected
// meanwhile, and see it by giving their name.
fn boards_seen(seed: u32, drops: Bool) -> List<Text> {
  var rng = random.new(seed), boards = List<Text>(), silent_since = Map<Text, Int>()
  names = ["ann", "bob", "cy"].first_items(1 + rng.below(3)).map(name => "{name}")
  lines = ["pass", "add cat after serpent", "add pen", "add owl after serpent", "add trust 7"]
  with_server(turn_time: [3s, 10s, 3m][rng.below(3)], () => {
    enter(names)
    _ = send("ann", if rng.below(2) == 0 { "invite rex\nstart\n" } else { "start\n" })
    if rng.below(2) == 0 { enter(["dee"]) }

    // Steps come at the same times in both runs, and never just as the clock is checked.
    began = scenarios.now()
    for step in 0..25 {
      drawn = names[rng.below(names.size)]
      name = names.first_where(name => silent_since.get(name) == step - 5) else drawn
      was_silent = silent_since.swap_remove(name) is not none
      at = began + 3800 * (step + 1) + 50
      wait_until(at - 200)
      _ = write_bytes(name, "", 10ms)  // This drops what they've been sent so far.
      wait_until(at)
      reply = send(name, if was_silent and drops { "{name}\n" } else { "board\n" })

      // A board before the last is news, which someone who was disconnected isn't sent.
      expect reply.contains("Round ")
      board = reply.split_text("Round ").last() else panic("a split has a part")
      boards.push(board)

      if board.contains("Game over") {
        _ = send(name, "start\n")
      } else if rng.below(2) == 0 {
        _ = send(name, "{lines[rng.below(lines.size)]}\n")
      } else {
        silent_since[name] = step
        if drops { close(name) }
      }
    }
  })

  boards
}

test "a player whose connection drops for a moment keeps their turn" with scenarios {
  with_server(() => {
    start_with_ann_ahead()
    is_own_turn = each(true, false)
    if is_own_turn { _ = send("ann", "pass\n") }
    close("bob")
    expect receive("ann") == lost_connection("bob")
    if not is_own_turn { expect send("ann", "pass\n").ends_with("It's bob's turn.\n") }
    expect send("ann", "who\n") == "Here: ann, bob\n"

    wait(2s)
    welcome = send("bob", "bob\n")
    expect welcome.starts_with("{greeting}Welcome, bob. Type help for the rules.\n\nRound 2.")
    expect welcome.ends_with("Scores: ann 1, bob 0\nIt's bob's turn.\n")
    expect receive("ann") == "bob is here.\n"
    expect send("other", "bob\n") == "{greeting}That name is taken. Try another.\n"

    wait(30s)
    expect send("bob", "add stem 10-11\n").starts_with("bob adds stem, and scores 2.\n")
  })
}

test "a player who stays away leaves after 20 seconds, and one who quits at once" with scenarios {
  with_server(() => {
    start_with_ann_ahead()
    _ = send("ann", "pass\n")
    if each(true, false) {
      wait(250ms * each(0..4))
      close("bob")
      wait(19.7s)
      expect receive("ann") == lost_connection("bob")
      wait(1.5s)
    } else {
      _ = write_bytes("bob", "quit\n", 0s)
    }

    news = write_bytes("ann", "", 300ms).bytes().utf8_lossy()
    expect news.starts_with("bob has left.\nbob's turn is skipped.\n")
    expect news.contains("Game over: a whole round went by without a move. ann wins!")
    expect send("ann", "who\n") == "Here: ann\n"
  })
}

test "a watcher who drops, or a player who quits and drops, leaves at once" with scenarios {
  with_server(() => {
    start_game(["ann", "bob"])
    enter(["cy"])
    _ = receive("ann")
    close("cy")
    expect receive("ann") == "cy has left.\n"
    _ = write_bytes("bob", "quit\n", 0s)
    close("bob")
    expect receive("ann") == "bob has left.\n"
  })
}

test "a player who stops reading in their own turn is dropped, and the turn moves on"
    with scenarios {
  with_server(() => {
    start_game(["deaf", "bob"])
    _ = write_bytes("deaf", "help\n".repeat(1000), 0s)
    wait(50s)
    expect send("bob", "who\n") == "Here: deaf, bob\n"

    // That's well before the turn's three minutes are up.
    wait(20s)
    expect receive("bob") == lost_connection("deaf")
    wait(15s)
    news = receive("bob")
    expect news.starts_with("deaf has left.\ndeaf's turn is skipped.\n")
    expect news.ends_with("Scores: deaf 0 (away), bob 0\nIt's bob's turn.\n")
  })
}

test "dropping and coming back doesn't change when a turn runs out" with scenarios {
  with_server(turn_time: 3s, () => {
    start_game(["ann", "bob", "cy"])
    _ = write_bytes("ann", "pass\n", 0s)
    for _ in 0..3 {
      close("bob")
      wait(400ms)
      _ = write_bytes("bob", "bob\n", 0s)
      wait(500ms)
    }

    expect receive("cy")
      .ends_with("bob's turn.\n{"{lost_connection("bob")}bob is here.\n".repeat(3)}")
    close("bob")
    wait(1.3s)
    news = receive("cy")
    expect news.starts_with("{lost_connection("bob")}bob ran out of time")
    expect news.ends_with("Scores: ann 0, bob 0 (away), cy 0\nIt's cy's turn.\n")
  })
}

test "a player who ran out of time while disconnected is skipped until they're back"
    with scenarios {
  with_server(turn_time: 10s, () => {
    start_game(["ann", "bob"])
    close("ann")
    wait(12s)
    expect receive("bob").ends_with("Scores: ann 0 (away), bob 0\nIt's bob's turn.\n")
    expect send("ann", "ann\n").ends_with("Scores: ann 0, bob 0\nIt's bob's turn.\n")
  })
}

test "a player who has lost the connection still counts as here when the game ends" with scenarios {
  with_server(() => {
    start_game(["ann", "bob"])
    _ = send("ann", "pass\n")
    close("ann")
    wait(10s)
    expect reply_to("bob", "pass").contains("Game over")
    expect send("bob", "invite ann\n") == "Refused: that name is taken.\n"
    expect send("bob", "start\n").ends_with("Scores: bob 0, ann 0\nIt's bob's turn.\n")

    // The new game gives her no more time.
    wait(11s)
    expect receive("bob") == "ann has left.\n"
  })
}

test "a game against the computer waits 20 seconds for its only person" with scenarios {
  with_server(() => {
    start_with_rex()
    close("ann")
    wait(2s)
    expect send("ann", "ann\n").ends_with("It's ann's turn.\n")
    expect send("ann", "who\n") == "Here: ann, rex (computer)\n"

    close("ann")
    wait(25s)
    expect send("cy", "cy\n").contains("Game over: all the players are away.")
    expect send("cy", "who\n") == "Here: cy\n"
  })
}

test "when clients race the 20 seconds for a player's name, one of them gets the seat"
    with scenarios {
  with_server(() => {
    start_game(["ann", "bob"])
    close("bob")
    wait(19.5s + 500ms * each(0..4))
    replies = simulate(only: [], () => tasks.map_index(2, i => send("client-{i}", "bob\n")))
    expect replies.count(reply => reply.contains("Welcome")) == 1
    wait(5s)
    expect receive("ann").ends_with("bob is here.\n")
    expect send("ann", "who\n") == "Here: ann, bob\n"
    expect send("ann", "pass\n").ends_with("Scores: ann 0, bob 0\nIt's bob's turn.\n")
  })
}

test "a game goes just the same whether its players drop for a while or only fall silent" (
  seed: u32,
) with scenarios {
  expect boards_seen(seed, drops: true) == boards_seen(seed, drops: false)
}

test "a player who's cut off for too long a line has the 20 seconds too" with scenarios {
  with_server(() => {
    start_game(["ann", "bob"])
    expect send("ann", "{"a".repeat(1025)}\n") == "That line is too long. Goodbye.\n"
    expect receive("bob") == lost_connection("ann")
    close("ann")
    enter(["ann"])
    expect_move("ann", "add toes 7-1", "adds toes, and scores 2", "serpentoe")
  })
}

test "when both players drop, the game goes on for the one who's back in time" with scenarios {
  with_server(() => {
    start_game(["ann", "bob"])
    _ = send("ann", "add toes 7-1\n")
    for name in ["ann", "bob"] { close(name) }
    wait(10s)
    expect send("bob", "bob\n").ends_with("Scores: ann 2, bob 0\nIt's bob's turn.\n")
    wait(8s)
    expect receive("bob") == ""
    wait(2s)
    expect receive("bob") == "ann has left.\n"
    expect send("bob", "add pen\n").ends_with("Scores: ann 2 (away), bob 0\nIt's bob's turn.\n")
  })
}
