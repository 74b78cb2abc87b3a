// The room's limit of 32, and the slots that are kept for players who have left.
import tasks
import server/scenarios { close, wait }
import ../main {
  enter, expect_move, greeting, receive, reply_to, send, start_game, stone_words, watchers,
  with_server,
}

const room_is_full = "{greeting}The room is full. Goodbye.\n"

test "the room holds 32" with scenarios {
  with_server(() => {
    for i in 0..32 { enter(["p{i}"]) }
    expect send("late", "late\n") == "{greeting}The room is full. Goodbye.\n"
  })
}

test "computer players count among the 32" with scenarios {
  with_server(() => {
    for name in watchers(29) { enter([name]) }
    _ = send("w0", "invite c1\ninvite c2\ninvite c3\n")
    expect reply_to("w0", "invite c4") == "Refused: the room is full.\n"
    expect send("late", "late\n") == room_is_full
    _ = send("w1", "quit\n")
    expect reply_to("w0", "invite c4").starts_with("c4 is here")
    expect reply_to("w0", "invite c5") == "Refused: the room has 4 computer players already.\n"
  })
}

test "a player who drops out gets back in, however many have come to watch" with scenarios {
  with_server(words: stone_words, () => {
    start_game(["ann", "bob", "cy"])
    expect_move("ann", "add next 4-5", "adds next, and scores 2", "stonext")
    close("ann")
    wait(22s)
    for name in watchers(29) { enter([name]) }
    expect send("late", "late\n") == room_is_full
    expect send("ann", "ann\n").contains("Scores: ann 2, bob 0, cy 0\n")

    // The slot is only kept until the game ends.
    close("ann")
    wait(22s)
    for name in ["bob", "cy", "bob"] { _ = send(name, "pass\n") }
    expect reply_to("cy", "pass").contains("Game over")
    expect send("late-again", "late\n").contains("Welcome, late.")
  })
}

test "when watchers race a player who quit for the last slots, the player gets in" with scenarios {
  with_server(() => {
    start_game(["ann", "bob"])
    _ = send("ann", "quit\n")
    for name in watchers(29) { enter([name]) }
    names = ["cy", "dee", "eve", "ann"]
    replies = simulate(only: [], () => tasks.map(names, name => send("new-{name}", "{name}\n")))
    expect replies[3].contains("Welcome, ann.")
    expect replies.count(reply => reply == room_is_full) == 2
    expect reply_to("bob", "who").split(',').count() == 32
  })
}

test "no slot is kept for a watcher, or a second one for a player who ran out of time"
    with scenarios {
  with_server(() => {
    start_game(["ann", "bob"])
    wait(3m)
    expect receive("bob").starts_with("ann ran out of time")
    for name in watchers(30) { enter([name]) }
    _ = send("w0", "quit\n")
    enter(["cy"])
    expect reply_to("bob", "board").ends_with("It's bob's turn.\n")
    expect send("w0-again", "w0\n") == room_is_full
  })
}
