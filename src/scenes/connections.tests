// Giving a name, and the limits on what a client may send, or leave unsent or unread.
import tasks
import server/scenarios { checkpoint, close, send_sigterm, wait, write_bytes }
import ../main { enter, expect_move, greeting, receive, send, start_game, with_server }

test "a name is free again once its connection drops" with scenarios {
  with_server(() => {
    enter(["ann"])
    expect send("other", "ann\n") == "{greeting}That name is taken. Try another.\n"
    close("ann")
    wait(1s)
    expect send("other", "ann\n").starts_with("Welcome, ann.")
  })
}

test "a first line that isn't a name closes the connection" with scenarios {
  with_server(() => {
    name = each("", "ann lee", "a\u{1b}[2J", "é", "abcdefghijklmnopq")
    reply = write_bytes("ann", "{name}\n", 1s)
    expect reply.bytes() == "{greeting}A name is 1 to 16 letters or digits. Goodbye.\n"
    expect reply.is_closed()
  })
}

test "of clients that ask for one name at once, just one gets it" with scenarios {
  with_server(() => {
    replies = simulate(only: [], () => tasks.map_index(3, i => send("client-{i}", "ann\n")))
    expect replies.count(reply => reply.contains("Welcome")) == 1
    expect replies.count(reply => reply.contains("taken")) == 2
  })
}

test "the longest name and the longest line are accepted" with scenarios {
  with_server(() => {
    name = "abcdefghijklmno9"
    enter([name])
    expect send(name, "{"who".pad_end(1024)}\n") == "Here: {name}\n"
  })
}

test "a line that's too long closes the connection" with scenarios {
  with_server(() => {
    enter(["ann"])
    expect send("ann", "{"a".repeat(1025)}\n") == "That line is too long. Goodbye.\n"
  })
}

test "a client has a minute to give a name" with scenarios {
  with_server(() => {
    expect receive("ann") == greeting
    wait(55s)
    expect not write_bytes("ann", "", 1s).is_closed()
    wait(10s)
    expect write_bytes("ann", "", 1s).is_closed()
  })
}

test "half a name buys no more than the usual minute" with scenarios {
  with_server(() => {
    expect send("ann", "an") == greeting
    wait(65s)
    expect receive("ann") == "You've been silent for too long. Goodbye.\n"
  })
}

test "a member may be silent for two hours" with scenarios {
  with_server(() => {
    enter(["ann"])
    wait(119m)
    expect receive("ann") == ""
    wait(2m)
    expect receive("ann") == "You've been silent for too long. Goodbye.\n"
  })
}

test "with long turns, a member may be silent for 32 of them" with scenarios {
  with_server(turn_time: 10m, () => {
    enter(["ann"])
    _ = send("ann", each("", "wh"))
    wait(319m)
    expect receive("ann") == ""
    wait(3m)
    expect receive("ann") == "You've been silent for too long. Goodbye.\n"
  })
}

test "a player may stop to think halfway through a line" with scenarios {
  with_server(() => {
    start_game(["ann", "bob"])
    _ = send("ann", "add tr")
    wait(2m)
    expect send("ann", "ust 7\n").starts_with("ann adds trust")
  })
}

test "a member who stops reading is dropped, and holds nobody up" with scenarios {
  with_server(() => {
    start_game(["ann"])
    enter(["deaf"])

    // The watcher's client is flooded, while the player's game goes on.
    _ = write_bytes("deaf", "help\n".repeat(1000), 0s)
    expect_move("ann", "add trust 7", "adds trust, and scores 1", "serpentrust")
    wait(2m)
    expect receive("ann") == "deaf has left.\n"
  })
}

test "a shutdown doesn't wait for an idle member" with scenarios {
  with_server(() => {
    enter(["ann"])
    since = checkpoint()
    send_sigterm()
    expect since.exit_codes() == [0]
    expect receive("ann") == "The server is shutting down. Goodbye.\n"
  })
}
