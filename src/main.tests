// These tests run the real main on a simulated network and clock, so a wait takes no time and a
// race can be repeated.
import tasks
import server/scenarios { checkpoint, close, send_sigterm, wait, write_bytes }

const greeting = "The Tightening Serpent. What's your name?\n"

fn with_server(scenario: fn()) {
  scenarios.run(main, settings: ["--listen", "127.0.0.1:8090"], scenario)
}

// Sends text on the named connection, which stays open, and returns what arrives within a second.
fn send(connection: Str, text: Str) -> Text {
  write_bytes(connection, text, 1s).bytes().utf8_lossy()
}

fn receive(connection: Str) -> Text { send(connection, "") }

// Connects each of these players, and drops what they've been sent so far.
fn enter(names: [Str]) {
  for name in names { expect send(name, "{name}\n").contains("Welcome, {name}.") }
  for name in names { _ = receive(name) }
}

test "members hear who comes and goes" with scenarios {
  with_server(() => {
    expect receive("ann") == greeting
    expect send("ann", " Ann\r\n").starts_with("Welcome, ann.")
    enter(["bob"])
    expect receive("ann") == "bob is here.\n"
    expect send("ann", "\nWHO\n") == "Here: ann, bob\n"
    expect send("bob", "quit\n") == "Goodbye.\n"
    expect receive("ann") == "bob has left.\n"
  })
}

test "a name is free again once its connection drops" with scenarios {
  with_server(() => {
    enter(["ann"])
    expect send("other", "ann\n") == "{greeting}That name is taken. Try another.\n"
    close("ann")
    wait(1s)
    expect send("other", "ann\n").starts_with("Welcome, ann.")
  })
}

test "a first line that isn't a name closes the connection" with scenarios {
  with_server(() => {
    name = each("", "ann lee", "a\u{1b}[2J", "é", "abcdefghijklmnopq")
    reply = write_bytes("ann", "{name}\n", 1s)
    expect reply.bytes() == "{greeting}A name is 1 to 16 letters or digits. Goodbye.\n"
    expect reply.is_closed()
  })
}

test "of clients that ask for one name at once, just one gets it" with scenarios {
  with_server(() => {
    replies = simulate(only: [], () => tasks.map_index(3, i => send("client-{i}", "ann\n")))
    expect replies.count(reply => reply.contains("Welcome")) == 1
    expect replies.count(reply => reply.contains("taken")) == 2
  })
}

test "the room holds 32" with scenarios {
  with_server(() => {
    for i in 0..32 { enter(["p{i}"]) }
    expect send("late", "late\n") == "{greeting}The room is full. Goodbye.\n"
  })
}

test "a line that's too long closes the connection" with scenarios {
  with_server(() => {
    enter(["ann"])
    expect send("ann", "{"a".repeat(1025)}\n") == "That line is too long. Goodbye.\n"
  })
}

test "a shutdown doesn't wait for an idle member" with scenarios {
  with_server(() => {
    enter(["ann"])
    since = checkpoint()
    send_sigterm()
    expect since.exit_codes() == [0]
    expect receive("ann") == "The server is shutting down. Goodbye.\n"
  })
}
