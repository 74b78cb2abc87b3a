import ./helpers { after, over, setup_of, span }

fn new_game(length: Length, shrink: Shrink) -> Game {
  Game(setup_of("serpent trust toes pen cat dog elephant", length, shrink), ["ann", "bob", "cy"], 0)
}

fn Game.pass_round(edit self) {
  round = @progress.round
  while @progress.round == round and not @is_over() { @pass(@current_player().name) }
}

test "players take turns, and the limit shrinks after the last" {
  var game = new_game(20, 3)
  expect game.play("ann", over("trust", 7, 7)) == 1
  expect game.play("bob", after("cat", 11)) == 0
  expect game.progress == Progress { limit: 20, seat: 2, has_anyone_moved: true }
  game.pass("cy")
  expect game.progress == Progress { round: 2, limit: 17 }
  expect game.players.map(player => player.score) == [1, 0, 0]
  expect game.leaders() == ["ann"]
  expect game.play("ann", after("toes", 14)) fails :illegal(:too_long(18))
}

test "a refused move doesn't use up the turn" {
  var game = new_game(20, 3)
  expect game.play("bob", after("cat", 7)) fails :not_your_turn
  expect game.pass("bob") fails :not_your_turn
  expect game.play("dee", after("cat", 7)) fails :not_playing
  expect game.play("ann", after("cow", 7)) fails :not_on_list
  expect game.play("ann", after("cat", 3)) fails :illegal(:would_lose(["serpent"]))
  expect game.play("ann", after("cat", 7)) == 0
}

test "a ring that's too long has one round in which to be tightened" {
  var game = new_game(16, 3)
  _ = game.play("ann", after("trust", 7))
  _ = game.play("bob", after("cat", 12))
  game.pass("cy")
  expect game.board.ring.size == 15 and game.progress.limit == 13 and not game.is_over()

  // One letter less isn't enough.
  pieces = [span(1, 7), span(13, 15), span(8, 12)]
  expect game.play("ann", :tighten(pieces)) == 1
  expect game.play("bob", Move.bare_add("pen")) fails :illegal(:too_long(14))
  game.pass_round()
  expect game.progress.ending == :too_long
  expect game.pass("cy") fails :game_over
}

test "a ring that's brought within the limit in time lives on" {
  var game = new_game(16, 5)
  _ = game.play("ann", after("trust", 7))
  game.pass_round()
  expect game.play("ann", :tighten([span(1, 7), span(8, 12)])) == 1
  game.pass_round()
  expect game.progress == Progress { round: 3, limit: 6 }
}

test "a round of passes ends the game, and a tie is shared" {
  var game = new_game(20, 3)
  game.pass_round()
  expect game.progress.ending == :nobody_moved
  expect game.leaders() == ["ann", "bob", "cy"]
}

test "the game ends before the limit reaches nothing" {
  var game = new_game(16, 16)
  _ = game.play("ann", after("cat", 7))
  game.pass_round()
  expect game.progress.ending == :no_room_left
}

test "a player who's away is skipped, and coming back earns no extra turn" {
  var game = new_game(20, 3)
  game.set_away("ann", true)
  game.set_away("ann", false)
  game.set_away("cy", true)
  expect game.current_player().name == "bob"
  _ = game.play("bob", after("cat", 7))
  expect game.progress.round == 2 and game.current_player().name == "ann"

  for name in ["bob", "ann"] { game.set_away(name, true) }
  expect game.progress.ending == :everyone_away
}

fn game_with_rex(names: [Text]) -> Game {
  Game(new_game(20, 3).setup, names, 0, Map.of_pairs([("rex", Level.hard)]))
}

test "the game is over once its last person is away, whoever's turn it is" {
  var game =
    game_with_rex(each(["ann", "bob", "rex"], ["ann", "rex", "bob"], ["rex", "ann", "bob"]))
  game.set_away("ann", true)
  expect not game.is_over()
  game.set_away("bob", true)
  expect game.progress.ending == :everyone_away
  expect game.play("rex", after("cat", 7)) fails :game_over
}

test "a computer player is never away" {
  var game = game_with_rex(["rex", "ann"])
  game.set_away("rex", true)
  expect game.current_player().name == "rex" and not game.current_player().is_away
}
