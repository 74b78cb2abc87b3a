// The computer players' turns. A move is worked out on another thread, from a copy of the game, so
// the room carries on meanwhile.
part of room

// A computer player's turn, with the game as it stood when that began.
data Turn { game_number: Size, game: Game, level: Level }

fn Room.computer_turn(self) -> Turn? {
  claim (result is not none) == (@is_playing() and not @is_persons_turn())
  claim if result is some(turn) {
    @is_waiting_for(turn) and @game is some(current) and identical(turn.game, current)
  }

  current = try @game_under_way()
  Turn { game_number: @games_started, game: current, level: try current.current_player().level }
}

fn Room.is_waiting_for(self, turn: Turn) -> Bool {
  @games_started == turn.game_number
    and @game_under_way() is some(current)
    and current.progress == turn.game.progress
    and current.current_player().level == turn.level
}

// Makes the move just as a person's would be made, or else passes. It does nothing if the game has
// ended since the turn began.
fn Room.finish_computer_turn(edit self, edit tx: Tx, turn: Turn, choice: Move?) {
  claim if (old self).is_in_order() { @is_in_order() }
  claim identical(self, Room {
    ..old self,
    outboxes: @outboxes,
    game: @game,
    turn_deadline: @turn_deadline,
  })

  // It never moves for a person, in a game that's over, or in a later game.
  claim if (old self).is_persons_turn()
      or not (old self).is_playing()
      or old @games_started != turn.game_number {
    identical(self, old self)
  }

  // Whatever it chose, its turn ends.
  claim if (old self).is_waiting_for(turn) and old @game is some(was) {
    if choice is some(move) and was.move_refusal(move) is none {
      @has_played(was, was.current_player().name, move)
    } else {
      @has_same_standing(old self) and @has_ended_turn(old self)
    }
  } else {
    identical(self, old self)
  }

  if not @is_waiting_for(turn) { return }
  current = @game else panic("a turn is in a game")
  name = current.current_player().name
  if choice is some(move) and current.would_accept(move) {
    @tell_everyone(edit tx, "{name} plays: {view.typed(move)}")
    @play(edit tx, name, move) catch _ { panic("a legal move is accepted in its turn") }
  } else {
    @pass(edit tx, name) catch _ { panic("a pass is accepted in its turn") }
  }
}

pub fn run_computers() {
  while turn_changed.wait_for_item(() => shared_state.read(Shared, state => state.computer_turn()))
      is :ok(turn) {
    choice = tasks.isolated(() => think(turn)) catch why {
      Log.line("a computer player couldn't choose a move: {why}")
      none
    }

    if tasks.is_canceled() { return }
    tasks.isolated(
      () => shared_state.change(
        Shared,
        (state, tx) => state.finish_computer_turn(edit tx, turn, choice),
      )
    ) catch why {
      Log.line("a computer player's turn couldn't be ended: {why}")
      _ = tasks.sleep(clock_tick)
    }
  }
}

// Gives up as soon as the game is over, so that the next game needn't wait.
fn think(turn: Turn) -> Move? {
  try tasks.cancel_when(
    () => cores.compute(() => computer.choose(turn.game, turn.level)),
    () => _ = turn_changed.wait_until(
      () => not shared_state.read(Shared, state => state.is_waiting_for(turn))
    ),
  )
}
