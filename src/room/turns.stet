// Making a move or a pass, for a person or a computer player, and telling everyone that a turn has
// ended.
part of room

const turn_changed = tasks.Notify.new()

fn Room.play(edit self, edit tx: Tx, name: Str, move: Move) {
  claim if (old self).is_in_order() { @is_in_order() }

  edit current = @game else fail Refusal.no_game
  before = current.board
  history = current.history_of(name)
  score = current.play(name, move)
  @announce(edit tx, view.move_made(name, move, before, history, score))
}

fn Room.pass(edit self, edit tx: Tx, name: Str) {
  claim if (old self).is_in_order() { @is_in_order() }

  edit current = @game else fail Refusal.no_game
  current.pass(name)
  @announce(edit tx, "{name} passes.")
}

// Tells everyone what ended the last turn and how the game stands now, and times the next turn.
fn Room.announce(edit self, edit tx: Tx, news: Text?) {
  claim identical(self, Room { ..old self, outboxes: @outboxes, turn_deadline: @turn_deadline })
  claim @is_timed_fairly()

  @turn_deadline = none
  @update_clock()
  @tell_everyone(
    edit tx,
    if news is some(text) { "{text}\n{@board_text()}" } else { @board_text() },
  )
  tx.wake_all(turn_changed)
}

spec fn Room.is_persons_turn(self) -> Bool {
  @is_playing() and @game is some(current) and current.players[current.progress.seat].level is none
}

spec fn Room.is_turn_of(self, name: Str) -> Bool {
  @game is some(current) and current.turn_refusal(name) is none
}

// The turn is where it was, and has no more time than it had.
spec fn Room.has_same_turn(self, before: Room) -> Bool {
  (if before.game is some(was) { @game is some(now) and now.progress == was.progress })
    and if before.turn_deadline is not none and @turn_deadline is not none {
      @turn_deadline == before.turn_deadline
    }
}

spec fn Room.has_ended_turn(self, before: Room) -> Bool {
  before.game is some(was) and @game is some(now) and now.has_ended_turn(was.progress)
}

// The room has the same game as before, with the same ring, words, scores and broken-up words.
spec fn Room.has_same_standing(self, before: Room) -> Bool {
  match before.game {
    some(was) => @game is some(now)
      and now.board == was.board
      and now.names() == was.names()
      and now.scores() == was.scores()
      and now.histories() == was.histories()
    none => @game is none
  }
}

// This player's move has been made and scored, and their turn is over. It's the one rule for people
// and for computer players.
spec fn Room.has_played(self, was: Game, name: Str, move: Move) -> Bool {
  @game is some(now)
    and now.board.follows(was.board, move, was.progress.limit)
    and now.has_ended_turn(Progress { ..was.progress, has_anyone_moved: true })
    and was.board.judge(move, was.progress.limit, was.history_of(name)) is :legal(_, score)
    and now.players.size == was.players.size
    and every seat, player in now.players {
      earlier = was.players[seat]
      if player.name == name {
        player.score == earlier.score + score
          and player.history.follows(earlier.history, was.board.ring, now.board.ring)
      } else {
        player.score == earlier.score and player.history == earlier.history
      }
    }
}
