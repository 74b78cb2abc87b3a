// The time that a person has for their turn.
part of room

pub type TurnTime = Duration where it >= 1s

// The clock only runs in a person's turn, while there's another person to keep waiting.
fn Room.update_clock(edit self) {
  claim identical(self, Room { ..old self, turn_deadline: @turn_deadline })
  claim @is_timed_fairly()
  claim if old @turn_deadline is not none and @turn_deadline is not none {
    @turn_deadline == old @turn_deadline
  }

  is_timed = @people().size > 1
    and @game_under_way() is some(current)
    and current.current_player().level is none
  @turn_deadline = if is_timed {
    @turn_deadline else (Clock.monotonic() + @turn_time)
  } else {
    none
  }
}

fn Room.end_late_turn(edit self, edit tx: Tx, now: MonotonicTime) {
  claim identical(self, Room {
    ..old self,
    outboxes: @outboxes,
    game: @game,
    turn_deadline: @turn_deadline,
  })

  claim if (old self).is_in_order() { @is_in_order() }
  claim @has_same_standing(old self)
  claim if old @turn_deadline is some(deadline) and now >= deadline {
    if (old self).is_persons_turn() and old @game is some(was) {
      @has_ended_turn(old self) and @has_marked(old self, was.players[was.progress.seat].name, true)
    }
  } else {
    identical(self, old self)
  }

  deadline = @turn_deadline else return
  if now < deadline { return }
  edit current = @game else panic("the clock only runs in a game")
  name = current.current_player().name
  current.set_away(name, true)
  @announce(edit tx, "{name} ran out of time, and is skipped until they type a command.")
}

// How long a member may send nothing. It's never less than a full room's slowest round, so that a
// player can wait for their turn, and then use all of it.
pub fn Room.max_silence(self) -> Duration { max(2h, (@turn_time + clock_tick) * max_members) }

// A turn is timed just when it's a person's, and there's another person to keep waiting.
spec fn Room.is_timed_fairly(self) -> Bool {
  (@turn_deadline is not none) == (@is_persons_turn() and people_among(@names, @computers) > 1)
}
