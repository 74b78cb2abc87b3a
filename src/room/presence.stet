// People entering and leaving the room, and what that does to a game that's under way.
part of room

pub type Entry = entered | name_taken | room_full

pub fn Room.enter(edit self, edit tx: Tx, name: Str) -> Entry {
  claim (result == :entered)
    == ((old @return_deadlines).has(name)
      or (not (old @names).has(name)
        and ((old self).seated().has(name) or slots_taken(old @names, (old self).seated()) < 32)))
  claim @names
    == if result == :entered and not (old @return_deadlines).has(name) {
      old @names + [name]
    } else {
      old @names
    }

  claim @waits_as_before_except_for(old self, name) and not @return_deadlines.has(name)
  claim identical(@computers, old @computers)
  claim @has_same_standing(old self) and @has_same_turn(old self)
  claim if result == :entered { @has_marked(old self, name, false) }

  // Whoever has come or gone, a player is never shut out of their own game.
  claim if (old self).is_in_order() and (old self).is_playing() and old @game is some(was) {
    if was.names().has(name) { result != :room_full and @names.has(name) }
  }

  // Coming back in time leaves the turn's clock as it was, whether or not it was running.
  claim if (old self).is_in_order() and (old @return_deadlines).has(name) {
    @turn_deadline == old @turn_deadline
  }

  is_expected = @return_deadlines.has(name)
  if not is_expected {
    if @names.has(name) { return :name_taken }
    if not @has_slot_for(name) { return :room_full }
  }

  proof entering_takes_one_slot(@names, @seated(), name)
  @tell_of_presence(edit tx, "{name} is here.")
  if is_expected { @stop_waiting_for(name) } else { @names.push(name) }
  @outboxes.put(name, Outbox { presence_news: Bucket.full(presence_news_limit, Clock.monotonic()) })
  @tell(edit tx, name, "Welcome, {name}. Type help for the rules.")
  @set_away(edit tx, name, false)
  @update_clock()
  @show_board(edit tx, name)
  :entered
}

pub fn Room.leave(edit self, edit tx: Tx, name: Str) {
  require not @computers.has(name)
  claim not @names.has(name) and @has_same_standing(old self)
  claim @waits_as_before_except_for(old self, name) and not @return_deadlines.has(name)

  // The computer players go with the last person.
  claim if any other in old @names { other != name and not (old @computers).has(other) } {
    @names == (old @names).filter(other => other != name) and identical(@computers, old @computers)
  } else {
    @names.is_empty() and @computers.is_empty()
  }

  claim @has_marked(old self, name, true)
  claim if (old self).is_playing()
      and @game is some(now)
      and (now.is_deserted() or ((old self).is_turn_of(name) and (old self).is_persons_turn())) {
    @has_ended_turn(old self)
  } else {
    @has_same_turn(old self)
  }

  proof leaving_takes_no_slot(@names, @seated(), name)
  @names.retain(other => other != name)
  @stop_waiting_for(name)
  @outboxes.remove(name)
  @tell_of_presence(edit tx, "{name} has left.")
  @set_away(edit tx, name, true)
  if @people().is_empty() {
    @names.clear()
    @computers.clear()
  }

  @update_clock()
}

fn Room.set_away(edit self, edit tx: Tx, name: Str, is_away: Bool) {
  edit current = @game_under_way() else return
  before = current.progress
  current.set_away(name, is_away)
  if current.progress == before { return }

  // The last person to go may end the game in a computer player's turn.
  was_own_turn = current.players[before.seat].name == name
  @announce(edit tx, if was_own_turn { "{name}'s turn is skipped." } else { none })
}

// A game never waits for someone who has left.
spec fn Room.has_marked_leavers_away(self) -> Bool {
  if @is_playing() and @game is some(current) {
    every player in current.players { player.is_away or @names.has(player.name) }
  }
}

// Any game that was under way now has this person as away, or as here, and the rest as they were.
spec fn Room.has_marked(self, before: Room, name: Str, is_away: Bool) -> Bool {
  if before.is_playing() and before.game is some(was) {
    @game is some(now)
      and now.players.size == was.players.size
      and every seat, player in now.players {
        is_named = player.name == name and player.level is none
        player.is_away == if is_named { is_away } else { was.players[seat].is_away }
      }
  }
}
