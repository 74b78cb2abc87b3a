// The time that a player has to come back, when their connection is lost.
part of room

const time_to_come_back = 20s

// The connection has ended, other than by `quit`.
pub fn Room.lose_connection(edit self, edit tx: Tx, name: Str, now: MonotonicTime) {
  require @names.has(name), not @computers.has(name)

  // A player in a game that's under way loses nothing yet. Anyone else leaves.
  claim if (old self).seated().has(name) {
    @return_deadlines.get(name) == now + 20s and identical(self, Room {
      ..old self,
      outboxes: @outboxes,
      return_deadlines: @return_deadlines,
    })
  } else {
    not @names.has(name) and @has_same_standing(old self)
  }

  claim @waits_as_before_except_for(old self, name)

  if not @seated_names().has(name) { return @leave(edit tx, name) }
  @return_deadlines[name] = now + time_to_come_back
  @tell_of_presence(
    edit tx,
    "{name} has lost the connection, and has {time_to_come_back.seconds()} seconds to come back.",
  )
}

fn Room.stop_waiting_for(edit self, name: Str) {
  @return_deadlines.retain((other, _) => other != name)
}

// Those who lost their connection and aren't back in time leave, and no other person does.
fn Room.end_late_returns(edit self, edit tx: Tx, now: MonotonicTime) {
  claim if (old self).is_in_order() { @is_in_order() }
  claim @has_same_standing(old self)
  claim every name in old @names {
    if not (old @computers).has(name) {
      @names.has(name)
        == if (old @return_deadlines).get(name) is some(deadline) { now < deadline } else { true }
    }
  }

  claim every name, deadline in old @return_deadlines {
    if now < deadline { @return_deadlines.get(name) == deadline }
  }

  claim if every _, deadline in old @return_deadlines { now < deadline } {
    identical(self, old self)
  }

  late = @return_deadlines.keys().filter(name => now >= @return_deadlines[name])
  for at, name in late {
    invariant every other in old @names {
      if not (old @computers).has(other) {
        not @computers.has(other) and @names.has(other) == not late[..at].has(other)
      }
    }

    @leave(edit tx, name)
  }
}

// Whoever has time to come back is a person who still counts as here.
spec fn Room.waits_only_for_people(self) -> Bool {
  every name, _ in @return_deadlines { @names.has(name) and not @computers.has(name) }
}

// Everyone else who had lost their connection has as long to come back as they had.
spec fn Room.waits_as_before_except_for(self, before: Room, name: Str) -> Bool {
  every other: Text {
    if other != name {
      @return_deadlines.get(other) == before.return_deadlines.get(other)
    }
  }
}
