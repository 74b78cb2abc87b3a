// Bringing in computer players and sending them away, between games.
part of room

pub const max_computers = 4

fn Room.invite(edit self, edit tx: Tx, name: Str, level: Level, typed_by: Str) {
  claim if (old self).is_in_order() and not (old @names).is_empty() { @is_in_order() }

  @check_between_games()
  if @names.has(name) { fail Refusal.name_taken }
  if @computers.size >= max_computers { fail Refusal.too_many_computers }
  if not @has_slot_for(name) { fail Refusal.room_full }
  @names.push(name)
  @computers[name] = level
  @tell_of_presence(edit tx, "{name} is here, played by the computer ({level.name}).", typed_by)
}

fn Room.dismiss(edit self, edit tx: Tx, name: Str, typed_by: Str) {
  claim if (old self).is_in_order() { @is_in_order() }

  @check_between_games()
  if @computers.swap_remove(name) is none { fail Refusal.no_such_computer }
  @names.retain(other => other != name)
  @tell_of_presence(edit tx, "{name} has left.", typed_by)
}

spec fn Room.has_computers_in_order(self) -> Bool {
  @computers.size <= 4
    // They're in the room, and never without a person.
    and (every name, _ in @computers { @names.has(name) })
    and (@names.is_empty() or any name in @names { not @computers.has(name) })
    // The computer plays just the seats of its own players.
    and if @is_playing() and @game is some(current) {
      every player in current.players { player.level == @computers.get(player.name) }
    }
}
