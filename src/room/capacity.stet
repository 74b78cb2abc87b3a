// The room's 32 slots, and the proof that coming and going never take more than that.
part of room

pub const max_members = 32

// Until a game ends, the slot of each player who has left it is kept for them.
fn Room.has_slot_for(self, name: Str) -> Bool {
  claim result == (@seated().has(name) or slots_taken(@names, @seated()) < 32)

  seated = @seated_names()
  seated.has(name) or @names.size + seated.count(other => not @names.has(other)) < max_members
}

fn Room.seated_names(self) -> List<Text> {
  claim result == @seated()

  current = @game_under_way() else return []
  current.players.map(player => player.name)
}

spec fn Room.is_within_capacity(self) -> Bool {
  @names.size <= 32 and slots_taken(@names, @seated()) <= 32
}

// The players of any game that's under way, whether or not they're here.
spec fn Room.seated(self) -> [Text] {
  if @is_playing() and @game is some(current) { current.names() } else { [] }
}

// Everyone who's here has a slot, and so does each player who has left.
spec fn slots_taken(here: [Text], seated: [Text]) -> Int {
  here.size + seated.count(name => not here.has(name))
}

// A player who comes back takes the slot that was kept for them. Anyone else takes a new one.
proof fn entering_takes_one_slot(here: [Text], seated: [Text], name: Text) {
  claim if has_no_repeats(seated) and not here.has(name) {
    slots_taken(here + [name], seated) == slots_taken(here, seated) + Int(not seated.has(name))
  }

  if seated.size > 0 {
    entering_takes_one_slot(here, seated[..seated.size - 1], name)
  }
}

proof fn leaving_takes_no_slot(here: [Text], seated: [Text], name: Text) {
  claim if has_no_repeats(seated) {
    slots_taken(here.filter(other => other != name), seated) <= slots_taken(here, seated)
  }

  // Coming back would undo it, and that frees no slot.
  rest = here.filter(other => other != name)
  if here.has(name) { entering_takes_one_slot(rest, seated, name) }
}
