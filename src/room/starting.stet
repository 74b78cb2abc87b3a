// Starting a game, and who goes first in it.
part of room

// Everyone who's here plays, in the order that they came. Each game, the next of them goes first.
fn Room.start(edit self, edit tx: Tx, name: Str) {
  claim if (old self).is_in_order() { @is_in_order() }

  @check_between_games()
  first = @next_to_go_first()
  @game = Game(@setup, @names[first..] + @names[..first], @games_started, @computers)
  @games_started += 1
  @announce(
    edit tx,
    "{name} starts a game. The allowed length shrinks by {@setup.shrink} each round, and a turn may take {@turn_time}.",
  )
}

// Where in `names` the next game's first player is.
fn Room.next_to_go_first(self) -> Size {
  require @names.size > 0
  claim result < @names.size
  claim if @is_in_order() { @may_go_first(@names[result]) }

  last = @game else return 0
  if @names.find(last.players[0].name) is some(at) { return (at + 1) % @names.size }

  // The last game's first player has left, so it's whoever was next in that game and is still here.
  for player in last.players {
    if @names.find(player.name) is some(at) { return at }
  }

  0
}

// There's a new game, for everyone who's here in the order that they came, from its first player.
// Nobody has broken anything up in it.
spec fn Room.has_started_fairly(self, before: Room) -> Bool {
  @is_playing()
    and @game is some(now)
    and (every history in now.histories() {
      every word: Text { not history.has_broken_up(word) }
    })
    and before.may_go_first(now.players[now.progress.seat].name)
    and any at in 0..@names.size { now.names() == @names[at..] + @names[..at] }
}

// The first turn passes fairly from the latest game's first player to this member.
spec fn Room.may_go_first(self, name: Str) -> Bool {
  last = @game else return name == @names[0]
  last_first = last.players[0].name

  // Nobody goes first twice running, unless they're alone.
  (name != last_first or @names.size == 1)
    and if @names.find(last_first) is some(at) {
      name == @names[(at + 1) % @names.size]
    } else {
      // With them gone, nobody who's still here from that game is passed over.
      every seat, player in last.players {
        if @names.has(player.name) {
          any earlier in 0..=seat { last.players[earlier].name == name }
        }
      }
    }
}
