// The proof that nobody can farm points by changing the ring and changing it back. It's an ordinary
// function because it makes real moves on a game, which a `proof fn` can't edit. Nothing calls it,
// and it's only here for its claim, so keep it though `stet check --unused` lists it.
part of game

// Anything that can happen in a game while only one player moves.
type Event = play(Move) | pass(name: Text) | set_away(name: Text, is_away: Bool)

// However many moves it takes, and whichever way round the ring ends up, bringing it back to what
// it was gains the player nothing.
fn round_trip_gains_nothing(edit game: Game, seat: Size, events: [Event]) {
  proved require seat < game.players.size
  claim every turn in 0..(old game).board.ring.size {
    if game.board.ring == rotated((old game).board.ring, turn) {
      game.players[seat].score <= (old game).players[seat].score
    }
  }

  name = game.players[seat].name
  spec start = game.board.ring
  spec start_score = game.players[seat].score
  for event in events {
    invariant seat < game.players.size and game.players[seat].name == name

    // Whatever could be read at the start still counts as already there for the player.
    invariant every word: Text {
      if is_readable(start, word.bytes) {
        is_readable(game.board.ring, word.bytes) or game.players[seat].history.has_broken_up(word)
      }
    }

    // So they've scored just what the ring shrank by, unless a claimed word now bars the way back.
    invariant game.players[seat].score - start_score == start.size - game.board.ring.size
      or any word in game.board.claimed { not is_readable(start, word.bytes) }

    {
      match event {
        :play(move) => _ = game.play(name, move)
        :pass(anyone) => game.pass(anyone)
        :set_away(anyone, is_away) => game.set_away(anyone, is_away)
      }
    } catch _ {}  // After a refusal, the game goes on.
  }

  prove every turn in 0..start.size {
    every word in game.board.claimed {
      is_readable(rotated(start, turn), word.bytes) == is_readable(start, word.bytes)
    }
  } by {
    ring.rotation_keeps_words(start, turn, word.bytes)
  }
}
