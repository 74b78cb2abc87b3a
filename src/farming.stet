// The proof that nobody can farm points by changing the ring and changing it back. Nothing here
// runs.
part of game

// Anything that can happen in a game while only one player moves.
pub type Event = play(Move) | pass(name: Text) | set_away(name: Text, is_away: Bool)

// However many moves it takes, and whichever way round the ring ends up, bringing it back to what
// it was gains the player nothing.
pub fn round_trip_gains_nothing(edit game: Game, seat: Size, events: [Event]) {
  proved require seat < game.players.size
  claim every turn in 0..(old game).board.ring.size {
    if game.board.ring == rotated((old game).board.ring, turn) {
      game.players[seat].score <= (old game).players[seat].score
    }
  }

  name = game.players[seat].name
  for event in events {
    {
      match event {
        :play(move) => _ = game.play(name, move)
        :pass(anyone) => game.pass(anyone)
        :set_away(anyone, is_away) => game.set_away(anyone, is_away)
      }
    } catch _ {}  // After a refusal, the game goes on.
  }
}
