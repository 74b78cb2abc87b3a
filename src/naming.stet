// Turns the claimed words that a player names into the numbers that they stand for.
part of board

pub type Lookup = found(Move) | unclaimed(word: Text)

// Returns the numbered move that the request stands for on this ring, whether or not that's legal.
pub fn Board.look_up(self, request: Request) -> Lookup {
  match request {
    :add(word, place, letters) => :found(:add(word, place, letters))
    :add_after(word, named, letters) => {
      if not @claimed.has(named) { return :unclaimed(named) }
      :found(:add(word, :after(@place_of(named).last), letters))
    }
    :tighten(pieces) => :found(:tighten(pieces))
  }
}
