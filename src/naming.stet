// Turns the claimed words that a player names into the numbers that they stand for.
part of board

pub type Lookup = found(Move) | unclaimed(word: Text)

// Returns the numbered move that the request stands for on this ring, whether or not that's legal.
pub fn Board.look_up(self, request: Request) -> Lookup {
  match request {
    :add(word, place, letters) => :found(:add(word, place, letters))
    :add_after(word, named, letters) => {
      if not @claimed.has(named) { return :unclaimed(named) }
      :found(:add(word, :after(@place_of(named).last), letters))
    }
    :tighten(pieces) => {
      var spans = List<Span>()
      for piece in pieces {
        match piece {
          :numbered(span) => spans.push(span)
          :named(word) if @claimed.has(word) => spans.push(@place_of(word))
          :named(word) => return :unclaimed(word)
        }
      }

      :found(:tighten(spans))
    }
  }
}
