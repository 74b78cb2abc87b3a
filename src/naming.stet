// Turns the claimed words that a player names into the numbers that they stand for.
part of board

pub type Lookup = found(Move) | unclaimed(word: Text) | repeated(word: Text)

// The span has just the word's letters, and no copy of the word starts at a lower number.
spec fn Board.is_place_of(self, word: Str, span: Span) -> Bool {
  span.is_on(@ring.size)
    and inside(@ring, span) == word.bytes
    and every start in 0..span.first - 1 { not reads_at(@ring, word.bytes, start) }
}

// Where a claimed word is. If it's on the ring more than once, this is its first copy.
pub fn Board.place_of(self, word: Str) -> Span {
  claim if word.size > 0 { @is_place_of(word, result) }

  start = ring.find(@ring, word.bytes) else panic("a claimed word is readable")
  Span { first: start + 1, last: (start + word.size - 1) % @ring.size + 1 }
}

spec fn Board.knows(self, piece: Piece) -> Bool {
  if piece is :named(word) { @claimed.has(word) } else { true }
}

spec fn Board.span_for(self, piece: Piece) -> Span {
  match piece {
    :numbered(span) => span
    :named(word) => @place_of(word)
  }
}

// Returns the numbered move that the request stands for on this ring, whether or not that's legal.
pub fn Board.look_up(self, request: Request) -> Lookup {
  // Each claimed word is replaced by its numbers, and all the rest is left as it was typed.
  claim if result is :found(move) {
    match request {
      :add(word, place, letters) => move == :add(word, place, letters)
      :add_after(word, named, letters) => @claimed.has(named)
        and not is_repeated(@ring, named.bytes)
        and move == :add(word, :after(@place_of(named).last), letters)
      :tighten(pieces) => move is :tighten(spans)
        and spans.size == pieces.size
        and every i, piece in pieces { @knows(piece) and spans[i] == @span_for(piece) }
    }
  }

  // After `after`, a word with several copies is refused, since which is first depends on where the
  // ring starts. As a piece, they all have the same letters.
  claim if result is :repeated(word) {
    request is :add_after(_, named, _)
      and named == word
      and @claimed.has(word)
      and is_repeated(@ring, word.bytes)
  }

  // Otherwise, it gives the first word that was named and isn't claimed.
  claim if result is :unclaimed(word) {
    not @claimed.has(word) and match request {
      :add(_, _, _) => false
      :add_after(_, named, _) => named == word
      :tighten(pieces) => any i in 0..pieces.size {
        pieces[i] == :named(word) and every earlier in pieces[..i] { @knows(earlier) }
      }
    }
  }

  match request {
    :add(word, place, letters) => :found(:add(word, place, letters))
    :add_after(word, named, letters) => {
      if not @claimed.has(named) { return :unclaimed(named) }
      if ring.can_read_twice(@ring, named.bytes) { return :repeated(named) }
      :found(:add(word, :after(@place_of(named).last), letters))
    }
    :tighten(pieces) => {
      var spans = List<Span>()
      for piece in pieces {
        match piece {
          :numbered(span) => spans.push(span)
          :named(word) if @claimed.has(word) => spans.push(@place_of(word))
          :named(word) => return :unclaimed(word)
        }
      }

      :found(:tighten(spans))
    }
  }
}
