// The proof that a move can't lose a word that the player left alone. Nothing here runs.
part of board

spec fn covers(span: Span, position: Int) -> Bool {
  if span.first <= span.last {
    span.first <= position <= span.last
  } else {
    position >= span.first or position <= span.last
  }
}

// Writing at the place neither replaces one of the `size` letters from `start`, nor parts two.
spec fn spares(place: Place, ring_size: Int, start: Int, size: Int) -> Bool {
  match place {
    :after(position) => every i in 0..size - 1 { onward(ring_size, start, i) + 1 != position }
    :over(span) => every i in 0..size { not covers(span, onward(ring_size, start, i) + 1) }
  }
}

pub proof fn add_keeps_other_words(board: Board, move: Move, word: [u8], start: Int) {
  require move.is_on(board.ring.size), word.size > 0, reads_at(board.ring, word, start)
  require move is :add(_, place, _) and spares(place, board.ring.size, start, word.size)
  claim is_readable(board.proposed(move), word)

  if move is :add(_, place, letters) {
    size = board.ring.size
    rest = outside(board.ring, place)
    end = match place {
      :after(position) => position
      :over(span) => span.last
    }

    // The word starts this far into the letters that are left, and can't run past their end.
    offset = onward(size, start, size - end)
    prove if offset + word.size > rest.size {
      match place {
        :after(_) => onward(size, start, size - offset - 1) + 1 == end
        :over(span) => covers(span, onward(size, start, max(rest.size - offset, 0)) + 1)
      }
    }

    prove reads_at(letters.bytes + rest, word, letters.size + offset)
  }
}
