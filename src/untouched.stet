// The proof that a move can't lose a word that the player left alone. Nothing here runs.
part of board

spec fn covers(span: Span, position: Int) -> Bool {
  if span.first <= span.last {
    span.first <= position <= span.last
  } else {
    position >= span.first or position <= span.last
  }
}

// Writing at the place neither replaces one of the `size` letters from `start`, nor parts two.
spec fn spares(place: Place, ring_size: Int, start: Int, size: Int) -> Bool {
  match place {
    :after(position) => every i in 0..size - 1 { onward(ring_size, start, i) + 1 != position }
    :over(span) => every i in 0..size { not covers(span, onward(ring_size, start, i) + 1) }
  }
}

pub proof fn add_keeps_other_words(board: Board, move: Move, word: [u8], start: Int) {
  require move.is_on(board.ring.size), word.size > 0, reads_at(board.ring, word, start)
  require move is :add(_, place, _) and spares(place, board.ring.size, start, word.size)
  claim is_readable(board.proposed(move), word)

  if move is :add(_, place, letters) {
    size = board.ring.size
    rest = outside(board.ring, place)
    end = match place {
      :after(position) => position
      :over(span) => span.last
    }

    // The word starts this far into the letters that are left, and can't run past their end.
    offset = onward(size, start, size - end)
    prove if offset + word.size > rest.size {
      match place {
        :after(_) => onward(size, start, size - offset - 1) + 1 == end
        :over(span) => covers(span, onward(size, start, max(rest.size - offset, 0)) + 1)
      }
    }

    prove reads_at(letters.bytes + rest, word, letters.size + offset)
  }
}

// However the pieces are ordered and overlapped, a claimed word that's whole in one of them stays.
pub proof fn tighten_keeps_whole_words(
  board: Board,
  pieces: List<Span>,
  word: Text,
  index: Int,
  start: Int,
) {
  require Move.tighten(pieces).is_on(board.ring.size), board.claimed.has(word), word.size > 0
  require 0 <= index < pieces.size, appears_at(inside(board.ring, pieces[index]), word.bytes, start)
  claim is_readable(board.proposed(:tighten(pieces)), word.bytes)

  letters = pieces.map(piece => inside(board.ring, piece))
  line = chained(letters)
  chain_holds_piece(letters, index)
  closing_keeps_word(line, board.longest_word(), word.bytes, piece_start(letters, index) + start)
}

// Whichever copy it means, and across the join too, naming a word never puts that word at risk.
pub proof fn move_keeps_named_words(board: Board, request: Request, move: Move, word: Text) {
  require board.look_up(request) == :found(move), move.is_on(board.ring.size), word.size > 0
  require (request is :add_after(_, named, _) and named == word)
    or (request is :tighten(pieces) and pieces.has(:named(word)))
  claim is_readable(board.proposed(move), word.bytes)

  if request is :tighten(pieces) and move is :tighten(spans) {
    if pieces.find(:named(word)) is some(index) {
      tighten_keeps_whole_words(board, spans, word, index, 0)
    }
  } else {
    add_keeps_other_words(board, move, word.bytes, board.place_of(word).first - 1)
  }
}

spec fn piece_start(pieces: [List<u8>], index: Int) -> Int {
  if 0 <= index < pieces.size { chained(pieces[..index + 1]).size - pieces[index].size } else { 0 }
}

proof fn chain_holds_piece(pieces: [List<u8>], index: Int) {
  require 0 <= index < pieces.size
  claim appears_at(chained(pieces), pieces[index], piece_start(pieces, index))

  if index < pieces.size - 1 { chain_holds_piece(pieces[..pieces.size - 1], index) }
}

// A word in the letters that closing takes off also appears one turn of the ring earlier.
proof fn closing_keeps_word(line: [u8], min_size: Int, word: [u8], start: Int) {
  require appears_at(line, word, start), 0 < word.size <= min_size
  claim is_readable(closed(line, min_size), word)
  decreases start

  size = closed(line, min_size).size

  // Past the size of the ring, the line only repeats itself.
  prove every i in size..line.size { line[i] == line[i - size] }
  if start >= size { closing_keeps_word(line, min_size, word, start - size) }
}
