// The proof that rotating the ring never changes a move's legality or score. Nothing here runs.
part of board

// The number that a letter has once the ring starts `turn` letters further on. A number that's off
// the ring stays off it.
spec fn renumbered(position: Int, ring_size: Int, turn: Int) -> Int {
  if position < 1 or position > ring_size { return position }
  if position > turn { position - turn } else { position - turn + ring_size }
}

spec fn is_same_span(a: Span, b: Span, ring_size: Int, turn: Int) -> Bool {
  b.first == renumbered(a.first, ring_size, turn) and b.last == renumbered(a.last, ring_size, turn)
}

spec fn is_same_place(a: Place, b: Place, ring_size: Int, turn: Int) -> Bool {
  match a {
    :after(position) => b is :after(other) and other == renumbered(position, ring_size, turn)
    :over(span) => b is :over(other) and is_same_span(span, other, ring_size, turn)
  }
}

// `b` does to the rotated ring what `a` does to the original: it points at the same letters.
spec fn is_same_move(a: Move, b: Move, ring_size: Int, turn: Int) -> Bool {
  match a {
    :add(word, place, letters) => {
      b is :add(other_word, other_place, other_letters)
        and other_word == word
        and other_letters == letters
        and is_same_place(place, other_place, ring_size, turn)
    }
    :tighten(pieces) => {
      b is :tighten(others)
        and others.size == pieces.size
        and every i in 0..pieces.size { is_same_span(pieces[i], others[i], ring_size, turn) }
    }
  }
}

// The verdict is the same in every part: the score and the new ring, or the reason for refusing.
pub proof fn rotation_changes_no_verdict(
  board: Board,
  turned: Board,
  turn: Int,
  move: Move,
  turned_move: Move,
  limit: Int,
  history: History,
) {
  require 0 <= turn < board.ring.size
  require turned.ring == rotated(board.ring, turn), turned.claimed == board.claimed
  require is_same_move(move, turned_move, board.ring.size, turn)
  claim turned.judge(turned_move, limit, history) == board.judge(move, limit, history)

  if move.is_on(board.ring.size) {
    same_ring_results(board.ring, turned.ring, turn, move, turned_move, board.longest_word())
    if move is :add(word, _, _) { ring.rotation_keeps_words(board.ring, turn, word.bytes) }
  }
}

// Numbers are renumbered, and a word is typed the same wherever the ring starts.
spec fn is_same_request(a: Request, b: Request, ring_size: Int, turn: Int) -> Bool {
  match a {
    :add(word, place, written) => {
      b is :add(other_word, other_place, other_written)
        and is_same_move(
          :add(word, place, written),
          :add(other_word, other_place, other_written),
          ring_size,
          turn,
        )
    }
    :add_after(_, _, _) => b == a
    :tighten(pieces) => {
      b is :tighten(others) and others.size == pieces.size and every i, piece in pieces {
        match piece {
          :numbered(span) =>
            others[i] is :numbered(other) and is_same_span(span, other, ring_size, turn)
          :named(_) => others[i] == piece
        }
      }
    }
  }
}

// The same goes for a move as it's typed, with numbers, named words or both.
pub proof fn rotation_changes_no_request(
  board: Board,
  turned: Board,
  turn: Int,
  request: Request,
  turned_request: Request,
  limit: Int,
  history: History,
) {
  require 0 <= turn < board.ring.size, every word in board.claimed { word.size > 0 }
  require turned.ring == rotated(board.ring, turn), turned.claimed == board.claimed
  require is_same_request(request, turned_request, board.ring.size, turn)
  claim match board.look_up(request) {
    :found(move) => turned.look_up(turned_request) is :found(turned_move)
      and turned.judge(turned_move, limit, history) == board.judge(move, limit, history)
    :unclaimed(word) => turned.look_up(turned_request) == :unclaimed(word)
    :repeated(word) => turned.look_up(turned_request) == :repeated(word)
  }

  if request is :add_after(_, named, _) {
    ring.rotation_keeps_repeats(board.ring, turn, named.bytes)
  }

  :found(move) = board.look_up(request) else return
  :found(turned_move) = turned.look_up(turned_request) else return
  if move is :tighten(pieces) and turned_move is :tighten(turned_pieces) {
    prove every i in 0..pieces.size {
      inside(turned.ring, turned_pieces[i]) == inside(board.ring, pieces[i])
        and turned_pieces[i].is_on(turned.ring.size) == pieces[i].is_on(board.ring.size)
    }
  } else {
    if request is :add_after(_, named, _) {
      start = turned.place_of(named).first - 1
      prove reads_at(board.ring, named.bytes, onward(board.ring.size, start, turn))
    }

    rotation_changes_no_verdict(board, turned, turn, move, turned_move, limit, history)
  }
}

// A bare add has no number to change, so it's the very same move on both rings. It leaves each as
// it was, so that's all that differs in the verdict.
pub proof fn rotation_changes_no_bare_add(
  board: Board,
  turned: Board,
  turn: Int,
  word: Text,
  limit: Int,
  history: History,
) {
  require 0 <= turn < board.ring.size
  require turned.ring == rotated(board.ring, turn), turned.claimed == board.claimed

  spec move = bare_add_of(word)
  claim match board.judge(move, limit, history) {
    :legal(_, score) => turned.judge(move, limit, history) is :legal(_, other) and other == score
    :refused(reason) => turned.judge(move, limit, history) == :refused(reason)
  }

  prove every text: Text {
    is_readable(board.proposed(move), text.bytes) == is_readable(board.ring, text.bytes)
      and is_readable(turned.proposed(move), text.bytes) == is_readable(board.ring, text.bytes)
      and is_readable(turned.ring, text.bytes) == is_readable(board.ring, text.bytes)
  } by {
    ring.rotation_keeps_words(board.ring, 1, text.bytes)
    ring.rotation_keeps_words(turned.ring, 1, text.bytes)
    ring.rotation_keeps_words(board.ring, turn, text.bytes)
  }
}

// A move breaks up the same words, however the rings before and after it are turned.
pub proof fn rotation_breaks_up_the_same_words(
  history: History,
  earlier: History,
  before: [u8],
  after: [u8],
  turn: Int,
  next_turn: Int,
) {
  require 0 <= turn <= before.size, 0 <= next_turn <= after.size
  require history.follows(earlier, before, after)
  claim history.follows(earlier, rotated(before, turn), rotated(after, next_turn))

  prove every word: Text {
    is_readable(rotated(before, turn), word.bytes) == is_readable(before, word.bytes)
      and is_readable(rotated(after, next_turn), word.bytes) == is_readable(after, word.bytes)
  } by {
    // Each of the two rings has the same words, wherever its join is.
    ring.rotation_keeps_words(before, turn, word.bytes)
    ring.rotation_keeps_words(after, next_turn, word.bytes)
  }
}

proof fn same_ring_results(
  letters: [u8],
  turned: [u8],
  turn: Int,
  move: Move,
  turned_move: Move,
  longest_word: Size,
) {
  require 0 <= turn < letters.size, turned == rotated(letters, turn)
  require is_same_move(move, turned_move, letters.size, turn)
  require move.is_on(letters.size), turned_move.is_on(turned.size)
  claim turned_move.apply(turned, longest_word) == move.apply(letters, longest_word)

  // Renumbered, a place leaves the same letters alone, and a piece has the same letters in it.
  if move is :add(_, place, _) and turned_move is :add(_, turned_place, _) {
    prove outside(turned, turned_place) == outside(letters, place)
  }

  if move is :tighten(pieces) and turned_move is :tighten(turned_pieces) {
    prove every i in 0..pieces.size {
      inside(turned, turned_pieces[i]) == inside(letters, pieces[i])
    }
  }
}
