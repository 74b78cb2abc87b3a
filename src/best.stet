// What it means for a computer player's move to be the best, and the proof that its search leaves
// out no better one. Nothing here runs.
part of computer

spec fn is_legal(game: Game, move: Move) -> Bool { game.board.permits(move, game.progress.limit) }

// What the player whose turn it is would score.
spec fn score_of(game: Game, move: Move) -> Int {
  game.board.score_for(move, game.players[game.progress.seat].history)
}

spec fn size_after(game: Game, move: Move) -> Int { game.board.ring_after(move).size }

// A word from the list that's written with no other letters or claimed by a bare add, or one piece.
spec fn is_plain(game: Game, move: Move) -> Bool {
  match move {
    :add(word, _, letters) =>
      game.setup.words.all.has(word) and (letters == word or move == bare_add_of(word))
    :tighten(pieces) => pieces.size == 1
  }
}

spec fn is_within(level: Level, score: Int) -> Bool {
  score >= 0 and (level != :easy or score <= 1) and (level != :medium or score <= 2)
}

spec fn is_option(game: Game, level: Level, move: Move) -> Bool {
  is_plain(game, move) and is_legal(game, move) and is_within(level, score_of(game, move))
}

spec fn order_of(game: Game, move: Move) -> Int {
  list = game.setup.words.all
  if move is :add(word, _, _) and list.find(word) is some(at) { at } else { list.size }
}

// It scores more, or else leaves a shorter ring, or else comes earlier in the host's list.
spec fn is_better(game: Game, move: Move, other: Move) -> Bool {
  if score_of(game, move) != score_of(game, other) {
    score_of(game, move) > score_of(game, other)
  } else if size_after(game, move) != size_after(game, other) {
    size_after(game, move) < size_after(game, other)
  } else {
    order_of(game, move) < order_of(game, other)
  }
}

spec fn Choice.is_ranked_fairly(self, game: Game, level: Level) -> Bool {
  is_option(game, level, @move)
    and @rank.score == score_of(game, @move)
    and @rank.ring_size == size_after(game, @move)
    and @rank.order >= order_of(game, @move)
}

// The best move so far ranks at least this high.
spec fn Search.has_reached(self, score: Int, ring_size: Int, order: Int) -> Bool {
  @best is some(Choice { rank, .. })
    and (rank.score > score
      or (rank.score == score and rank.ring_size < ring_size)
      or (rank.score == score and rank.ring_size == ring_size and rank.order <= order))
}

// The search is about the same turn, and its best move has got no worse.
spec fn Search.is_no_worse_than(self, earlier: Search) -> Bool {
  identical(@game, earlier.game)
    and @level == earlier.level
    and if earlier.best is some(was) {
      @has_reached(was.rank.score, was.rank.ring_size, was.rank.order)
    }
}

// The best move so far is at least as good as this one.
spec fn Search.covers(self, move: Move, order: Size) -> Bool {
  if is_legal(@game, move) and is_within(@level, score_of(@game, move)) {
    @has_reached(score_of(@game, move), size_after(@game, move), order)
  }
}

spec fn Search.covers_word(self, word: Str, order: Size) -> Bool {
  @covers(bare_add_of(word), order)
    and every place: Place { @covers(:add(word, place, word), order) }
}

spec fn Search.covers_piece(self, first: Int, last: Int) -> Bool {
  @covers(:tighten([Span { first, last }]), @game.setup.words.all.size)
}

spec fn Search.covers_pieces_before(self, end: Int) -> Bool {
  every first in 1..end {
    every last in 1..=@game.board.ring.size { @covers_piece(first, last) }
  }
}

spec fn worth_of(game: Game, word: Str) -> Int {
  was_there = is_readable(game.board.ring, word.bytes)
    or game.players[game.progress.seat].history.has_broken_up(word)
  if was_there { 0 } else { word.size }
}

spec fn kind_of(game: Game, word: Str) -> Kind {
  Kind { size: word.size, worth: worth_of(game, word) }
}

// These are indexes in the host's list, in order, and each has an unclaimed word of this kind.
spec fn are_of_kind(game: Game, orders: [Size], kind: Kind) -> Bool {
  (every i in 0..orders.size {
    every j in 0..i { orders[j] < orders[i] }
  })
    and every order in orders {
      game.setup.words.all.get(order) is some(word)
        and not game.board.claimed.has(word)
        and kind_of(game, word) == kind
    }
}

spec fn Search.covers_at(self, order: Size, place: Place) -> Bool {
  if @game.setup.words.all.get(order) is some(word) { @covers(:add(word, place, word), order) }
}

spec fn Search.covers_gap(self, orders: [Size], gap: Gap) -> Bool {
  every order in orders { @covers_at(order, gap.place) }
}

spec fn Search.covers_writing(self, orders: [Size]) -> Bool {
  every order in orders {
    every place: Place { @covers_at(order, place) }
  }
}

// So long as a word fits, its verdict only depends on how many letters it replaces.
spec fn is_judged_by_size(game: Game, word: Str, place: Place, replaced: Int) -> Bool {
  size = game.board.ring.size - replaced + word.size
  is_legal(game, :add(word, place, word))
      == (replaced <= 8
        and fits(game.board, place, word.bytes)
        and not game.board.claimed.has(word)
        and (size <= game.progress.limit or size < game.board.ring.size))
    and size_after(game, :add(word, place, word)) == size
    and score_of(game, :add(word, place, word)) == worth_of(game, word) + replaced - word.size
}

proof fn writing_is_judged_by_size(game: Game, word: Text, place: Place, replaced: Int) {
  require word.size > 0, word.size <= 16, replaces(game.board.ring, place, replaced)
  claim is_judged_by_size(game, word, place, replaced)

  prove reads_at(word.bytes + outside(game.board.ring, place), word.bytes, 0)
}

proof fn Search.gaps_cover_place(self, gaps: [Gap], word: Text, order: Size, place: Place) {
  require word.size > 0, word.size <= 16, are_gaps_of(gaps, @game.board)
  require every gap in gaps {
    if fits(@game.board, gap.place, word.bytes) { @covers(:add(word, gap.place, word), order) }
  }

  claim @covers(:add(word, place, word), order)

  if is_legal(@game, :add(word, place, word)) {
    replaced = @game.board.ring.size - outside(@game.board.ring, place).size
    writing_is_judged_by_size(@game, word, place, replaced)
    if gaps.first_where(
      gap => gap.replaced == replaced and fits(@game.board, gap.place, word.bytes)
    ) is some(gap) {
      writing_is_judged_by_size(@game, word, gap.place, replaced)
    }
  }
}

proof fn Search.has_overlooked_nothing(self) {
  require every order, word in @game.setup.words.all { @covers_word(word, order) }
  require @covers_pieces_before(@game.board.ring.size + 1)
  claim every other: Move {
    if is_option(@game, @level, other) {
      @best is some(best) and not is_better(@game, other, best.move)
    }
  } by {
    match other {
      :add(word, _, _) => {
        if @game.setup.words.all.find(word) is some(order) { prove @covers_word(word, order) }
      }
      :tighten(pieces) => { prove @covers_piece(pieces[0].first, pieces[0].last) }
    }
  }
}
