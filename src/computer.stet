// How a computer player chooses its move.
part best

import ./game { Game, Level }
import ./gaps { Gap, are_gaps_of, fits, gaps_of, replaces }
import ./move { Move, Place, Span, bare_add_of, outside }
import ./ring { can_read, is_readable, reads_at, stretches }
import ./shelf { Shelf }
import ./words { max_word_size }

// Whether a player of this level would make a move with this score.
table allows(level: Level, score: Int) -> Bool {
  :easy   | 0..=1 => true
  :medium | 0..=2 => true
  :hard   | 0..   => true
  _       | _     => false
}

// `order` is the word's index in the host's list. A tightening comes after every word.
data Rank { score: Int, ring_size: Int, order: Int }

fn Rank.beats(self, other: Rank) -> Bool {
  if @score != other.score { return @score > other.score }
  if @ring_size != other.ring_size { return @ring_size < other.ring_size }
  @order < other.order
}

// Words of one kind score alike at any place that they fit. `worth` is what each scores, before the
// ring's growth is taken off.
data Kind { size: Size, worth: Size }

data Choice { move: Move, rank: Rank }

// `Board.judge` has the last word on every move. It's too slow to ask about them all, so a move is
// left out if it couldn't be legal, or couldn't be the best.
type Search {
  game: Game,
  level: Level,
  last_lost: Text,  // a claimed word, which the last move to lose any lost
  best: Choice? = none,
}
  claim @game.board.claimed.has(@last_lost)
  claim if @best is some(best) { best.is_ranked_fairly(@game, @level) }

// Returns the best plain move at this level for the player whose turn it is, or none to pass.
pub fn choose(game: Game, level: Level) -> Move? {
  claim if result is some(chosen) { is_option(game, level, chosen) }
  claim if result is some(chosen) and not game.is_over() { game.would_accept(chosen) }

  // It overlooks nothing, and only passes if it has no option.
  claim every other: Move {
    if is_option(game, level, other) {
      result is some(chosen) and not is_better(game, other, chosen)
    }
  }

  var search = Search { game, level, last_lost: game.board.claimed[0] }
  search.try_adds()
  search.try_tightenings()
  proof search.has_overlooked_nothing()
  search.best?.move
}

fn Search.try_adds(edit self) {
  claim @is_no_worse_than(old self)
  claim every order, word in @game.setup.words.all { @covers_word(word, order) }

  list = @game.setup.words
  claimed = Set.of(@game.board.claimed)
  on_ring = stretches(@game.board.ring, max_word_size)
  broken_up = @game.current_player().history.all_broken_up(max_word_size)
  var kinds = Map<Kind, List<Size>>()
  for order, word in list.all {
    invariant @is_no_worse_than(old self)
    invariant every done in 0..order { @covers(bare_add_of(list.all[done]), done) }
    invariant every kind, orders in kinds {
      are_of_kind(@game, orders, kind) and every done in orders { done < order }
    }

    invariant every done in 0..order {
      claimed.has(list.all[done])
        or (kinds.get(kind_of(@game, list.all[done])) is some(orders) and orders.has(done))
    }

    if claimed.has(word) { continue }
    is_on_ring = on_ring.has(word.bytes)
    if is_on_ring { @try_claiming(word, order) }

    // A bare add only turns the ring to start after letter 1, so it can't claim a word that isn't
    // there.
    prove @covers(bare_add_of(word), order) by {
      ring.rotation_keeps_words(@game.board.ring, 1, word.bytes)
    }

    worth = if is_on_ring or broken_up.has(word.bytes) { 0 } else { word.size }
    kinds.get_or_insert(Kind { size: word.size, worth }, []).push(order)
  }

  gaps = gaps_of(@game.board)
  spec before_writing = self
  for kind, orders in kinds {
    invariant @is_no_worse_than(before_writing)
    invariant every done, theirs in kinds {
      if not _rest.has(done) { @covers_writing(theirs) }
    }

    @try_writing(orders, kind, gaps)
  }
}

fn Search.try_claiming(edit self, word: Str, order: Size) {
  proved require @game.setup.words.all.get(order) == word, is_readable(@game.board.ring, word.bytes)
  claim @is_no_worse_than(old self) and @covers(bare_add_of(word), order)

  if @would_keep(Rank { score: 0, ring_size: @game.board.ring.size, order }) {
    @offer(Move.bare_add(word), order)
  }
}

// `orders` has the indexes in the host's list of some words of one kind. Of those that fit a gap,
// only the first could be the best.
fn Search.try_writing(edit self, orders: [Size], kind: Kind, gaps: [Gap]) {
  proved require are_of_kind(@game, orders, kind), are_gaps_of(gaps, @game.board)
  claim @is_no_worse_than(old self) and @covers_writing(orders)

  size = @game.board.ring.size
  shelf = Shelf(orders.map(order => @game.setup.words.all[order]), kind.size)
  for i, gap in gaps {
    invariant every done in gaps[..i] { @covers_gap(orders, done) }

    prove every order in orders {
      @game.setup.words.all.get(order) is some(word)
        and is_judged_by_size(@game, word, gap.place, gap.replaced)
    } by {
      writing_is_judged_by_size(@game, @game.setup.words.all[order], gap.place, gap.replaced)
    }

    ring_size = size - gap.replaced + kind.size
    at_best = Rank { score: kind.worth + size - ring_size, ring_size, order: 0 }
    if not @would_keep(at_best) { continue }
    at = shelf.first_completing(gap.rest, gap.cut) else continue
    word = shelf.words[at]
    if @would_keep(Rank { ..at_best, order: orders[at] }) {
      @offer(:add(word, gap.place, word), orders[at])
    }
  }

  // Any other place is no better than one of the gaps.
  prove every order in orders {
    every place: Place { @covers_at(order, place) }
  } by {
    @gaps_cover_place(gaps, @game.setup.words.all[order], order, place)
  }
}

// The pieces from each letter go from longest to shortest, so a word that one loses is nearly
// always lost by the next too, which is much quicker to see than a whole verdict.
fn Search.try_tightenings(edit self) {
  claim @is_no_worse_than(old self) and @covers_pieces_before(@game.board.ring.size + 1)

  size = @game.board.ring.size
  for first in 1..size + 1 {
    // Every piece that starts at an earlier letter has been dealt with.
    invariant @is_no_worse_than(old self) and @covers_pieces_before(first)

    // The pieces that cross the join are longer than those that don't.
    for last in reverse 1..first {
      invariant every done in last..first { @covers_piece(first, done) }

      @try_piece(first, last)
    }

    for last in reverse first..size + 1 {
      invariant @is_no_worse_than(old self) and @covers_pieces_before(first)
      invariant every done in 1..first { @covers_piece(first, done) }
      invariant every done in last..size + 1 { @covers_piece(first, done) }

      @try_piece(first, last)
    }
  }
}

fn Search.try_piece(edit self, first: Int, last: Int) {
  require 1 <= first <= @game.board.ring.size, 1 <= last <= @game.board.ring.size
  claim @is_no_worse_than(old self) and @covers_piece(first, last)

  move = Move.tighten([Span { first, last }])
  order = @game.setup.words.all.size
  next = @game.board.proposed(move)
  if @would_keep(Rank { score: @game.board.ring.size - next.size, ring_size: next.size, order })
      and can_read(next, @last_lost.bytes) {
    @offer(move, order)
  }
}

// Keeps the move if it's legal, within the level, and the best so far.
fn Search.offer(edit self, move: Move, order: Size) {
  proved require is_plain(@game, move), order_of(@game, move) <= order
  claim @is_no_worse_than(old self) and @covers(move, order)

  match @game.board.judge(move, @game.progress.limit, @game.current_player().history) {
    :legal(next, score) => {
      rank = Rank { score, ring_size: next.size, order }
      if @would_keep(rank) { @best = Choice { move, rank } }
    }
    :refused(:would_lose(lost)) => @last_lost = lost[0]
    :refused(_) => {}
  }
}

fn Search.would_keep(self, rank: Rank) -> Bool {
  (rank.ring_size <= @game.progress.limit or rank.ring_size < @game.board.ring.size)
    and allows(@level, rank.score)
    and if @best is some(best) { rank.beats(best.rank) } else { true }
}
