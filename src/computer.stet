// How a computer player chooses its move.
import ./board { Board }
import ./game { Game, Level }
import ./gaps { Gaps, mark }
import ./history { History }
import ./move { Move, Span }
import ./ring { can_read, stretches }
import ./words { max_word_size }

// Whether a player of this level would make a move with this score.
table allows(level: Level, score: Int) -> Bool {
  :easy   | 0..=1 => true
  :medium | 0..=2 => true
  :hard   | 0..   => true
  _       | _     => false
}

// `order` is the word's place in the host's list. A tightening comes after every word.
data Rank { score: Int, ring_size: Int, order: Int }

fn Rank.beats(self, other: Rank) -> Bool {
  if @score != other.score { return @score > other.score }
  if @ring_size != other.ring_size { return @ring_size < other.ring_size }
  @order < other.order
}

data Choice { move: Move, rank: Rank }

// `Board.judge` has the last word on every move. It's too slow to ask about them all, so a move is
// left out if it couldn't be legal, or couldn't be the best.
type Search {
  board: Board,
  limit: Int,
  history: History,
  level: Level,
  last_lost: Text,  // a claimed word, which the last move to lose any lost
  best: Choice? = none,
}

// Returns the best plain move at this level for the player whose turn it is, or none to pass.
pub fn choose(game: Game, level: Level) -> Move? {
  var search = Search {
    board: game.board,
    limit: game.progress.limit,
    history: game.current_player().history,
    level,
    last_lost: game.board.claimed[0],
  }

  search.try_adds(game.setup.words.all)
  search.try_tightenings(game.setup.words.all.size)
  search.best?.move
}

fn Search.try_adds(edit self, list: [Text]) {
  size = @board.ring.size
  claimed = Set.of(@board.claimed)
  on_ring = stretches(@board.ring, max_word_size)
  broken_up = @history.all_broken_up(max_word_size)
  gaps = Gaps(@board)
  for order, word in list {
    if claimed.has(word) { continue }
    is_on_ring = on_ring.has(word.bytes)
    if is_on_ring and @would_keep(Rank { score: 0, ring_size: size, order }) {
      @offer(:add(word, :after(1), ""), order)
    }

    worth = if is_on_ring or broken_up.has(word.bytes) { 0 } else { word.size }
    marked = mark(word.bytes)
    for at in gaps.candidates(marked) {
      gap = gaps.all[at]
      ring_size = size - gap.replaced + word.size
      rank = Rank { score: worth + size - ring_size, ring_size, order }
      if @would_keep(rank) and gap.may_take(marked) { @offer(:add(word, gap.place, word), order) }
    }
  }
}

// The pieces from each letter go from longest to shortest, so a word that one loses is nearly
// always lost by the next too, which is much quicker to see than a whole verdict.
fn Search.try_tightenings(edit self, order: Size) {
  size = @board.ring.size
  for first in 1..=size {
    for last in reverse 1..first { @try_piece(Span { first, last }, order) }
    for last in reverse first..=size { @try_piece(Span { first, last }, order) }
  }
}

fn Search.try_piece(edit self, piece: Span, order: Size) {
  move = Move.tighten([piece])
  next = @board.proposed(move)
  if @would_keep(Rank { score: @board.ring.size - next.size, ring_size: next.size, order })
      and can_read(next, @last_lost.bytes) {
    @offer(move, order)
  }
}

// Keeps the move if it's legal, within the level, and the best so far.
fn Search.offer(edit self, take move: Move, order: Size) {
  match @board.judge(move, @limit, @history) {
    :legal(next, score) => {
      rank = Rank { score, ring_size: next.size, order }
      if @would_keep(rank) { @best = Choice { move, rank } }
    }
    :refused(:would_lose(lost)) => @last_lost = lost[0]
    :refused(_) => {}
  }
}

fn Search.would_keep(self, rank: Rank) -> Bool {
  (rank.ring_size <= @limit or rank.ring_size < @board.ring.size)
    and allows(@level, rank.score)
    and if @best is some(best) { rank.beats(best.rank) } else { true }
}
