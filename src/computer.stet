// How a computer player chooses its move.
import ./board { Board }
import ./game { Game, Level }
import ./history { History }
import ./move { Move, Span }

// Whether a player of this level would make a move with this score.
table allows(level: Level, score: Int) -> Bool {
  :easy   | 0..=1 => true
  :medium | 0..=2 => true
  :hard   | 0..   => true
  _       | _     => false
}

// `order` is the word's place in the host's list. A tightening comes after every word.
data Rank { score: Int, ring_size: Int, order: Int }

fn Rank.beats(self, other: Rank) -> Bool {
  if @score != other.score { return @score > other.score }
  if @ring_size != other.ring_size { return @ring_size < other.ring_size }
  @order < other.order
}

data Choice { move: Move, rank: Rank }

type Search { board: Board, limit: Int, history: History, level: Level, best: Choice? = none }

// Returns the best plain move at this level for the player whose turn it is, or none to pass.
pub fn choose(game: Game, level: Level) -> Move? {
  var search = Search {
    board: game.board,
    limit: game.progress.limit,
    history: game.current_player().history,
    level,
  }

  search.try_adds(game.setup.words.all)
  search.try_tightenings(game.setup.words.all.size)
  search.best?.move
}

fn Search.try_adds(edit self, words: [Text]) {
  size = @board.ring.size
  for order, word in words {
    @offer(:add(word, :after(1), ""), order)
    for last in 1..=size {
      @offer(:add(word, :after(last), word), order)
      for first in 1..=size { @offer(:add(word, :over(Span { first, last }), word), order) }
    }
  }
}

fn Search.try_tightenings(edit self, order: Size) {
  size = @board.ring.size
  for first in 1..=size {
    for last in 1..=size { @offer(:tighten([Span { first, last }]), order) }
  }
}

// Keeps the move if it's legal, within the level, and the best so far.
fn Search.offer(edit self, take move: Move, order: Size) {
  :legal(next, score) = @board.judge(move, @limit, @history) else return
  rank = Rank { score, ring_size: next.size, order }
  if @would_keep(rank) { @best = Choice { move, rank } }
}

fn Search.would_keep(self, rank: Rank) -> Bool {
  allows(@level, rank.score) and if @best is some(best) { rank.beats(best.rank) } else { true }
}
