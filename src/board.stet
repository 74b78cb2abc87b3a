// The ring, the words that have been claimed on it, and the judging of a move.
part naming, rotation, untouched

import ./history { History }
import ./move { Move, Piece, Place, Request, Span, bare_add_of, inside, outside }
import ./ring {
  can_read, chained, closed, is_readable, is_repeated, onward, reads_at, rotate, rotated,
}

pub type Board { pub readonly ring: List<u8>, pub readonly claimed: List<Text> }
  // Every claimed word stays readable.
  claim every word in @claimed { is_readable(@ring, word.bytes) }
  claim @claimed.size > 0 and @claimed[0].size > 0

pub type Refusal =
  | no_such_position
  | stretch_too_long
  | already_claimed
  | would_lose(words: List<Text>)
  | word_not_readable
  | not_tighter
  | too_long(size: Size)

pub type Verdict = legal(ring: List<u8>, score: Int) | refused(Refusal)

// The first word is the serpent's own, and nobody scores for it.
pub fn Board.new(first_word: Str) -> Board {
  require first_word.size > 0
  claim result.ring == first_word.bytes and result.claimed == [first_word]

  Board { ring: copy first_word.bytes, claimed: [first_word] }
}

// The letters that writing the claimed words out end to end would take, less those on the ring.
pub spec fn Board.letters_saved(self) -> Int { @claimed.sum(word => word.size) - @ring.size }

fn Board.longest_word(self) -> Size {
  claim every word in @claimed { word.size <= result }
  claim any word in @claimed { word.size == result }

  @claimed.map(word => word.size).max() else panic("a board has a word")
}

// The ring that the move would make, whether or not that's legal.
pub spec fn Board.ring_after(self, move: Move) -> [u8] {
  move.intended_ring(@ring, @longest_word())
}

// A move is legal exactly when it keeps all of these rules.
pub spec fn Board.permits(self, move: Move, limit: Int) -> Bool {
  next = @ring_after(move)
  move.is_on(@ring.size)
    and move.rewrites_little(@ring)
    and (every word in @claimed { is_readable(next, word.bytes) })
    and match move {
      :add(word, _, _) => {
        not @claimed.has(word)
          and is_readable(next, word.bytes)
          and (next.size <= limit or next.size < @ring.size)
      }
      :tighten(_) => next.size < @ring.size
    }
}

// A word that was already present, or that the mover has broken up, adds nothing to the score. Any
// other adds its letters.
pub spec fn Board.score_for(self, move: Move, history: History) -> Int {
  if move is :add(word, _, _)
      and not is_readable(@ring, word.bytes)
      and not history.has_broken_up(word) {
    word.size + @ring.size - @ring_after(move).size
  } else {
    @ring.size - @ring_after(move).size
  }
}

pub fn Board.proposed(self, move: Move) -> List<u8> {
  require move.is_on(@ring.size)
  claim result == @ring_after(move)

  move.apply(@ring, @longest_word())
}

// Says what the move would do, when the ring is allowed `limit` letters. The mover's `history` only
// affects the score.
pub fn Board.judge(self, move: Move, limit: Int, history: History = History()) -> Verdict {
  claim (result is :legal(_, _)) == @permits(move, limit)
  claim if result is :legal(next, score) {
    next == @proposed(move) and score == @score_for(move, history)
  }

  // The words that would be lost are named, all of them and no others. Only a move that can't be
  // tried at all is refused for another reason first.
  claim if result is :refused(:would_lose(lost)) {
    lost.size > 0 and lost == @claimed.filter(word => not is_readable(@proposed(move), word.bytes))
  }

  claim if result is :refused(:word_not_readable | :not_tighter | :too_long(_)) {
    every word in @claimed { is_readable(@proposed(move), word.bytes) }
  }

  // The other reasons are only given when they're true.
  claim if result is :refused(:no_such_position) { not move.is_on(@ring.size) }
  claim if result is :refused(:stretch_too_long) {
    move.is_on(@ring.size) and not move.rewrites_little(@ring)
  }

  claim if result is :refused(:already_claimed) { move is :add(word, _, _) and @claimed.has(word) }
  claim if result is :refused(:word_not_readable) {
    move is :add(word, _, _) and not is_readable(@proposed(move), word.bytes)
  }

  claim if result is :refused(:not_tighter) {
    move is :tighten(_) and @proposed(move).size >= @ring.size
  }

  claim if result is :refused(:too_long(size)) { size == @proposed(move).size and size > limit }

  if not move.is_on(@ring.size) { return :refused(:no_such_position) }
  if not move.is_short(@ring.size) { return :refused(:stretch_too_long) }
  if move is :add(word, _, _) and @claimed.has(word) { return :refused(:already_claimed) }

  next = @proposed(move)
  lost = @claimed.filter(word => not can_read(next, word.bytes))
  if not lost.is_empty() { return :refused(:would_lose(lost)) }

  shortened_by = @ring.size - next.size
  match move {
    :add(word, _, _) => {
      if not can_read(next, word.bytes) { return :refused(:word_not_readable) }
      if next.size > limit and shortened_by <= 0 { return :refused(:too_long(next.size)) }
      was_there = can_read(@ring, word.bytes) or history.has_broken_up(word)
      :legal(next, if was_there { shortened_by } else { word.size + shortened_by })
    }
    :tighten(_) => if shortened_by > 0 {
      :legal(next, shortened_by)
    } else {
      :refused(:not_tighter)
    }
  }
}

// This board is what a legal move leaves: the judged ring, turned to start at the opening word, and
// the words that were claimed before, with any that the move adds.
pub spec fn Board.follows(self, before: Board, move: Move, limit: Int) -> Bool {
  before.judge(move, limit) is :legal(next, _)
    and (any turn in 0..next.size { @ring == rotated(next, turn) })
    and reads_at(@ring, @claimed[0].bytes, 0)
    and @keeps_numbering(before, move)
    and @claimed == if move is :add(word, _, _) { before.claimed + [word] } else { before.claimed }
}

// An add that neither writes over nor splits the opening word at 1 leaves that copy at 1, so the
// letters before its place keep their numbers. Writing nothing between two letters splits nothing.
spec fn Board.keeps_numbering(self, before: Board, move: Move) -> Bool {
  was = before.ring
  opening = before.claimed[0]
  if reads_at(was, opening.bytes, 0) and move.is_on(was.size) {
    match move {
      :add(_, :after(position), letters) if position >= opening.size or letters.size == 0 =>
        @ring == was[..position] + letters.bytes + was[position..]
      :add(_, :over(Span { first, last }), letters) if opening.size < first <= last =>
        @ring == was[..first - 1] + letters.bytes + was[last..]
      else => true
    }
  }
}

// Makes a legal move, and returns its score.
pub fn Board.play(edit self, move: Move, limit: Int, history: History = History()) -> Int
    fails Refusal {
  claim fails == ((old self).judge(move, limit) is :refused(_))
  claim if fails refusal { (old self).judge(move, limit) == :refused(refusal) }
  claim if fails { self == old self }
  claim if succeeds { @follows(old self, move, limit) }
  claim if succeeds {
    (old self).judge(move, limit, history) is :legal(_, score) and result == score
  }

  // No word is ever unclaimed, or claimed twice.
  claim if succeeds {
    match move {
      :add(word, _, _) => @claimed == old @claimed + [word] and not (old @claimed).has(word)
      :tighten(_) => @claimed == old @claimed
    }
  }

  // Nobody is paid for letters that weren't saved, and the ring never grows past its limit.
  claim if succeeds { result <= @letters_saved() - (old self).letters_saved() }
  claim if succeeds { @ring.size <= limit or @ring.size < old @ring.size }

  match @judge(move, limit, history) {
    :refused(refusal) => fail refusal
    :legal(next, score) => {
      claimed = if move is :add(word, _, _) { @claimed + [word] } else { @claimed }
      self = headed(next, claimed, move.old_head(@ring.size))
      score
    }
  }
}

// Turns the ring so that it starts at the first word, which keeps the players' picture steady. If
// that word is there more than once, a copy that starts at `old_head` is the one to keep.
fn headed(letters: [u8], take claimed: List<Text>, old_head: Size? = none) -> Board {
  proved require claimed.size > 0, claimed[0].size > 0
  proved require every word in claimed { is_readable(letters, word.bytes) }
  claim result.claimed == claimed and result.ring.size == letters.size
  claim any turn in 0..letters.size { result.ring == rotated(letters, turn) }
  claim reads_at(result.ring, claimed[0].bytes, 0)
  claim if old_head is some(at) and reads_at(letters, claimed[0].bytes, at) {
    result.ring == rotated(letters, at)
  }

  head = if old_head is some(at) and ring.spells(letters, claimed[0].bytes, at) {
    at
  } else {
    ring.find(letters, claimed[0].bytes) else panic("a claimed word is readable")
  }

  turned = rotate(letters, head)
  prove every word in claimed { is_readable(turned, word.bytes) } by {
    ring.rotation_keeps_words(letters, head, word.bytes)
  }

  Board { ring: turned, claimed }
}
