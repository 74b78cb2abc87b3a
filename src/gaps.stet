// The places where a word might be written whole, and a quick way to find those that suit a word.
//
// Writing at a place may cut some claimed words, and the new word then has to restore each of them.
// A *clue* is a run of letters that would do so, with ^ before it if the word has to start there,
// and $ after it if it has to end there. On the ring stonecat, writing over "ne" cuts stone, whose
// clues are stone and ^ne. So ^next$ might go there, and ^echo$ can't.
import ./board { Board }
import ./move { Place, Span, max_replaced }

type Clue = List<u8>

// A word has to have one of these clues to restore a claimed word.
data Need { clues: List<Clue> }

pub type Gap { pub readonly place: Place, pub readonly replaced: Size, needs: List<Need> }

// Each gap is filed in `by_clue` under all the clues of one of its needs.
pub type Gaps { pub readonly all: List<Gap>, by_clue: Map<Clue, List<Size>> }

// The word between its two marks, as clues are looked for in it.
pub fn mark(word: [u8]) -> List<u8> { concat(["^".bytes, word, "$".bytes]) }

// The ways to restore `cut`, for a word that's written in front of `rest` to make a ring. That word
// gives the letters `from..to`, and the end and the beginning of `rest` give the others.
fn clues(cut: [u8], rest: [u8]) -> List<Clue> {
  var found = List<Clue>()
  for from in 0..cut.size {
    if not rest.ends_with(cut[..from]) { continue }
    for to in from + 1..cut.size + 1 {
      // On a short ring, `cut` may run through all of `rest` and back into the word.
      if rest.starts_with(cut[to..]) or cut[to..].starts_with(rest) {
        found.push(clue(cut, from, to))
      }
    }
  }

  found
}

fn clue(cut: [u8], from: Size, to: Size) -> Clue {
  require from < to <= cut.size

  copy mark(cut[from..to])[Int(from == 0)..to - from + 1 + Int(to < cut.size)]
}

// The gap that takes out `replaced` letters, up to and including number `last`.
fn Gap.new(board: Board, replaced: Size, last: Size) -> Gap {
  require 1 <= last <= board.ring.size, replaced <= board.ring.size

  first = if replaced <= last { last - replaced + 1 } else { last - replaced + 1 + board.ring.size }
  place: Place = if replaced == 0 { :after(last) } else { :over(Span { first, last }) }
  rest = place.remainder(board.ring)
  cut = board.claimed.filter(word => not rest.contains(word.bytes))
  Gap { place, replaced, needs: cut.map(word => Need { clues: clues(word.bytes, rest) }) }
}

// It's false only if writing the word here would lose a claimed word.
pub fn Gap.may_take(self, marked: [u8]) -> Bool {
  @needs.all(need => need.clues.any(clue => marked.contains(clue)))
}

// The clues to file the gap under. Longer ones are in fewer words, and ^ is in them all.
fn Gap.key_clues(self) -> List<Clue> {
  rarest = @needs.max_by(need => need.clues.map(clue => clue.size).min() else 0)
  if rarest is some(need) { need.clues } else { [copy "^".bytes] }
}

// Where a gap cuts nothing, no other of its size is needed, since a word would score the same
// there.
fn gaps_of_size(board: Board, replaced: Size) -> List<Gap> {
  require replaced <= board.ring.size

  gaps = List.filled_by(board.ring.size, at => Gap(board, replaced, at + 1))
  if gaps.first_where(gap => gap.needs.is_empty()) is some(harmless) { [harmless] } else { gaps }
}

pub fn Gaps.new(board: Board) -> Gaps {
  var all = List<Gap>(), by_clue = Map<Clue, List<Size>>()
  for replaced in 0..min(max_replaced, board.ring.size) + 1 {
    all.append(gaps_of_size(board, replaced))
  }

  for at, gap in all {
    for clue in gap.key_clues() { by_clue.get_or_insert(clue, []).push(at) }
  }

  Gaps { all, by_clue }
}

// Where in `all` to find every gap that may take the word, along with some that may not.
pub fn Gaps.candidates(self, marked: [u8]) -> List<Size> {
  var found = List<Size>()
  for start in 0..marked.size {
    for end in start + 1..marked.size + 1 {
      if @by_clue.get(marked[start..end]) is some(gaps) { found.extend(gaps) }
    }
  }

  found
}
