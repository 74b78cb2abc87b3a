// The places where a word might be written whole, and a quick way to find those that suit a word.
//
// Writing at a place may cut some claimed words, and the new word then has to restore each of them.
// A *clue* is a run of letters that would do so, with ^ before it if the word has to start there,
// and $ after it if it has to end there. On the ring stonecat, writing over "ne" cuts stone, whose
// clues are stone and ^ne. So ^next$ might go there, and ^echo$ can't.
part restoring

import ./board { Board }
import ./move { Place, Span, max_replaced, outside }
import ./ring { is_readable, onward, reads_at }

type Clue = List<u8>

// A word has to have one of these clues to restore a claimed word.
data Need { clues: List<Clue> }

pub type Gap { pub readonly place: Place, pub readonly replaced: Size, needs: List<Need> }

// Each gap is filed in `by_clue` under all the clues of one of its needs.
pub type Gaps { pub readonly all: List<Gap>, by_clue: Map<Clue, List<Size>> }
  claim is_index(@by_clue, @all, @all.size)

// The place is on the ring, and writing there takes out this many letters.
pub spec fn replaces(ring: [u8], place: Place, count: Int) -> Bool {
  outside(ring, place).size == ring.size - count and match place {
    :after(position) => 1 <= position <= ring.size
    :over(span) => 1 <= span.first <= ring.size and 1 <= span.last <= ring.size
  }
}

// Writing the word at this place would lose no claimed word.
pub spec fn fits(board: Board, place: Place, word: [u8]) -> Bool {
  word.size > 0 and every claimed in board.claimed {
    is_readable(word + outside(board.ring, place), claimed.bytes)
  }
}

pub spec fn marked(word: [u8]) -> [u8] { ['^'] + word + ['$'] }

spec fn has_clue(text: [u8], clues: [Clue]) -> Bool {
  any clue in clues { clue.size > 0 and text.contains(clue) }
}

pub spec fn Gap.admits(self, text: [u8]) -> Bool {
  every need in @needs { has_clue(text, need.clues) }
}

// The gap is a short stretch of this board's ring, and admits every word that fits there.
pub spec fn Gap.is_on(self, board: Board) -> Bool {
  replaces(board.ring, @place, @replaced) and @replaced <= 8 and every word: Text {
    if fits(board, @place, word.bytes) { @admits(marked(word.bytes)) }
  }
}

// Wherever a word fits in place of this many letters, it fits one of the gaps of that size too.
pub spec fn stand_for_all(gaps: [Gap], board: Board, replaced: Int) -> Bool {
  every place: Place {
    every word: Text {
      if replaces(board.ring, place, replaced) and fits(board, place, word.bytes) {
        any gap in gaps {
          gap.replaced == replaced and fits(board, gap.place, word.bytes)
        }
      }
    }
  }
}

spec fn is_filed(by_clue: Map<Clue, List<Size>>, clue: [u8], at: Int) -> Bool {
  by_clue.get(clue) is some(filed) and any item in filed { item == at }
}

pub spec fn Gaps.are_for(self, board: Board) -> Bool {
  (every gap in @all { gap.is_on(board) })
    and every replaced in 0..=8 { stand_for_all(@all, board, replaced) }
}

// The first `count` gaps are filed.
spec fn is_index(by_clue: Map<Clue, List<Size>>, all: [Gap], count: Int) -> Bool {
  count <= all.size and every at in 0..count {
    every clue in all[at].key_clues() { is_filed(by_clue, clue, at) }
  }
}

// The word between its two marks, as clues are looked for in it.
pub fn mark(word: [u8]) -> List<u8> {
  claim result == marked(word)

  concat(["^".bytes, word, "$".bytes])
}

// In a ring of a word and then `rest`, the end of `rest` could give the first `from` letters of
// `cut`.
spec fn leads_in(cut: [u8], rest: [u8], from: Int) -> Bool {
  0 <= from < cut.size and appears_at(rest, cut[..from], rest.size - from)
}

// The beginning of `rest` could give the letters from `to` on. On a short ring they may run through
// all of it, and back into the word.
spec fn leads_out(cut: [u8], rest: [u8], to: Int) -> Bool {
  0 < to <= cut.size and every i in 0..min(rest.size, cut.size - to) { rest[i] == cut[to + i] }
}

spec fn clue_for(cut: [u8], from: Int, to: Int) -> [u8] {
  if not (0 <= from < to <= cut.size) { return [] }
  marked(cut[from..to])[Int(from == 0)..to - from + 1 + Int(to < cut.size)]
}

// `found` has every clue that starts at `from` and stops before `end`.
spec fn lists_clues(found: [Clue], cut: [u8], rest: [u8], from: Int, end: Int) -> Bool {
  every to in from + 1..end {
    if leads_in(cut, rest, from) and leads_out(cut, rest, to) {
      any clue in found { clue == clue_for(cut, from, to) }
    }
  }
}

// The ways to restore `cut`, for a word that's written in front of `rest` to make a ring. That word
// gives the letters `from..to`, and the end and the beginning of `rest` give the others.
fn clues(cut: [u8], rest: [u8]) -> List<Clue> {
  claim every from in 0..cut.size { lists_clues(result, cut, rest, from, cut.size + 1) }

  var found = List<Clue>()
  for from in 0..cut.size {
    if not rest.ends_with(cut[..from]) { continue }
    for to in from + 1..cut.size + 1 {
      invariant every done in 0..from { lists_clues(found, cut, rest, done, cut.size + 1) }

      if rest.starts_with(cut[to..]) or cut[to..].starts_with(rest) {
        found.push(clue(cut, from, to))
      }
    }
  }

  found
}

fn clue(cut: [u8], from: Size, to: Size) -> Clue {
  require from < to <= cut.size
  claim result == clue_for(cut, from, to)

  copy mark(cut[from..to])[Int(from == 0)..to - from + 1 + Int(to < cut.size)]
}

fn Need.new(cut: [u8], rest: [u8]) -> Need {
  claim every word: Text {
    if word.size > 0 and not rest.contains(cut) and is_readable(word.bytes + rest, cut) {
      has_clue(marked(word.bytes), result.clues)
    }
  } by {
    restoring_takes_a_clue(word.bytes, rest, cut, result.clues)
  }

  Need { clues: clues(cut, rest) }
}

// The gap that takes out `replaced` letters, up to and including number `last`.
fn Gap.new(board: Board, replaced: Size, last: Size) -> Gap {
  require 1 <= last <= board.ring.size, replaced <= board.ring.size, replaced <= max_replaced
  claim result.is_on(board) and result.replaced == replaced
  claim end_of(result.place) == last
  claim if result.needs.is_empty() {
    every word: Text {
      if word.size > 0 { fits(board, result.place, word.bytes) }
    }
  }

  first = if replaced <= last { last - replaced + 1 } else { last - replaced + 1 + board.ring.size }
  place: Place = if replaced == 0 { :after(last) } else { :over(Span { first, last }) }
  rest = place.remainder(board.ring)
  prove rest == outside(board.ring, place)
  cut = board.claimed.filter(word => not rest.contains(word.bytes))
  prove every word: Text {
    every claimed in board.claimed {
      if word.size > 0 and rest.contains(claimed.bytes) {
        is_readable(word.bytes + rest, claimed.bytes)
      }
    }
  } by {
    whole_word_stays(word.bytes, rest, claimed.bytes)
  }

  Gap { place, replaced, needs: cut.map(word => Need(word.bytes, rest)) }
}

spec fn end_of(place: Place) -> Int {
  match place {
    :after(position) => position
    :over(span) => span.last
  }
}

// It's false only if writing the word here would lose a claimed word.
pub fn Gap.may_take(self, text: [u8]) -> Bool {
  claim if @admits(text) { result }

  @needs.all(need => need.clues.any(clue => text.contains(clue)))
}

// The clues to file the gap under. Longer ones are in fewer words, and ^ is in them all.
fn Gap.key_clues(self) -> List<Clue> {
  claim every text: List<u8> {
    if text.first() == '^' and @admits(text) { has_clue(text, result) }
  }

  rarest = @needs.max_by(need => need.clues.map(clue => clue.size).min() else 0)
  if rarest is some(need) { need.clues } else { [copy "^".bytes] }
}

// Where a gap cuts nothing, no other of its size is needed, since a word would score the same
// there.
fn gaps_of_size(board: Board, replaced: Size) -> List<Gap> {
  require replaced <= board.ring.size, replaced <= max_replaced
  claim every gap in result { gap.is_on(board) }
  claim stand_for_all(result, board, replaced)

  gaps = List.filled_by(board.ring.size, at => Gap(board, replaced, at + 1))

  // A place is known by its size and where it ends.
  prove every place: Place {
    if replaces(board.ring, place, replaced) {
      outside(board.ring, gaps[end_of(place) - 1].place) == outside(board.ring, place)
    }
  }

  if gaps.first_where(gap => gap.needs.is_empty()) is some(harmless) { [harmless] } else { gaps }
}

pub fn Gaps.new(board: Board) -> Gaps {
  claim result.are_for(board)

  var all = List<Gap>(), by_clue = Map<Clue, List<Size>>()
  for replaced in 0..min(max_replaced, board.ring.size) + 1 {
    invariant every gap in all { gap.is_on(board) }
    invariant every done in 0..replaced { stand_for_all(all, board, done) }

    all.append(gaps_of_size(board, replaced))
  }

  for at, gap in all {
    keys = gap.key_clues()
    for i, clue in keys {
      invariant is_index(by_clue, all, at)
      invariant every done in keys[..i] { is_filed(by_clue, done, at) }

      file(edit by_clue, clue, at)
    }
  }

  Gaps { all, by_clue }
}

// Adds a gap to those that are filed under this clue.
fn file(edit by_clue: Map<Clue, List<Size>>, clue: [u8], at: Size) {
  claim is_filed(by_clue, clue, at)
  claim every other: Clue {
    every filed: Int {
      if is_filed(old by_clue, other, filed) { is_filed(by_clue, other, filed) }
    }
  }

  by_clue.get_or_insert(clue, []).push(at)
}

// Everything that's filed under the letters `start..end` of the text has been found.
spec fn Gaps.has_found(self, found: [Size], text: [u8], start: Int, end: Int) -> Bool {
  if 0 <= start < end <= text.size and @by_clue.get(text[start..end]) is some(filed) {
    every at in filed { found.has(at) }
  }
}

// Where in `all` to find every gap that may take a marked word, along with some that may not.
pub fn Gaps.candidates(self, text: [u8]) -> List<Size> {
  require text.first() == '^'
  claim every at, gap in @all {
    if gap.admits(text) { result.has(at) }
  }

  var found = List<Size>()
  for start in 0..text.size {
    invariant every from in 0..start {
      every to in 0..=text.size { @has_found(found, text, from, to) }
    }

    for end in start + 1..text.size + 1 {
      invariant every from in 0..start {
        every to in 0..=text.size { @has_found(found, text, from, to) }
      }

      if @by_clue.get(text[start..end]) is some(gaps) { found.extend(gaps) }
    }
  }

  prove every clue: Clue {
    every start in 0..=text.size {
      if clue.size > 0 and appears_at(text, clue, start) and @by_clue.get(clue) is some(filed) {
        every at in filed { found.has(at) }
      }
    }
  } by {
    prove @has_found(found, text, start, start + clue.size)
  }

  found
}
