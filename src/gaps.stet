// The places where a word might be written whole. Writing at one may cut some claimed words, and
// the new word then has to restore each of them. On the ring stonecat, writing over "ne" cuts
// stone, so next can go there, and echo can't.
import ./board { Board }
import ./move { Place, Span, max_replaced, outside }
import ./ring { is_readable, onward, reads_at }
import ./shelf { completes }

// `rest` is the letters that writing here leaves alone. `cut` has the claimed words that aren't
// whole in those, apart from any that's inside a longer one.
pub data Gap { place: Place, replaced: Size, rest: List<u8>, cut: List<Text> }

// The place is on the ring, and writing there takes out this many letters.
pub spec fn replaces(ring: [u8], place: Place, count: Int) -> Bool {
  outside(ring, place).size == ring.size - count and match place {
    :after(position) => 1 <= position <= ring.size
    :over(span) => 1 <= span.first <= ring.size and 1 <= span.last <= ring.size
  }
}

// Writing the word at this place would lose no claimed word.
pub spec fn fits(board: Board, place: Place, word: [u8]) -> Bool {
  word.size > 0 and every claimed in board.claimed {
    is_readable(word + outside(board.ring, place), claimed.bytes)
  }
}

// The gap is a short stretch of this board's ring, and a word fits there just if it restores `cut`.
pub spec fn Gap.is_on(self, board: Board) -> Bool {
  replaces(board.ring, @place, @replaced) and @replaced <= 8 and every word: Text {
    if word.size > 0 {
      fits(board, @place, word.bytes) == completes(word.bytes, @rest, @cut)
    }
  }
}

// Wherever a word fits in place of this many letters, it fits one of the gaps of that size too.
pub spec fn stand_for_all(gaps: [Gap], board: Board, replaced: Int) -> Bool {
  every place: Place {
    every word: Text {
      if replaces(board.ring, place, replaced) and fits(board, place, word.bytes) {
        any gap in gaps {
          gap.replaced == replaced and fits(board, gap.place, word.bytes)
        }
      }
    }
  }
}

pub spec fn are_gaps_of(gaps: [Gap], board: Board) -> Bool {
  (every gap in gaps { gap.is_on(board) })
    and every replaced in 0..=8 { stand_for_all(gaps, board, replaced) }
}

// The gap that takes out `replaced` letters, up to and including number `last`.
fn Gap.new(board: Board, replaced: Size, last: Size) -> Gap {
  require 1 <= last <= board.ring.size, replaced <= board.ring.size, replaced <= max_replaced
  claim result.is_on(board) and result.replaced == replaced
  claim end_of(result.place) == last

  first = if replaced <= last { last - replaced + 1 } else { last - replaced + 1 + board.ring.size }
  place: Place = if replaced == 0 { :after(last) } else { :over(Span { first, last }) }
  rest = place.remainder(board.ring)
  cut = outermost(board.claimed.filter(word => not rest.contains(word.bytes)))
  prove every word: Text {
    every claimed in board.claimed {
      if word.size > 0 and completes(word.bytes, rest, cut) {
        is_readable(word.bytes + rest, claimed.bytes)
      }
    }
  } by {
    if rest.contains(claimed.bytes) {
      whole_word_stays(word.bytes, rest, claimed.bytes)
    } else if cut.first_where(longer => longer.bytes.contains(claimed.bytes)) is some(longer) {
      part_is_readable(word.bytes + rest, longer.bytes, claimed.bytes)
    }
  }

  Gap { place, replaced, rest, cut }
}

// Leaves out each word that's inside another. A gap can cut hundreds of words, but those that are
// left start at different letters, so there are at most 23.
fn outermost(words: [Text]) -> List<Text> {
  claim every word in result { words.has(word) }
  claim every word in words {
    any kept in result { kept.bytes.contains(word.bytes) }
  }

  var kept = List<Text>()
  longest_first = words.sorted_by(word => -word.size)
  for word in longest_first {
    invariant every other in kept { words.has(other) }

    prove appears_at(word.bytes, word.bytes, 0)
    if not kept.any(longer => longer.bytes.contains(word.bytes)) { kept.push(word) }
  }

  kept
}

spec fn end_of(place: Place) -> Int {
  match place {
    :after(position) => position
    :over(span) => span.last
  }
}

// Where a gap cuts nothing, no other of its size is needed, since a word would score the same
// there.
fn gaps_of_size(board: Board, replaced: Size) -> List<Gap> {
  require replaced <= board.ring.size, replaced <= max_replaced
  claim every gap in result { gap.is_on(board) }
  claim stand_for_all(result, board, replaced)

  gaps = List.filled_by(board.ring.size, at => Gap(board, replaced, at + 1))

  // A place is known by its size and where it ends.
  prove every place: Place {
    if replaces(board.ring, place, replaced) {
      outside(board.ring, gaps[end_of(place) - 1].place) == outside(board.ring, place)
    }
  }

  if gaps.first_where(gap => gap.cut.is_empty()) is some(harmless) { [harmless] } else { gaps }
}

pub fn gaps_of(board: Board) -> List<Gap> {
  claim are_gaps_of(result, board)

  var all = List<Gap>()
  for replaced in 0..min(max_replaced, board.ring.size) + 1 {
    all.append(gaps_of_size(board, replaced))
  }

  all
}

proof fn whole_word_stays(word: [u8], rest: [u8], claimed: [u8]) {
  require word.size > 0, rest.contains(claimed)
  claim is_readable(word + rest, claimed)

  prove every at in 0..rest.size + 1 {
    if appears_at(rest, claimed, at) { is_readable(word + rest, claimed) }
  } by {
    prove reads_at(word + rest, claimed, if claimed.size == 0 { 0 } else { word.size + at })
  }
}

proof fn part_is_readable(ring: [u8], word: [u8], part: [u8]) {
  require is_readable(ring, word), word.contains(part)
  claim is_readable(ring, part)

  prove every start in 0..ring.size {
    every at in 0..word.size + 1 {
      if reads_at(ring, word, start) and appears_at(word, part, at) { is_readable(ring, part) }
    }
  } by {
    prove reads_at(ring, part, onward(ring.size, start, at))
  }
}
