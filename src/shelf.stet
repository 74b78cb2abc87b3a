// Words of one size, indexed so that one question is answered for them all at once.
//
// Asking of each word whether it fits each place is too slow for a long list. Nor can an index pick
// out a few places for each word, since all the words may nearly fit everywhere. So this works on
// sets with a bit for each word, and takes about as long whatever the words are.
import bitset { BitSet }
import ./ring { is_readable, onward, reads_at }

// `having` tells which of `words` have a given letter at a given position.
pub type Shelf { pub readonly words: List<Text>, size: Size, having: Map<(Size, u8), BitSet> }
  claim every word in @words { word.size == @size }
  claim every position in 0..@size { is_index(@having, @words, @words.size, position) }

spec fn is_filed(having: Map<(Size, u8), BitSet>, position: Size, letter: u8, at: Int) -> Bool {
  having.get((position, letter)) is some(filed) and filed.has(at)
}

// At this position, just the first `count` words are filed, each under its own letter.
spec fn is_index(
  having: Map<(Size, u8), BitSet>,
  words: [Text],
  count: Int,
  position: Size,
) -> Bool {
  every at in 0..words.size {
    every letter: u8 {
      is_filed(having, position, letter, at)
        == (at < count and words[at].bytes.get(position) == letter)
    }
  }
}

pub fn Shelf.new(take words: List<Text>, size: Size) -> Shelf {
  proved require every word in words { word.size == size }
  claim result.words == old words

  var having = Map<(Size, u8), BitSet>()
  for position in 0..size {
    invariant every done in 0..position { is_index(having, words, words.size, done) }
    invariant every later in position..size { is_index(having, words, 0, later) }

    for at, word in words {
      invariant every done in 0..position { is_index(having, words, words.size, done) }
      invariant is_index(having, words, at, position)
      invariant every later in position + 1..size { is_index(having, words, 0, later) }

      having.get_or_insert_by((position, word[position]), () => BitSet()).add(at)
    }
  }

  Shelf { words, size, having }
}

// A ring of this word and then `rest` has all of the wanted words.
pub spec fn completes(word: [u8], rest: [u8], wanted: [Text]) -> Bool {
  every other in wanted { is_readable(word + rest, other.bytes) }
}

// Returns where in `words` the first one is that makes a ring with all the wanted words, when it's
// written in front of `rest`.
pub fn Shelf.first_completing(self, rest: [u8], wanted: [Text]) -> Size? {
  claim if result is some(at) {
    at < @words.size and completes(@words[at].bytes, rest, wanted)
  }

  claim every at in 0..(result else @words.size) { not completes(@words[at].bytes, rest, wanted) }

  var left = BitSet().complement(@words.size)
  for i, other in wanted {
    invariant every at: Int {
      left.has(at) == (0 <= at < @words.size and completes(@words[at].bytes, rest, wanted[..i]))
    }

    left = @words_making_readable(left, rest, other.bytes)
    if left.is_empty() { return none }
  }

  left.first_from(0)
}

// Those of `among` that let `other` be read, when they're written in front of `rest`.
fn Shelf.words_making_readable(self, among: BitSet, rest: [u8], other: [u8]) -> BitSet {
  proved require every at: Int {
    if among.has(at) { 0 <= at < @words.size }
  }

  claim every at: Int {
    result.has(at) == (among.has(at) and is_readable(@words[at].bytes + rest, other))
  }

  var found = BitSet()
  if other.size > @size + rest.size { return found }
  for start in 0..@size + rest.size {
    invariant every at: Int {
      found.has(at)
        == (among.has(at)
          and any done in 0..start { reads_at(@words[at].bytes + rest, other, done) })
    }

    if @rest_matches_at(rest, other, start) {
      found.add_all(@words_matching_at(among, rest.size, other, start))
    }
  }

  found
}

// Reading `other` from `start`, the letters that fall in `rest` are right.
fn Shelf.rest_matches_at(self, rest: [u8], other: [u8], start: Size) -> Bool {
  require start < @size + rest.size, other.size <= @size + rest.size
  claim result == every i in 0..other.size {
    position = onward(@size + rest.size, start, i)
    position < @size or rest[position - @size] == other[i]
  }

  for i, letter in other {
    position = (start + i) % (@size + rest.size)
    if position >= @size and rest[position - @size] != letter { return false }
  }

  true
}

// Those of `among` for which the other letters, which fall in the word itself, are right.
fn Shelf.words_matching_at(
  self,
  among: BitSet,
  rest_size: Size,
  other: [u8],
  start: Size,
) -> BitSet {
  require start < @size + rest_size, other.size <= @size + rest_size
  proved require every at: Int {
    if among.has(at) { 0 <= at < @words.size }
  }

  claim every at: Int {
    result.has(at)
      == (among.has(at) and every i in 0..other.size {
        position = onward(@size + rest_size, start, i)
        position >= @size or @words[at][position] == other[i]
      })
  }

  var left = copy among
  for i, letter in other {
    invariant every at: Int {
      left.has(at)
        == (among.has(at) and every done in 0..i {
          position = onward(@size + rest_size, start, done)
          position >= @size or @words[at][position] == other[done]
        })
    }

    position = (start + i) % (@size + rest_size)
    if position < @size {
      left.retain_all(@having.get((position, letter)) else return BitSet())
    }
  }

  left
}
