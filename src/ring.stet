// Letters on a ring. A ring is a list that's read clockwise, and its last letter is followed by its
// first. That place is the join. Positions here count from 0.

// The position that's `steps` clockwise from `start`, for less than two turns in all.
pub spec fn onward(ring_size: Int, start: Int, steps: Int) -> Int {
  if start + steps < ring_size { start + steps } else { start + steps - ring_size }
}

pub spec fn reads_at(ring: [u8], word: [u8], start: Int) -> Bool {
  0 <= start < ring.size
    and word.size <= ring.size
    and every i in 0..word.size { ring[onward(ring.size, start, i)] == word[i] }
}

// The word can be read clockwise from somewhere, without using a letter twice.
pub spec fn is_readable(ring: [u8], word: [u8]) -> Bool {
  any start in 0..ring.size { reads_at(ring, word, start) }
}

pub fn spells(ring: [u8], word: [u8], start: Size) -> Bool {
  require start < ring.size
  claim result == reads_at(ring, word, start)

  if word.size > ring.size { return false }
  for i, letter in word {
    if ring[(start + i) % ring.size] != letter { return false }
  }

  true
}

// Returns the first position from which the word can be read.
pub fn find(ring: [u8], word: [u8]) -> Size? {
  claim (result is not none) == is_readable(ring, word)
  claim if result is some(start) {
    reads_at(ring, word, start) and every earlier in 0..start { not reads_at(ring, word, earlier) }
  }

  for start in 0..ring.size {
    if spells(ring, word, start) { return start }
  }

  none
}

pub fn can_read(ring: [u8], word: [u8]) -> Bool {
  claim result == is_readable(ring, word)

  find(ring, word) is not none
}

// The word can be read from two places. Those copies may overlap, or cross the join.
pub spec fn is_repeated(ring: [u8], word: [u8]) -> Bool {
  any second in 0..ring.size {
    any first in 0..second { reads_at(ring, word, first) and reads_at(ring, word, second) }
  }
}

pub fn can_read_twice(ring: [u8], word: [u8]) -> Bool {
  claim result == is_repeated(ring, word)

  first = find(ring, word) else return false
  for start in first + 1..ring.size {
    if spells(ring, word, start) { return true }
  }

  false
}

// Everything of 1 to `max_size` letters that can be read.
pub fn stretches(ring: [u8], max_size: Size) -> Set<List<u8>> {
  claim every word: List<u8> {
    result.has(word) == (1 <= word.size <= max_size and is_readable(ring, word))
  }

  var found = Set<List<u8>>()
  for start in 0..ring.size {
    invariant every word: List<u8> {
      found.has(word)
        == (1 <= word.size <= max_size and any at in 0..start { reads_at(ring, word, at) })
    }

    turned = rotate(ring, start)
    spec earlier = found
    for size in 0..min(max_size, ring.size) {
      invariant every word: List<u8> {
        found.has(word)
          == (earlier.has(word) or (1 <= word.size <= size and reads_at(ring, word, start)))
      }

      found.add(copy turned[..size + 1])
    }
  }

  found
}

pub spec fn rotated(ring: [u8], start: Int) -> [u8] {
  if 0 <= start <= ring.size { ring[start..] + ring[..start] } else { ring }
}

// Returns the same ring, read from `start`.
pub fn rotate(ring: [u8], start: Size) -> List<u8> {
  require start <= ring.size
  claim result == rotated(ring, start)

  concat([ring[start..], ring[..start]])
}

// Where the join falls makes no difference to what can be read.
pub proof fn rotation_keeps_words(ring: [u8], turn: Int, word: [u8]) {
  require 0 <= turn <= ring.size
  claim is_readable(rotated(ring, turn), word) == is_readable(ring, word)

  turned = rotated(ring, turn)
  prove every start in 0..ring.size {
    if reads_at(ring, word, start) { is_readable(turned, word) }
  } by {
    prove reads_at(turned, word, onward(ring.size, start, ring.size - turn))
  }

  prove every start in 0..ring.size {
    if reads_at(turned, word, start) { is_readable(ring, word) }
  } by {
    prove reads_at(ring, word, onward(ring.size, start, turn))
  }
}

// Nor to whether a word is there more than once.
pub proof fn rotation_keeps_repeats(ring: [u8], turn: Int, word: [u8]) {
  require 0 <= turn <= ring.size
  claim is_repeated(rotated(ring, turn), word) == is_repeated(ring, word)

  turned = rotated(ring, turn)
  prove every start in 0..ring.size {
    reads_at(ring, word, start)
      == reads_at(turned, word, onward(ring.size, start, ring.size - turn))
  }

  prove every start in 0..ring.size {
    reads_at(turned, word, start) == reads_at(ring, word, onward(ring.size, start, turn))
  }
}

// The last `size` letters of `left` are the first of `right`.
spec fn ends_match(left: [u8], right: [u8], size: Int) -> Bool {
  0 <= size <= min(left.size, right.size) and left[left.size - size..] == right[..size]
}

spec fn longest_match(left: [u8], right: [u8], max_size: Int) -> Int {
  claim ends_match(left, right, result) and result <= max(max_size, 0)
  claim every size in result + 1..=max_size { not ends_match(left, right, size) }

  if max_size <= 0 { return 0 }
  if ends_match(left, right, max_size) {
    max_size
  } else {
    longest_match(left, right, max_size - 1)
  }
}

// The pieces in a line, each without the letters that the line before it already ends with.
pub spec fn chained(pieces: [List<u8>]) -> [u8] {
  last = pieces.last() else return []
  before = chained(pieces[..pieces.size - 1])
  before + last[longest_match(before, last, last.size)..]
}

// The line as a ring, without the letters at its end that its beginning repeats.
pub spec fn closed(line: [u8], min_size: Int) -> [u8] {
  line[..line.size - longest_match(line, line, line.size - min_size)]
}

// Joins the pieces in order, overlapping each with what came before as far as their letters agree.
// The end then overlaps the beginning too, as far as leaves the ring at least `min_size` letters.
pub fn weld(pieces: [List<u8>], min_size: Size) -> List<u8> {
  claim result == closed(chained(pieces), min_size)

  var chain = List<u8>()
  for at, piece in pieces {
    invariant chain == chained(pieces[..at])

    shared_size = overlap(chain, piece, min(chain.size, piece.size))
    chain.extend(piece[shared_size..])
  }

  if chain.size > min_size {
    chain.truncate(chain.size - overlap(chain, chain, chain.size - min_size))
  }

  chain
}

// Returns how many letters both end `left` and begin `right`, up to `max_size`.
fn overlap(left: [u8], right: [u8], max_size: Size) -> Size {
  require max_size <= left.size, max_size <= right.size
  claim result <= max_size
  claim result == longest_match(left, right, max_size)

  for size in reverse 1..=max_size {
    if left[left.size - size..] == right[..size] { return size }
  }

  0
}
