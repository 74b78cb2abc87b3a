expect find("stone", "ton") == 1
expect find("stone", "nest") == 3    // across the join
expect find("stone", "tones") == 1   // all the way round
expect not can_read("stone", "not")  // anticlockwise
expect not can_read("oni", "onion")  // more than once round
expect not can_read("", "a")

expect rotate("stone", 3) == "nesto"

fn welded(pieces: [Str], min_size: Size) -> Text {
  weld(pieces.map(piece => copy piece.bytes), min_size).utf8_lossy()
}

expect welded(["cat", "dog"], 3) == "catdog"
expect welded(["trust", "stone"], 5) == "trustone"
expect welded(["stone", "nest"], 5) == "stone"
expect welded(["stone", "one", "eel"], 5) == "stoneel"
expect welded(["onion"], 3) == "oni"
expect welded(["onion"], 5) == "onion"
expect welded(["aaaaa"], 2) == "aa"

// Two letters make for many overlaps.
type Letter = u8 where 'a' <= it <= 'b'

fn letters_of(letters: [Letter]) -> List<u8> { letters.map(letter => u8(letter)) }

test "a word is readable if it fits, and is in the ring written twice" (
  ring: [Letter],
  word: [Letter],
  first: Letter,
) {
  letters = letters_of(ring)
  sought = concat([[u8(first)], letters_of(word)])
  expected = sought.size <= letters.size and concat([letters, letters]).contains(sought)
  expect can_read(letters, sought) == expected
}

test "welding keeps every piece readable, and adds no letters" (
  drawn: [List<Letter>],
  first: Letter,
) {
  pieces = drawn.map(piece => concat([[u8(first)], letters_of(piece)]))
  ring = weld(pieces, pieces.map(piece => piece.size).max() else 1)
  expect pieces.all(piece => can_read(ring, piece))
  expect ring.size <= pieces.sum(piece => piece.size)
}

test "the stretches of a ring run across the join, but use no letter twice" {
  expect stretches("oni", 16).map(letters => letters.utf8_lossy())
    == ["o", "on", "oni", "n", "ni", "nio", "i", "io", "ion"]
  expect stretches("aab", 2).map(letters => letters.utf8_lossy()) == ["a", "aa", "ab", "b", "ba"]
}
