import ./helpers { after, over, span }

fn board_of(letters: Str, take claimed: List<Text>) -> Board {
  require claimed.size > 0, claimed.all(word => can_read(letters.bytes, word.bytes))

  headed(letters.bytes, claimed)
}

test "a word's place is its first copy's, and may cross the join" {
  board = board_of("banana", ["banana", "ana", "nab", "a", "ananab"])
  expect board.claimed.map(word => board.place_of(word))
    == [span(1, 6), span(2, 4), span(5, 1), span(2, 2), span(2, 1)]
}

test "a new word scores its overlap, even across the join" {
  var board = Board("serpent")
  expect board.play(over("toes", 7, 1), 40) == 2
  expect board.ring == "serpentoe"
  expect board.play(after("cat", 3), 40) fails :would_lose(["serpent"])
  expect board.play(after("dog", 7), 40) fails :would_lose(["toes"])
  expect board.play(over("dog", 7, 1), 40) fails :would_lose(["serpent", "toes"])
  expect board.ring == "serpentoe" and board.claimed == ["serpent", "toes"]
}

test "a word that's already present scores only for shortening the ring" {
  var board = board_of("serpentxx", ["serpent"])
  expect board.play(over("pen", 4, 6), 40) == 0
  expect board.play(:add("pent", :over(span(8, 8)), ""), 40) == 1

  // Writing out a second copy doesn't make it new.
  expect board.play(over("ent", 8, 8), 40) == -2
}

test "a word that's present only across the join is present" {
  var board = Board("stone")
  expect board.play(over("nest", 4, 2), 40) == 0
}

test "a word that got broken up counts as new again, except to whoever broke it up" {
  (breaking, cost, mending, own_score, others_score) = each(
    (Move.add("one", :after(5), "x"), -1, Move.add("nest", :over(span(6, 6)), ""), 1, 5),
    (after("cat", 5), 0, over("nest", 4, 5), -2, 2),
  )
  var board = Board("stone"), history = History()
  expect board.play(breaking, 40) == cost
  history.record(copy "stone".bytes, board.ring)
  expect board.judge(mending, 40, history) is :legal(_, score) and score == own_score
  expect board.play(mending, 40) == others_score
}

test "padding costs what taking it out earns" {
  var board = Board("serpent")
  expect board.play(:add("cat", :after(7), "catxyz"), 40) == -3
  expect board.play(:tighten([span(1, 10)]), 40) == 3
}

test "tightening scores the letters that it takes off the ring" {
  var board = board_of("stonecatnest", ["stone", "cat", "nest"])
  expect board.play(:tighten([span(6, 8), span(1, 5), span(9, 12)]), 40) == 2
  expect board.ring == "stonestcat"
  expect board.play(:tighten([span(1, 7), span(8, 10)]), 40) fails :not_tighter
  expect board.play(:tighten([span(1, 5), span(8, 10)]), 40) fails :would_lose(["nest"])
  expect board.play(:tighten([]), 40) fails :would_lose(["stone", "cat", "nest"])
}

test "the ends aren't overlapped so far that the longest word wouldn't fit" {
  var board = board_of("onionx", ["onion"])
  expect board.play(:tighten([span(1, 5)]), 40) == 1
  expect board.ring == "onion"
}

test "a move may fill the allowed length, and a ring that's over it has to get shorter" {
  var board = board_of("serpentxxxx", ["serpent"])
  expect board.judge(after("cat", 7), 14) is :legal(_, 0)
  expect board.judge(after("cat", 7), 13) == :refused(:too_long(14))
  expect board.judge(over("cat", 8, 10), 8) == :refused(:too_long(11))
  expect board.play(over("cat", 8, 11), 8) == 4
}

test "a move that makes no sense says why" {
  board = Board("serpentine")
  expect board.judge(after("cat", 11), 40) == :refused(:no_such_position)
  expect board.judge(over("cat", 1, 9), 40) == :refused(:stretch_too_long)
  expect board.judge(after("serpentine", 10), 40) == :refused(:already_claimed)
  expect board.judge(:add("cat", :after(10), "tac"), 40) == :refused(:word_not_readable)
}

// This tries real rotations, in case the proof's idea of "the same move" is wrong.
test "a move gets the same verdict wherever the join is" {
  board = board_of("stonecatnestx", ["stone", "cat", "nest"])
  turn = each(0..13)
  turned = Board { ring: rotate(board.ring, turn), claimed: board.claimed }
  first = each(1..=13)
  last = each(1, 5, 8, 12, 13)
  turned_first = (first - 1 - turn).floor_mod(13) + 1
  turned_last = (last - 1 - turn).floor_mod(13) + 1
  word = each("test", "one")

  expect turned.judge(over(word, turned_first, turned_last), 15)
    == board.judge(over(word, first, last), 15)
  expect turned.judge(after(word, turned_first), 16) == board.judge(after(word, first), 16)
  expect turned.judge(:tighten([span(turned_first, turned_last)]), 15)
    == board.judge(:tighten([span(first, last)]), 15)
}
