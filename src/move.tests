import ./helpers { span }

fn applied(ring: Str, move: Move) -> Text { move.apply(ring.bytes, 5).utf8_lossy() }

expect applied("serpent", :add("cat", :after(7), "cat")) == "catserpent"
expect applied("serpent", :add("cat", :after(3), "cat")) == "catpentser"
expect applied("serpent", :add("trust", :over(span(7, 7)), "trust")) == "trustserpen"
expect applied("serpent", :add("toes", :over(span(7, 1)), "toes")) == "toeserpen"
expect applied("serpent", :add("pen", :over(span(1, 3)), "")) == "pent"
expect applied("serpent", :add("cat", :over(span(4, 3)), "cat")) == "cat"

expect applied("stonecatnest", :tighten([span(1, 5), span(9, 12), span(6, 8)])) == "stonestcat"
expect applied("onecatst", :tighten([span(7, 3), span(4, 6)])) == "stonecat"

// Pieces may share letters, which takes two overlapping words apart.
expect applied("stonestop", :tighten([span(4, 7), span(1, 5), span(6, 9)])) == "nestonestop"

test "a move's positions have to be on the ring" {
  position = each(Int.min_value(), -1, 0, 1, 7, 8, Int.max_value())
  move: Move = each(
    :add("a", :after(position), "a"),
    :add("a", :over(span(position, 3)), "a"),
    :add("a", :over(span(3, position)), "a"),
    :tighten([span(1, 2), span(position, 3)]),
  )
  expect move.is_on(7) == (position is 1 | 7)
}

test "a short stretch replaces up to 8 letters, and writes up to 16" {
  expect Move.add("a", :over(span(17, 4)), "a".repeat(16)).is_short(20)
  expect not Move.add("a", :over(span(17, 5)), "a").is_short(20)
  expect not Move.add("a", :over(span(1, 1)), "a".repeat(17)).is_short(20)
  expect not Move.add("a", :after(1), "a".repeat(17)).is_short(20)
}
