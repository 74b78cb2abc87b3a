import ./helpers { span }
import ./shelf { Shelf }

test "a word fits the gaps where it restores what they cut" {
  shelf = Shelf(["next"], 4)
  found = gaps_of(Board("stone")).filter(gap => shelf.first_completing(gap.rest, gap.cut) == 0)

  // These make stonenext, stonexte and stonext.
  expect found.map(gap => gap.place) == [:after(5), :over(span(4, 4)), :over(span(4, 5))]
}

expect outermost(["one", "stone", "nest", "to", "cat"]) == ["stone", "nest", "cat"]
