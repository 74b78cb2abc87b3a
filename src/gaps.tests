fn clues_in_text(cut: Str, rest: Str) -> List<Text> {
  clues(cut.bytes, rest.bytes).map(clue => clue.utf8_lossy())
}

expect clues_in_text("stone", "catsto") == ["stone", "^ne"]
expect clues_in_text("stone", "necat") == ["sto$", "stone"]
expect clues_in_text("stone", "necatst") == ["sto$", "stone", "^o$", "^one"]

// The ring onerous + t has stone, which starts in the word and ends in it too.
expect clues_in_text("stone", "t") == ["s$", "stone"]

test "a word is offered the gaps where it restores what they cut" {
  gaps = Gaps(Board("stone"))
  text = mark("next")
  found = gaps.candidates(text).map(at => gaps.all[at]).filter(gap => gap.may_take(text))

  // These make stonenext, stonexte and stonext.
  expect found.map(gap => gap.place)
    == [:after(5), :over(Span { first: 4, last: 4 }), :over(Span { first: 4, last: 5 })]
}
