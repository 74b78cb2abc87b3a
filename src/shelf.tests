fn first_for(rest: Str, wanted: [Text]) -> Text? {
  shelf = Shelf(["echoing", "nearest", "gravest", "onerous", "stoners"], 7)
  shelf.words[try shelf.first_completing(rest.bytes, wanted)]
}

expect first_for("cat", []) == "echoing"
expect first_for("catsto", ["stone"]) == "nearest"
expect first_for("onecat", ["stone", "tg"]) == "gravest"
expect first_for("cat", ["stone"]) == "stoners"
expect first_for("cat", ["stone", "echo"]) is none

// The ring onerous + t has stone, which starts in the word and ends in it too.
expect first_for("t", ["stone"]) == "onerous"

// No letter is used twice.
expect first_for("", ["echoinge"]) is none
