expect parse("Cat dog\r\n\n# a comment\n\tcat eel # another\n").all == ["cat", "dog", "eel"]
expect parse("\u{feff}cat\ndog").all == ["cat", "dog"]
expect parse("cat\n{"a".repeat(16)}").all.size == 2
expect parse("cat\n{"a".repeat(17)}") fails :bad_word(2)
expect parse("cat\n\ndon't") fails :bad_word(3)
expect parse("café dog") fails :bad_word(1)
expect parse(['a', ' ', 0xff]) fails :bad_word(1)
expect parse("cat CAT") fails :too_few_words
expect parse("") fails :too_few_words

expect parse(built_in).opening(0) == "serpent"
expect parse("cat dog eel").opening(4) == "dog"

expect parse("cat\rdog\r# more\rowl\rhen\r").all == ["cat", "dog", "owl", "hen"]
expect parse("cat\rdog\rb4d\r") fails :bad_word(3)
expect parse("cat\r\ndog\r\nb4d\r\n") fails :bad_word(3)

table Ending | text: Str {
  lf         | "\n"
  crlf       | "\r\n"
  cr         | "\r"
}

type Word = cat | dog | owl | b4d
data Line { word: Word?, has_comment: Bool, ending: Ending }

test "however its lines end, a list has the words outside its comments" (lines: List<Line>) {
  var text = "ant bee ", words: List<Text> = ["ant", "bee"], bad_line: Int? = none
  for index, line in lines {
    // Without this space, a CR and then an empty line's LF would be one CRLF.
    if text.ends_with("\r") and line.ending is :lf { text.add(" ") }
    if line.word is some(word) {
      text.add(word.name)
      words.push_unique(word.name)
      if word is :b4d and bad_line is none { bad_line = index + 1 }
    }

    text.add("{if line.has_comment { "# n0 word" } else { "" }}{line.ending.text}")
  }

  if bad_line is some(number) {
    expect parse(text) fails :bad_word(given) and given == number
  } else {
    expect parse(text).all == words
  }
}
