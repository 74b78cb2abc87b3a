expect parse("Cat dog\r\n\n# a comment\n\tcat eel # another\n").all == ["cat", "dog", "eel"]
expect parse("\u{feff}cat\ndog").all == ["cat", "dog"]
expect parse("cat\n{"a".repeat(16)}").all.size == 2
expect parse("cat\n{"a".repeat(17)}") fails :bad_word(2)
expect parse("cat\n\ndon't") fails :bad_word(3)
expect parse("café dog") fails :bad_word(1)
expect parse(['a', ' ', 0xff]) fails :bad_word(1)
expect parse("cat CAT") fails :too_few_words
expect parse("") fails :too_few_words

expect parse(built_in).opening(0) == "serpent"
expect parse("cat dog eel").opening(4) == "dog"

expect parse("cat\rdog\r# more\rowl\rhen\r").all == ["cat", "dog", "owl", "hen"]
expect parse("cat\rdog\rb4d\r") fails :bad_word(3)
expect parse("cat\r\ndog\r\nb4d\r\n") fails :bad_word(3)
