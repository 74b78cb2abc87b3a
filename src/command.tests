import ./helpers { span }

expect parse("add trust 7") == :play(:add("trust", :over(span(7, 7)), "trust"))
expect parse("  ADD  Toes\t7-1 ") == :play(:add("toes", :over(span(7, 1)), "toes"))
expect parse("add cat after 7") == :play(:add("cat", :after(7), "cat"))
expect parse("add trust after 7 rust") == :play(:add("trust", :after(7), "rust"))
expect parse("add cat 2-3 ca") == :play(:add("cat", :over(span(2, 3)), "ca"))
expect parse("add cat 2-3 -") == :play(:add("cat", :over(span(2, 3)), ""))
expect parse("add pen") == :play(:add("pen", :after(1), ""))
expect parse("add after after 2") == :play(:add("after", :after(2), "after"))
expect parse("add cat after Serpent") == :play(:add_after("cat", "serpent", "cat"))
expect parse("add trust after serpent rust") == :play(:add_after("trust", "serpent", "rust"))
expect parse("try add after after after -") == :preview(:add_after("after", "after", ""))
expect parse("tighten 9-2 5") == :play(:tighten([:numbered(span(9, 2)), :numbered(span(5, 5))]))
expect parse("tighten Cat after") == :play(:tighten([:named("cat"), :named("after")]))

expect parse("tighten cat 1 a b")
  == :play(:tighten([:named("cat"), :numbered(span(1, 1)), :named("a"), :named("b")]))

test "a misspelled move is explained" {
  rest = each(
    "",
    "c4t 1",
    "cat -1",
    "cat 1-",
    "cat 1-2-3",
    "cat +1",
    "cat 1 c.t",
    "cat 1 é",
    "cat 9223372036854775808",
  )
  expect parse("add {rest}") fails :bad_add
  expect parse("tighten {rest}") fails :bad_tighten
}

expect parse("add cat after") fails :bad_add
expect parse("add cat 1 a b") fails :bad_add

test "a word can't be part of a numbered piece" {
  piece = each("pen-7", "1-pen", "pen-cat", "pen-", "-pen", "pen1", "-")
  expect parse("tighten {piece}") fails :bad_tighten
}

test "in an add, a word can only stand just after `after`" {
  place = each("pen", "pen ca", "pen-7", "1-pen", "after pen-1", "after pen1", "after é", "after -")
  expect parse("add cat {place}") fails :bad_add
}

expect parse("invite Rex") == :invite("rex", :medium)
expect parse("invite r2 EASY") == :invite("r2", :easy)
expect parse("invite hard hard") == :invite("hard", :hard)
expect parse("dismiss REX") == :dismiss("rex")

test "a bad name or level is explained" {
  rest = each("", "r.x", "é", "abcdefghijklmnopq", "max expert", "max hard now")
  expect parse("invite {rest}") fails :bad_invite
  expect parse("dismiss {rest}") fails :bad_dismiss
}

expect parse("pass it") fails :unknown
expect parse([0xff, 0]) fails :unknown

test "only letters from a to z can reach the ring" (bytes: [u8]) {
  if (parse(concat(["add cat 1 ".bytes, bytes])) catch _ { return }) is :play(:add(_, _, letters)) {
    expect letters.bytes.all(byte => 'a' <= byte <= 'z')
  }
}
