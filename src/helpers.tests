// Short ways to write the values that several modules' tests need.
import ./game { Length, Setup, Shrink }
import ./move { Move, Span }
import ./words

pub fn span(first: Int, last: Int) -> Span { Span { first, last } }

// `add WORD FIRST-LAST`
pub fn over(word: Str, first: Int, last: Int) -> Move { :add(word, :over(span(first, last)), word) }

// `add WORD after POSITION`
pub fn after(word: Str, position: Int) -> Move { :add(word, :after(position), word) }

pub fn setup_of(list: Str, length: Length, shrink: Shrink) -> Setup {
  Setup { words: Frozen.of(words.parse(list)), length, shrink }
}
