// The host's list of words.
import ./move { max_written }

// The longest word is one that a single move can write.
pub const max_word_size = max_written

pub const built_in: [u8] = embed "words.txt"

// The words in the host's order, without repeats.
pub type WordList { pub readonly all: List<Text> }
  claim @all.size >= 2
  claim every word in @all { 1 <= word.size <= max_word_size }

pub type BadList = bad_word(line_number: Int) | too_few_words

BadList is Shown {
  fn text(self) -> LogLine {
    match self {
      :bad_word(line_number) => {
        "line {line_number} of the word list has a word that isn't 1 to {max_word_size} letters from a to z"
      }
      :too_few_words => "the word list needs at least two different words"
    }
  }
}

// Words are separated by spaces or lines, and `#` starts a comment. A line ends in LF, CRLF or CR.
pub fn parse(contents: [u8]) -> WordList fails BadList {
  var all = List<Text>(), seen = Set<Text>()
  text = contents.utf8_lossy().lower_ascii().replace("\r\n", "\n").replace("\r", "\n")
  for index, line in text.lines() {
    (uncommented, _) = line.cut('#')
    for word in uncommented.words() {
      if not (1 <= word.size <= max_word_size and is_letters(word)) {
        fail BadList.bad_word(index + 1)
      }

      if seen.add(word) { all.push(word) }
    }
  }

  if all.size < 2 { fail BadList.too_few_words }
  WordList { all }
}

pub fn is_letters(text: Str) -> Bool { text.bytes.all(byte => byte is 'a'..='z') }

// Each game starts from the next word in the list, so that one opening can't be played forever.
pub fn WordList.opening(self, games_played: Size) -> Str {
  claim @all.has(result) and result.size > 0

  @all[games_played % @all.size]
}
