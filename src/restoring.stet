// The proof that a word can only restore a claimed word if it has one of its clues. Nothing here
// runs.
part of gaps

proof fn restoring_takes_a_clue(word: [u8], rest: [u8], cut: [u8], found: [Clue]) {
  require word.size > 0, not rest.contains(cut), is_readable(word + rest, cut)
  require every from in 0..cut.size { lists_clues(found, cut, rest, from, cut.size + 1) }
  claim has_clue(marked(word), found)

  prove every start in 0..word.size + rest.size {
    if reads_at(word + rest, cut, start) { has_clue(marked(word), found) }
  } by {
    // If `cut` starts in the word, that gives its first letters. If it starts in `rest`, it has to
    // run on into the word, since it isn't whole there.
    if start < word.size {
      to = min(cut.size, word.size - start)
      prove appears_at(marked(word), clue_for(cut, 0, to), start + 1)
    } else {
      from = word.size + rest.size - start
      prove from < cut.size or appears_at(rest, cut, start - word.size)
      to = min(cut.size, from + word.size)
      prove appears_at(marked(word), clue_for(cut, from, to), 0)
    }
  }
}

proof fn whole_word_stays(word: [u8], rest: [u8], claimed: [u8]) {
  require word.size > 0, rest.contains(claimed)
  claim is_readable(word + rest, claimed)

  prove every at in 0..rest.size + 1 {
    if appears_at(rest, claimed, at) { is_readable(word + rest, claimed) }
  } by {
    prove reads_at(word + rest, claimed, if claimed.size == 0 { 0 } else { word.size + at })
  }
}
