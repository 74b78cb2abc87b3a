// What one player's moves have done to the ring in a game, which tells the words that they've
// broken up. It keeps rings and not words, so a move takes no longer with a long word list.
import ./ring { can_read, is_readable, stretches }

data Change { before: List<u8>, after: List<u8> }

// It's frozen because every change to the room copies the game.
pub type History { changes: Frozen<List<Change>> }

pub fn History.new() -> History {
  claim every word: Text { not result.has_broken_up(word) }

  History { changes: Frozen.of([]) }
}

pub fn History.has_broken_up(self, word: Str) -> Bool {
  @changes.value.any(change => {
    can_read(change.before, word.bytes) and not can_read(change.after, word.bytes)
  })
}

// Everything of 1 to `max_size` letters that's been broken up, for asking about many words at once.
pub fn History.all_broken_up(self, max_size: Size) -> Set<List<u8>> {
  claim every word: Text {
    if 1 <= word.size <= max_size { result.has(word.bytes) == @has_broken_up(word) }
  }

  var broken = Set<List<u8>>()
  for at, change in @changes.value {
    invariant every word: Text {
      if 1 <= word.size <= max_size {
        broken.has(word.bytes) == any done in @changes.value[..at] {
          is_readable(done.before, word.bytes) and not is_readable(done.after, word.bytes)
        }
      }
    }

    broken.add_all(stretches(change.before, max_size).difference(stretches(change.after, max_size)))
  }

  broken
}

// A move breaks up the words that are readable just before it and not just after, and a word that's
// broken up stays so.
pub spec fn History.follows(self, earlier: History, before: [u8], after: [u8]) -> Bool {
  every word: Text {
    @has_broken_up(word)
      == (earlier.has_broken_up(word)
        or (is_readable(before, word.bytes) and not is_readable(after, word.bytes)))
  }
}

pub fn History.record(edit self, take before: List<u8>, take after: List<u8>) {
  claim @follows(old self, old before, old after)

  @changes.edit_value(changes => changes.push(Change { before, after }))
}
