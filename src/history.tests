fn history_of(changes: [(Str, Str)]) -> History {
  var history = History()
  for (before, after) in changes { history.record(copy before.bytes, copy after.bytes) }
  history
}

// It stays broken up, even once it's back.
expect history_of([("stone", "stonex"), ("stonex", "stone")]).has_broken_up("nest")

// Someone else's move, between these two, is what broke it up.
expect not history_of([("stonex", "stone"), ("stonecat", "stonecatx")]).has_broken_up("nest")

// A second copy is left, or the ring has only turned.
expect not history_of([("stonest", "stonestx")]).has_broken_up("nest")
expect not history_of([("nesto", "stone")]).has_broken_up("nest")

// The letters still run on, but the word would have to use one twice.
expect history_of([("onioni", "oni")]).has_broken_up("onion")

test "all that's been broken up can be listed" {
  var history = History()
  history.record(copy "abc".bytes, copy "abcx".bytes)
  history.record(copy "abcx".bytes, copy "abc".bytes)
  expect history.all_broken_up(2).map(letters => letters.utf8_lossy()) == ["ca", "cx", "x", "xa"]
}
