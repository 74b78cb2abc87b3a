// Checks what the proofs don't reach: that a line which a player types means what README.md says,
// and that the reply tells the truth. The model works on text, a letter at a time, and calls none
// of the game's code.
import random

// Three letters make for many overlaps, and for words that are already there.
const model_words: List<Text> = [
  "abca", "aa", "ab", "ba", "cb", "cc", "bab", "cab", "acb", "bcc", "cba", "abab", "ccab", "bacbc",
  "cabbac",
]

type Model {
  ring: Text = "abca",
  claimed: List<Text> = ["abca"],
  broken_up: List<(Text, Text)> = [],  // who broke up which word
}

// A line to type, with the word that it claims and the ring that it should make. That may be
// shown turned, unless the move spares the opening word at 1.
type Proposal {
  line: Text,
  word: Text?,
  ring: Text,
  is_short: Bool = true,
  numbered: Text? = none,
  named: List<Text> = [],  // the words that stand for numbers in the line
}

type Outcome = scores(Int) | refused(Text)

fn reads(ring: Str, word: Str) -> Bool { word.size <= ring.size and "{ring}{ring}".contains(word) }

fn Model.stretch(self, first: Int, last: Int) -> Text {
  var letters = "", position = first
  loop {
    letters.add(@ring[position - 1..position])
    if position == last { return letters }
    position = position % @ring.size + 1
  }
}

// The whole ring, starting just after this position.
fn Model.from_after(self, position: Int) -> Text { @stretch(position % @ring.size + 1, position) }

// The first and last positions of the word's first copy, if it has one.
fn Model.place(self, word: Str) -> (Int, Int)? {
  start = try "{@ring}{@ring}".find_bytes(word)
  (start + 1, (start + word.size - 1) % @ring.size + 1)
}

fn Model.copies(self, word: Str) -> Int {
  List.filled_by(@ring.size, at => @from_after(at + 1)).count(turned => turned.starts_with(word))
}

// A word to name, which is usually a claimed one.
fn Model.draw_name(self, edit rng: random.Rng) -> Text {
  if rng.below(5) == 0 { return model_words[rng.below(model_words.size)] }
  @claimed[rng.below(@claimed.size)]
}

fn Model.draw_add(self, edit rng: random.Rng) -> Proposal {
  word = model_words[rng.below(model_words.size)]
  if rng.below(8) == 0 {
    return Proposal { line: "add {word}", word, ring: @ring, numbered: @ring }
  }

  other = model_words[rng.below(model_words.size)]
  (suffix, written): (Text, Text) = match rng.below(6) {
    0 => (" -", "")
    1 => (" {other}", other)
    else => ("", word)
  }

  var first = 1 + rng.below(@ring.size)
  if rng.below(2) == 0 {
    var target = "{first}", named = List<Text>()
    if rng.below(2) == 0 {
      target = @draw_name(edit rng)
      named.push(target)
      if @place(target) is some((_, end)) { first = end }
    }

    return Proposal {
      line: "add {word} after {target}{suffix}",
      word,
      named,
      ring: written + @from_after(first),
      numbered: if first >= @claimed[0].size or written == "" {
        @ring[..first] + written + @ring[first..]
      } else {
        none
      },
    }
  }

  last = 1 + rng.below(@ring.size)
  span = if first == last { "{first}" } else { "{first}-{last}" }
  replaced = @stretch(first, last).size
  ring = written + @from_after(last)[..@ring.size - replaced]
  numbered: Text? = if @claimed[0].size < first <= last {
    @ring[..first - 1] + written + @ring[last..]
  } else {
    none
  }

  Proposal { line: "add {word} {span}{suffix}", word, ring, is_short: replaced <= 8, numbered }
}

fn Model.draw_tighten(self, edit rng: random.Rng) -> Proposal {
  var line = "tighten", ring = "", named = List<Text>()
  for _ in 0..=rng.below(3) {
    piece = if rng.below(3) == 0 {
      name = @draw_name(edit rng)
      named.push(name)
      line.add(" {name}")
      name
    } else {
      first = 1 + rng.below(@ring.size)
      last = 1 + rng.below(@ring.size)
      line.add(" {first}-{last}")
      @stretch(first, last)
    }

    var shared = piece.size
    while not ring.ends_with(piece[..shared]) { shared -= 1 }
    ring.add(piece[shared..])
  }

  var size = min(ring.size, @claimed.map(word => word.size).max() else 0)
  while not ring.starts_with(ring[size..]) { size += 1 }
  Proposal { line, word: none, ring: ring[..size], named }
}

fn Model.judge(self, name: Str, proposal: Proposal, limit: Int) -> Outcome {
  for word in proposal.named {
    if not @claimed.has(word) { return :refused("{word} isn't a claimed word.") }
  }

  if proposal.word is not none and proposal.named is [anchor] and @copies(anchor) > 1 {
    return :refused("{anchor} is on the ring more than once. Use a number.")
  }

  if not proposal.is_short {
    return :refused("a move may replace up to 8 letters, and write up to 16.")
  }

  if proposal.word is some(word) and @claimed.has(word) {
    return :refused("that word is already claimed.")
  }

  lost = @claimed.filter(word => not reads(proposal.ring, word))
  if not lost.is_empty() { return :refused("that would lose {lost.join(", ")}.") }

  growth = proposal.ring.size - @ring.size
  word = proposal.word else {
    return if growth < 0 {
      :scores(-growth)
    } else {
      :refused("that wouldn't make the ring any shorter.")
    }
  }

  if not reads(proposal.ring, word) {
    return :refused("your word wouldn't be readable on the ring.")
  }

  if proposal.ring.size > limit and growth >= 0 {
    return :refused("the ring would have {proposal.ring.size} letters, which is more than allowed.")
  }

  :scores(
    if reads(@ring, word) or @broken_up.has((name, word)) { -growth } else { word.size - growth }
  )
}

fn Model.deed(self, name: Str, proposal: Proposal) -> Text {
  word = proposal.word else return "tightens the serpent"
  if reads(@ring, word) { return "claims {word}, which was already there" }
  if @broken_up.has((name, word)) { "adds {word}, which they broke up" } else { "adds {word}" }
}

// Returns the rest of the line that has this label.
fn shown(reply: Str, label: Str) -> Text {
  line = reply.lines().first_where(line => line.starts_with(label)) else panic("no {label}")
  line.trim_prefix(label)
}

test "players are told what a plain model of the ring would tell them" (seed: u32) {
  names = ["ann", "bob"]
  var room = room_with(names, words: model_words.join(" "), length: 16), rng = random.new(seed)
  _ = room.reply_to("ann", "start")
  _ = room.take_outbox("bob")

  var model = Model {}, scores = [0, 0], turns = 0
  for _ in 0..450 {
    (mover, other) = (names[turns % 2], names[1 - turns % 2])
    proposal = if rng.below(3) == 0 {
      model.draw_tighten(edit rng)
    } else {
      model.draw_add(edit rng)
    }

    tried = room.reply_to(mover, "try {proposal.line}")
    other_tried = room.reply_to(other, "try {proposal.line}")
    reply = room.reply_to(mover, proposal.line)
    heard = room.take_outbox(other).text

    limit = 16 - turns / 2
    match model.judge(mover, proposal, limit) {
      :refused(reason) => {
        expect reply == "Refused: {reason}\n" and heard == ""
        expect tried == reply and other_tried == reply
      }
      :scores(score) => {
        ring = shown(reply, "Ring: ")
        expect ring.size == proposal.ring.size
          and reads(proposal.ring, ring)
          and ring.starts_with("abca")
        if proposal.numbered is some(numbered) { expect ring == numbered }
        expect tried == "That would score {score}, and leave {ring.size} letters: {ring}\n"
        expect model.judge(other, proposal, limit) is :scores(theirs)
          and other_tried == "That would score {theirs}, and leave {ring.size} letters: {ring}\n"
        expect shown(reply, "{mover} ") == "{model.deed(mover, proposal)}, and scores {score}."
        expect heard == reply

        for word in model_words {
          if reads(model.ring, word) and not reads(ring, word) {
            model.broken_up.push((mover, word))
          }
        }

        model.ring = ring
        if proposal.word is some(word) { model.claimed.push(word) }
        scores[turns % 2] += score
        turns += 1
        expect shown(reply, "Scores: ") == "ann {scores[0]}, bob {scores[1]}"

        // Each word really is at the place that's shown for it.
        places = shown(reply, "Claimed: ")
        expect places.count(",") + 1 == model.claimed.size
        for i, entry in places.split_text(", ") {
          (word, span) = entry.cut(' ')
          (first, last) = (span else "").cut('-')
          expect word == model.claimed[i]
          expect first.to_int() is some(from)
            and last?.to_int() is some(to)
            and model.stretch(from, to) == word
            and model.place(word) == (from, to)
        }

        if reply.contains("Game over") { return }
      }
    }
  }
}
