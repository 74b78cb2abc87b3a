// Puts into words for the players a game, its moves, who is here, and every refusal of a command.
import ./board { Board }
import ./game { Ending, Game, Level }
import ./history { History }
import ./move { Move, max_replaced, max_written }
import ./ring
import ./room { max_computers }

const letters_per_row = 18
const words_per_row = 10
const max_words_shown = 200

pub const help: Str = """
  The serpent carries a ring of letters. Every claimed word has to stay readable
  clockwise, and may run on from the last letter to the first. You score the letters
  that you save. The allowed length shrinks each round, and if the serpent is still
  too long when a round ends, the game is over. Once a move of yours breaks up a word,
  it counts as already there for you all game, so adding it scores only what the ring
  shrinks by. On your turn, with the ring serpent:
    add trust 7        write a word over letter 7: serpentrust saves 1
    add toes 7-1       write it over letters 7 to 1: serpentoe saves 2
    add cat after 7    squeeze it in between two letters: serpentcat saves 0
    add trust 7 trusty end with other letters to write those instead, or - for none
    add pen            claim a word that's already there, for no points
    tighten 1-7 11-15 8-10
                       make a new ring of these pieces, in this order. Ends that match
                       are overlapped. Pieces may share letters, or leave some out.
                       The ring serpentcattrust becomes serpentrustcat, and saves 1.
    pass
  A claimed word may stand for the numbers shown beside it, in two places:
    add cat after serpent        after its last letter, like add cat after 7,
                                 unless it's on the ring more than once
    tighten serpent trust cat    as a piece. Words and numbered pieces may be mixed.
  Between games:
    invite rex hard    bring in a computer player: easy, medium (the default) or hard.
                       It writes a word with no other letters, or tightens to one piece.
                       It makes the best such move that scores up to 1 if it's easy, up
                       to 2 if it's medium, and with no limit if it's hard.
    dismiss rex        send it away
  At any time:
    try add ...        see what a move would do, without making it
    try tighten ...
    words [LETTERS]    list the unclaimed words, or just those with these letters in
    board, who, start, help, quit
  """

fn letters(count: Int) -> Text { count.with_noun("letter", "letters") }

// The ring with its letters numbered, where each word is, and the scores.
pub fn picture(game: Game) -> Text {
  size = game.board.ring.size
  limit = game.progress.limit
  slack = if size > limit { "{size - limit} too many!" } else { "{limit - size} to spare." }
  """

    Round {game.progress.round}. The serpent has {letters(size)} and is allowed {limit}: {slack}

    {numbered(game.board.ring)}

    Ring: {game.board.ring.utf8_lossy()}
    Claimed: {claimed_words(game.board)}
    Scores: {scores(game)}
    """
}

// The ring, unrolled. Its first letters are shown again after the last, to show the join.
fn numbered(ring_letters: [u8]) -> Text {
  var rows = List<Text>()
  for start in 0..ring_letters.size by letters_per_row {
    end = min(start + letters_per_row, ring_letters.size)
    var numbers = "", row = ""
    for at in start..end {
      numbers.add("{at + 1}".pad_start(4))
      row.add("   {Char(ring_letters[at])}")
    }

    if end == ring_letters.size { row.add(" > {ring_letters.first_items(3).utf8_lossy()}..") }
    rows.push("{numbers}\n{row}")
  }

  rows.join("\n")
}

// Each word's place is written as the player would type it.
fn claimed_words(board: Board) -> Text {
  places = board.claimed.map(word => {
    span = board.place_of(word)
    "{word} {span.first}-{span.last}"
  })

  places.join(", ")
}

fn scores(game: Game) -> Text {
  entries = game.players.map(player => {
    "{player.name} {player.score}{if player.is_away { " (away)" } else { "" }}"
  })

  entries.join(", ")
}

// Whose turn it is, or how the game came out.
pub fn status(game: Game) -> Text {
  ending = game.progress.ending else {
    is_choking = game.board.ring.size > game.progress.limit
    warning = if is_choking {
      "The game ends with this round, unless the ring is made to fit.\n"
    } else {
      ""
    }

    return "{warning}It's {game.current_player().name}'s turn."
  }

  leaders = game.leaders()
  outcome = if leaders.size == 1 {
    "{leaders[0]} wins!"
  } else {
    "It's a tie: {leaders.join(", ")}."
  }

  "Game over: {cause(ending)}. {outcome} Type start to play again."
}

table cause(ending: Ending) -> Str {
  :too_long      => "the serpent is too long, and chokes on its tail"
  :no_room_left  => "the serpent can't get any tighter"
  :nobody_moved  => "a whole round went by without a move"
  :everyone_away => "all the players are away"
}

// The line that a player would type to make this move.
pub fn typed(move: Move) -> Text {
  match move {
    :add(word, _, _) if move == Move.bare_add(word) => "add {word}"
    :add(word, place, written) => {
      at = match place {
        :after(position) => "after {position}"
        :over(span) => "{span.first}-{span.last}"
      }

      ending = if written == word { "" } else if written == "" { " -" } else { " {written}" }
      "add {word} {at}{ending}"
    }
    :tighten(pieces) => "tighten {pieces.map(span => "{span.first}-{span.last}").join(" ")}"
  }
}

pub fn move_made(name: Str, move: Move, before: Board, history: History, score: Int) -> Text {
  deed = match move {
    :add(word, _, _) if ring.can_read(before.ring, word.bytes) =>
      "claims {word}, which was already there"
    :add(word, _, _) if history.has_broken_up(word) => "adds {word}, which they broke up"
    :add(word, _, _) => "adds {word}"
    :tighten(_) => "tightens the serpent"
  }

  "{name} {deed}, and scores {score}."
}

pub fn preview(board: Board, score: Int) -> Text {
  "That would score {score}, and leave {letters(board.ring.size)}: {board.ring.utf8_lossy()}"
}

pub fn who(names: [Text], computers: Map<Text, Level>) -> Text {
  entries = names.map(name => "{name}{if computers.has(name) { " (computer)" } else { "" }}")
  "Here: {entries.join(", ")}"
}

pub fn word_list(words: [Text]) -> Text {
  if words.is_empty() { return "No unclaimed word matches." }
  var rows =
    words.first_items(max_words_shown).sorted().chunks(words_per_row).map(row => row.join(" "))
  if words.size > max_words_shown {
    rows.push("...and {words.size - max_words_shown} more. Type words LETTERS to search them.")
  }

  rows.join("\n")
}

pub fn room_refusal(reason: room.Refusal) -> Text {
  match reason {
    :no_game => "no game has started. Type start."
    :game_under_way => "a game is under way."
    :name_taken => "that name is taken."
    :too_many_computers => "the room has {max_computers} computer players already."
    :room_full => "the room is full."
    :no_such_computer => "no computer player has that name."
  }
}

pub fn game_refusal(reason: game.Refusal) -> Text {
  match reason {
    :game_over => "the game is over. Type start to play again."
    :not_playing => "you're watching this game. You'll be in the next."
    :not_your_turn => "it isn't your turn."
    :not_on_list => "that word isn't on the host's list. Type words to see it."
    :not_claimed(word) => "{word} isn't a claimed word."
    :repeated(word) => "{word} is on the ring more than once. Use a number."
    :illegal(:no_such_position) => "the ring has no letter with that number."
    :illegal(:stretch_too_long) => {
      "a move may replace up to {max_replaced} letters, and write up to {max_written}."
    }
    :illegal(:already_claimed) => "that word is already claimed."
    :illegal(:would_lose(lost)) => "that would lose {lost.join(", ")}."
    :illegal(:word_not_readable) => "your word wouldn't be readable on the ring."
    :illegal(:not_tighter) => "that wouldn't make the ring any shorter."
    :illegal(:too_long(size)) => "the ring would have {letters(size)}, which is more than allowed."
  }
}
