import random
import ./command
import ./game { Length, Shrink }
import ./helpers { setup_of }

fn new_game(list: Str, length: Length = 60, shrink: Shrink = 3) -> Game {
  Game(setup_of(list, length, shrink), ["ann", "rex"], 0)
}

// These lines have only numbers, which mean the same in any game.
fn parsed(line: Str) -> Move {
  :play(request) = command.parse(line) else panic("that isn't a move")
  new_game("stone one").move_for(request)
}

test "each level makes the best move within its limit" {
  (level, line) = each(
    (Level.hard, "add onerous 3-1"),
    (Level.medium, "add next 4-5"),
    (Level.easy, "add echo 5"),
  )
  expect choose(new_game("stone echo next onerous"), level) == parsed(line)
}

test "a tie goes to the shorter ring, and then to the earlier word" {
  expect choose(new_game("stone emit echo"), :hard) == parsed("add emit 5")
  expect choose(new_game("stone emit echo eel"), :hard) == parsed("add eel 5")

  var game = new_game("stone one cat")
  expect game.play("ann", parsed("add one after 5 xyz")) == -3
  expect game.preview("rex", parsed("add cat 6-8")).1 == 3
  expect choose(game, :hard) == parsed("tighten 1-5")
}

test "a tightening comes after every word" {
  var game = new_game("stone one e")
  _ = game.play("ann", parsed("add one after 5 xy"))
  expect game.preview("rex", parsed("tighten 1-5")).1 == 2
  expect choose(game, :hard) is some(:add("e", _, _))
}

test "it passes sooner than score less than nothing" {
  var game = new_game("stone next nest")
  game.pass("ann")
  _ = game.play("rex", parsed("add next 4-5"))
  expect choose(game, :hard) == parsed("add nest 1-2")
  game.pass("ann")
  expect game.preview("rex", parsed("add nest 1-2")).1 == -2
  expect choose(game, :hard) is none
}

// The rest of this file compares the search with a slow model, which tries every plain move:
// `add WORD`, `add WORD after N`, `add WORD A-B` and `tighten A-B`.

fn plain_lines(list: [Text], ring_size: Size) -> List<(Text, Int)> {
  var lines = List<(Text, Int)>()
  for order, word in list {
    lines.push(("add {word}", order))
    for a in 1..=ring_size {
      lines.push(("add {word} after {a}", order))
      for b in 1..=ring_size { lines.push(("add {word} {a}-{b}", order)) }
    }
  }

  for a in 1..=ring_size {
    for b in 1..=ring_size { lines.push(("tighten {a}-{b}", list.size)) }
  }

  lines
}

// The legal plain moves that score 0 or more, best first, each with what it's sorted by.
fn ranked_moves(game: Game) -> List<(Move, (Int, Int, Int))> {
  var moves = List<(Move, (Int, Int, Int))>()
  for (line, order) in plain_lines(game.setup.words.all, game.board.ring.size) {
    move = parsed(line)
    (board, score) = game.preview(game.current_player().name, move) catch _ { continue }
    if score >= 0 { moves.push((move, (-score, board.ring.size, order))) }
  }

  moves.sorted_by(entry => entry.1)
}

fn draw_letters(edit rng: random.Rng, alphabet_size: Size, max_size: Size) -> Text {
  List.filled_by(1 + rng.below(max_size), _ => u8(97 + rng.below(alphabet_size))).utf8_lossy()
}

// Makes any legal move, plain or not, so that rings get padded and words get broken up.
fn play_at_random(edit game: Game, edit rng: random.Rng, alphabet_size: Size) {
  name = game.current_player().name
  list = game.setup.words.all
  for _ in 0..100 {
    word = list[rng.below(list.size)]
    (a, b) = (1 + rng.below(game.board.ring.size), 1 + rng.below(game.board.ring.size))
    padding = draw_letters(edit rng, alphabet_size, 5)
    line = match rng.below(4) {
      0 => "add {word} after {a} {word}{padding}"
      1 => "add {word} {a}-{b} {padding}"
      2 => "add {word} after {a}"
      else => "tighten {a}-{b}"
    }

    _ = game.play(name, parsed(line)) catch _ { continue }
    return
  }

  game.pass(name)
}

test "at each level, it makes a move that trying every plain move finds best" (seed: u32) {
  set_time_limit(120s)
  var rng = random.new(seed)
  alphabet_size = 2 + rng.below(4)
  max_size = [3, 5, 8, 16][rng.below(4)]
  list = List.filled_by(8, _ => draw_letters(edit rng, alphabet_size, max_size)) + ["a", "ab"]
  var game = new_game(list.join(" "), 16 + rng.below(8), 1 + rng.below(4))
  while not game.is_over() {
    moves = ranked_moves(game)
    for (level, most) in [(Level.easy, 1), (Level.medium, 2), (Level.hard, 1000)] {
      chosen = choose(game, level)
      match moves.first_where(((_, key)) => -key.0 <= most) {
        some((_, key)) => expect chosen is some(move) and moves.has((move, key))
        none => expect chosen is none
      }
    }

    if rng.below(2) == 0 and choose(game, Level.all[rng.below(3)]) is some(move) {
      _ = game.play(game.current_player().name, move)
    } else {
      play_at_random(edit game, edit rng, alphabet_size)
    }
  }
}
