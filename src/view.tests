import ./command
import ./helpers { after, over, setup_of }

fn new_game() -> Game {
  Game(setup_of("serpent constellation toes", length: 22, shrink: 4), ["ann", "bob"], 0)
}

test "the picture numbers the letters, and shows a word that crosses the join" {
  var played = new_game()
  _ = played.play("ann", over("toes", 7, 1))
  expect picture(played) == """

    Round 1. The serpent has 9 letters and is allowed 22: 13 to spare.

       1   2   3   4   5   6   7   8   9
       s   e   r   p   e   n   t   o   e > ser..

    Ring: serpentoe
    Claimed: serpent 1-7, toes 7-1
    Scores: ann 2, bob 0
    """
  expect status(played) == "It's bob's turn."
}

test "a long ring takes more rows, and the picture warns when it's too long" {
  var played = new_game()
  _ = played.play("ann", after("constellation", 7))
  played.set_away("bob", true)
  expect picture(played) == """

    Round 2. The serpent has 20 letters and is allowed 18: 2 too many!

       1   2   3   4   5   6   7   8   9  10  11  12  13  14  15  16  17  18
       s   e   r   p   e   n   t   c   o   n   s   t   e   l   l   a   t   i
      19  20
       o   n > ser..

    Ring: serpentconstellation
    Claimed: serpent 1-7, constellation 8-20
    Scores: ann 0, bob 0 (away)
    """

  expect status(played)
    == "The game ends with this round, unless the ring is made to fit.\nIt's ann's turn."

  played.pass("ann")
  expect status(played).starts_with(
    "Game over: the serpent is too long, and chokes on its tail. It's a tie: ann, bob."
  )
}

test "a long list of words is cut short, and says so" {
  rows = word_list(List.filled(203, "cat")).lines().map(row => "{row}")
  expect rows.size == 21
  expect rows[20] == "...and 3 more. Type words LETTERS to search them."
  expect word_list(List.filled(200, "cat")).lines().size == 20
}

test "the words that are shown are the host's first 200, sorted" {
  text = word_list(List.filled(199, "dog") + ["cat", "ant"])
  expect text.starts_with("cat dog dog") and not text.contains("ant")
}

test "a move is shown as it would be typed" {
  line = each(
    "add pen",
    "add cat after 1",
    "add toes 7-1",
    "add echo 5-5",
    "add cat 2-3 ca",
    "add cat after 2 -",
    "tighten 1-5",
    "tighten 9-2 5-5",
  )
  expect command.parse(line) is :play(request) and typed(new_game().move_for(request)) == line
}
