// One game: whose turn it is, the shrinking limit, the scores and the ending.
part farming

import ./board { Board }
import ./history { History }
import ./move { Move, Request }
import ./ring { is_readable, reads_at, rotated }
import ./words { WordList, max_word_size }

// Any word has to fit at the start, and the ring has to fit on a screen.
pub type Length = Int where max_word_size <= it <= 200
pub type Shrink = Int where 1 <= it <= 200

// What the host chose.
pub data Setup { words: Frozen<WordList>, length: Length, shrink: Shrink }

// How strongly the computer plays.
pub type Level = easy | medium | hard

pub data Player {
  name: Text,
  level: Level? = none,  // none for a person
  score: Int = 0,
  is_away: Bool = false,  // if so, their turns are skipped
  history: History = History(),
}

pub type Ending = too_long | no_room_left | nobody_moved | everyone_away

pub data Progress {
  round: Int = 1,
  limit: Int,                      // the letters that the ring is allowed this round
  seat: Size = 0,                  // whose turn it is
  has_anyone_moved: Bool = false,  // in this round
  ending: Ending? = none,
}

pub type Game {
  pub readonly setup: Setup,
  pub readonly board: Board,
  pub readonly players: List<Player>,
  pub readonly progress: Progress,
}
  claim @progress.seat < @players.size
  // The game never waits for someone who's away.
  claim @progress.ending is not none or not @players[@progress.seat].is_away
  // Computer players are never away, and never keep a game going without people.
  claim every player in @players { player.level is none or not player.is_away }
  claim @progress.ending is not none or not @is_deserted()
  // The allowed length shrinks each round, and runs out, so every game has a last round.
  claim @progress.limit == @setup.length - (@progress.round - 1) * @setup.shrink
  claim @progress.limit >= 1 and @progress.round >= 1
  // The opening word starts at 1.
  claim reads_at(@board.ring, @board.claimed[0].bytes, 0)
  // Only the host's words are ever claimed.
  claim every word in @board.claimed { @setup.words.all.has(word) }
  // All together, the points never come to more than the ring really saves.
  claim @players.sum(player => player.score) <= @board.letters_saved()
  // A name stands for one seat.
  claim has_no_repeats(@names())
  // Nobody changes seats, and the host's choices stand.
  claim every method {
    @names() == (old self).names()
      and @levels() == (old self).levels()
      and identical(@setup, old @setup)
  }
  // The turn never goes back within a round, and the allowed length is the same all through one.
  claim every method {
    @progress.round == old @progress.round + 1
      or (@progress.round == old @progress.round
        and @progress.seat >= old @progress.seat
        and @progress.limit == old @progress.limit)
  }
  // A finished game's result is final.
  claim every method {
    if old @progress.ending is not none {
      @progress == old @progress and @board == old @board and @scores() == (old self).scores()
    }
  }

pub spec fn Game.names(self) -> [Text] { @players.map(player => player.name) }

pub spec fn Game.levels(self) -> [Level?] { @players.map(player => player.level) }

pub spec fn Game.scores(self) -> [Int] { @players.map(player => player.score) }

pub spec fn Game.histories(self) -> [History] { @players.map(player => player.history) }

// Every person who's playing is away.
pub spec fn Game.is_deserted(self) -> Bool {
  every player in @players { player.level is not none or player.is_away }
}

pub spec fn has_no_repeats(names: [Text]) -> Bool {
  every i in 0..names.size {
    every j in 0..i { names[i] != names[j] }
  }
}

fn are_distinct(names: [Text]) -> Bool {
  claim result == has_no_repeats(names)

  every i in 0..names.size { not names[..i].has(names[i]) }
}

pub type Refusal =
  | game_over
  | not_playing
  | not_your_turn
  | not_on_list
  | not_claimed(word: Text)
  | repeated(word: Text)
  | illegal(board.Refusal)

// Those of `names` that are in `computers` are played by the computer.
pub fn Game.new(
  take setup: Setup,
  names: [Text],
  games_played: Size,
  computers: Map<Text, Level> = Map(),
) -> Game {
  require names.any(name => not computers.has(name)), are_distinct(names)
  claim every player in result.players { player.level == computers.get(player.name) }
  claim result.names() == names and identical(result.setup, setup)
  claim every player in result.players { player.score == 0 and not player.is_away }
  claim every player in result.players {
    every word: Text { not player.history.has_broken_up(word) }
  }

  claim result.progress
    == Progress { round: 1, limit: setup.length, seat: 0, has_anyone_moved: false, ending: none }

  opening = Board(setup.words.opening(games_played))
  progress = Progress { limit: setup.length }
  players = names.map(name => Player { name, level: computers.get(name) })
  Game { setup, board: opening, players, progress }
}

pub fn Game.is_over(self) -> Bool { @progress.ending is not none }

pub fn Game.current_player(self) -> read Player { @players[@progress.seat] }

fn Game.seat_of(self, name: Str) -> Size? { @players.find_where(player => player.name == name) }

// A watcher has broken up nothing.
pub fn Game.history_of(self, name: Str) -> History {
  claim every player in @players {
    if player.name == name { result == player.history }
  }

  claim if not @names().has(name) {
    every word: Text { not result.has_broken_up(word) }
  }

  if @seat_of(name) is some(seat) { @players[seat].history } else { History() }
}

pub fn Game.check_turn(self, name: Str) fails Refusal {
  if @is_over() { fail Refusal.game_over }
  if @seat_of(name) is none { fail Refusal.not_playing }
  if @current_player().name != name { fail Refusal.not_your_turn }
}

// The refusals that come before any about the ring or the words that a move names.
fn Game.early_refusal(self, added_word: Str?) -> Refusal? {
  if @is_over() { return :game_over }
  if added_word is some(word) and not @setup.words.all.has(word) { return :not_on_list }
  none
}

// Why this player can't take a turn now, if they can't.
pub spec fn Game.turn_refusal(self, name: Str) -> Refusal? {
  if @progress.ending is not none { return :game_over }
  if every player in @players { player.name != name } { return :not_playing }
  if @players[@progress.seat].name != name { return :not_your_turn }
  none
}

// Why nobody could make this move now, if they couldn't. The board's reason is passed on whole, so
// what `Board.judge` claims about lost words holds for the refusal that a player gets.
pub spec fn Game.move_refusal(self, move: Move) -> Refusal? {
  if @progress.ending is not none { return :game_over }
  if move is :add(word, _, _) and not @setup.words.all.has(word) { return :not_on_list }
  if @board.judge(move, @progress.limit) is :refused(reason) { return :illegal(reason) }
  none
}

// The turn that stood at `before` has ended, and the game has gone on from there as it should.
pub spec fn Game.has_ended_turn(self, before: Progress) -> Bool {
  if @is_deserted() {
    return @progress == Progress { ..before, ending: :everyone_away }
  }

  // The next player who's here has the turn, in the same round and under the same limit.
  if any seat in before.seat + 1..@players.size { not @players[seat].is_away } {
    return @is_first_present(before.seat + 1)
      and @progress == Progress { ..before, seat: @progress.seat }
  }

  // Otherwise the round is over, and the game may be too.
  if @board.ring.size > before.limit {
    return @progress == Progress { ..before, ending: :too_long }
  }

  if not before.has_anyone_moved {
    return @progress == Progress { ..before, ending: :nobody_moved }
  }

  if before.limit - @setup.shrink < 1 {
    return @progress == Progress { ..before, ending: :no_room_left }
  }

  @is_first_present(0)
    and @progress.round == before.round + 1
    and @progress.limit == before.limit - @setup.shrink
    and not @progress.has_anyone_moved
    and @progress.ending is none
}

// The turn is with the first player who's here, counting from this seat.
spec fn Game.is_first_present(self, from: Int) -> Bool {
  0 <= from <= @progress.seat
    and not @players[@progress.seat].is_away
    and every seat in from..@progress.seat { @players[seat].is_away }
}

spec fn Game.adds_unlisted_word(self, request: Request) -> Bool {
  request is :add(word, _, _) | :add_after(word, _, _) and not @setup.words.all.has(word)
}

// Returns the numbered move that the request stands for now, whether or not that's legal.
pub fn Game.move_for(self, request: Request) -> Move fails Refusal {
  claim match @board.look_up(request) {
    :found(move) => succeeds and result == move
    _ if @is_over() => fails :game_over
    _ if @adds_unlisted_word(request) => fails :not_on_list
    :unclaimed(named) => fails given and given == :not_claimed(named)
    :repeated(named) => fails given and given == :repeated(named)
  }

  refusal: Refusal = match @board.look_up(request) {
    :found(move) => return move
    :unclaimed(named) => :not_claimed(named)
    :repeated(named) => :repeated(named)
  }

  fail @early_refusal(request.added_word()) else refusal
}

// Makes the move, ends the turn, and returns the move's score.
pub fn Game.play(edit self, name: Str, move: Move) -> Int fails Refusal {
  claim match (old self).turn_refusal(name) else (old self).move_refusal(move) {
    some(refusal) => fails given and given == refusal and identical(self, old self)
    none => succeeds and @board.follows(old @board, move, old @progress.limit)
  }

  claim if succeeds {
    @has_ended_turn(Progress { ..old @progress, has_anyone_moved: true })
  }

  // A move never takes the ring past this round's limit, or drops a claimed word.
  claim if succeeds {
    @board.ring.size <= old @progress.limit or @board.ring.size < old @board.ring.size
  }

  claim every word in old @board.claimed { @board.claimed.has(word) }
  claim if succeeds and move is :add(word, _, _) { @board.claimed.has(word) }

  // Only a word that's new to the mover earns anything beyond what the ring shrank by.
  claim if succeeds and result != old @board.ring.size - @board.ring.size {
    move is :add(word, _, _)
      and not is_readable(old @board.ring, word.bytes)
      and not (old self).current_player().history.has_broken_up(word)
  }

  // The mover gets the judged score, and has broken up what the move did. Nobody else changes.
  claim if succeeds {
    mover = (old self).current_player()
    history = @players[old @progress.seat].history
    (old @board).judge(move, old @progress.limit, mover.history) is :legal(_, score)
      and result == score
      and history.follows(mover.history, old @board.ring, @board.ring)
      and @players == (old @players).with_item_at(old @progress.seat, Player {
        ..mover,
        score: mover.score + score,
        history,
      })
  }

  @check_turn(name)
  if @early_refusal(move.added_word()) is some(refusal) { fail refusal }
  edit player = @players[@progress.seat]
  before = @board.ring
  score = @board.play(move, @progress.limit, player.history) catch refusal {
    fail Refusal.illegal(refusal)
  }

  player.score += score
  player.history.record(before, @board.ring)
  @progress.has_anyone_moved = true
  @progress.end_turn(@players, @board.ring.size, @setup.shrink)
  score
}

pub fn Game.would_accept(self, move: Move) -> Bool {
  claim result == (@move_refusal(move) is none)

  @early_refusal(move.added_word()) is none and @board.judge(move, @progress.limit) is :legal(_, _)
}

// Returns the board and the score that the move would give this person now, whoever's turn it is.
pub fn Game.preview(self, name: Str, move: Move) -> (Board, Int) fails Refusal {
  claim match @move_refusal(move) {
    some(refusal) => fails given and given == refusal
    none => succeeds and result.0.follows(@board, move, @progress.limit)
  }

  claim if succeeds {
    @board.judge(move, @progress.limit, @history_of(name)) is :legal(_, score) and result.1 == score
  }

  if @early_refusal(move.added_word()) is some(refusal) { fail refusal }
  var draft = @board
  score = draft.play(move, @progress.limit, @history_of(name)) catch refusal {
    fail Refusal.illegal(refusal)
  }

  (draft, score)
}

pub fn Game.pass(edit self, name: Str) fails Refusal {
  claim match (old self).turn_refusal(name) {
    some(refusal) => fails given and given == refusal and identical(self, old self)
    none => succeeds and @has_ended_turn(old @progress)
  }

  claim @board == old @board and @players == old @players

  @check_turn(name)
  @progress.end_turn(@players, @board.ring.size, @setup.shrink)
}

// Skips a person's turns, or stops skipping them. Their seat, score and history are kept.
pub fn Game.set_away(edit self, name: Str, is_away: Bool) {
  claim @board == old @board and @scores() == (old self).scores()
  claim @histories() == (old self).histories()
  claim every seat, player in @players {
    is_named = player.name == name and player.level is none
    player.is_away == if is_named { is_away } else { (old @players)[seat].is_away }
  }

  // Going away in your own turn is a pass, and the last person to go ends the game. Nothing else
  // moves the turn, or takes anyone's.
  claim if old @progress.ending is none
      and (@is_deserted() or @players[old @progress.seat].is_away) {
    @has_ended_turn(old @progress)
  } else {
    @progress == old @progress
  }

  seat = @seat_of(name) else return
  if @players[seat].level is not none { return }
  @players[seat].is_away = is_away
  if is_away and @progress.ending is none and (seat == @progress.seat or not has_person(@players)) {
    @progress.end_turn(@players, @board.ring.size, @setup.shrink)
  }
}

fn Progress.end_turn(edit self, players: [Player], ring_size: Size, shrink: Shrink) {
  if not has_person(players) {
    @ending = :everyone_away
    return
  }

  if next_present(players, @seat + 1) is some(seat) {
    @seat = seat
    return
  }

  @ending = @ending_after_round(ring_size, shrink)
  if @ending is none {
    seat = next_present(players, 0) else panic("a person is here")
    self = Progress { round: @round + 1, limit: @limit - shrink, seat }
  }
}

// Whether any of these players is a person who isn't away.
fn has_person(players: [Player]) -> Bool {
  players.any(player => player.level is none and not player.is_away)
}

fn Progress.ending_after_round(self, ring_size: Size, shrink: Shrink) -> Ending? {
  if ring_size > @limit { return :too_long }
  if not @has_anyone_moved { return :nobody_moved }
  if @limit <= shrink { return :no_room_left }
  none
}

fn next_present(players: [Player], from: Size) -> Size? {
  claim if result is some(seat) { from <= seat < players.size and not players[seat].is_away }
  claim every seat in from..(result else players.size) { players[seat].is_away }

  for seat in from..players.size {
    if not players[seat].is_away { return seat }
  }

  none
}

// Everyone with the top score.
pub fn Game.leaders(self) -> List<Text> {
  claim every player in @players {
    result.has(player.name) == every other in @players { other.score <= player.score }
  }

  claim every name in result { @names().has(name) }

  best = @players.map(player => player.score).max()
  @players.filter(player => player.score == best).map(player => player.name)
}
