// The state that all connections share: who is here, what each has yet to be sent, and the game.
part room/capacity, room/outboxes, room/presence, room/reconnecting, thinking

import cores
import rate_limit { Bucket, BucketLimit }
import shared_state { SharedState, Table, Tx, Visitor }
import tasks
import ./command { Command }
import ./computer
import ./game { Game, Level, Progress, Setup, has_no_repeats }
import ./move { Move, Request }
import ./view

pub const max_computers = 4
const clock_tick = 1s

const turn_changed = tasks.Notify.new()

pub shared port Shared = SharedState<Room>

pub type TurnTime = Duration where it >= 1s

pub type Room {
  setup: Setup,
  turn_time: TurnTime,
  names: List<Text> = [],                   // in the order that they came
  computers: Map<Text, Level> = Map(),      // those of `names` that the computer plays
  outboxes: Table<Text, Outbox> = Table(),  // for the people
  game: Game? = none,                       // the latest, which may be over
  games_started: Size = 0,
  turn_deadline: MonotonicTime? = none,
  // Those of `names` who have lost their connection, earliest first, and when they leave unless
  // they're back. Until then they count as here, except that `enter` accepts their name.
  return_deadlines: Map<Text, MonotonicTime> = Map(),
}
  // This isn't claimed of every Room, since the private methods each do only part of a change.
  claim every pub method {
    if (old self).is_in_order() { @is_in_order() }
  }
  // No two games have the same number.
  claim every pub method {
    @games_started == old @games_started + Int(@is_playing() and not (old self).is_playing())
  }

spec fn Room.is_playing(self) -> Bool { @game is some(current) and current.progress.ending is none }

spec fn Room.is_in_order(self) -> Bool {
  has_no_repeats(@names)
    and @is_within_capacity()
    and @has_marked_leavers_away()
    and @has_computers_in_order()
    and @is_timed_fairly()
    and @waits_only_for_people()
}

spec fn Room.has_computers_in_order(self) -> Bool {
  @computers.size <= 4
    // They're in the room, and never without a person.
    and (every name, _ in @computers { @names.has(name) })
    and (@names.is_empty() or any name in @names { not @computers.has(name) })
    // The computer plays just the seats of its own players.
    and if @is_playing() and @game is some(current) {
      every player in current.players { player.level == @computers.get(player.name) }
    }
}

// A turn is timed just when it's a person's, and there's another person to keep waiting.
spec fn Room.is_timed_fairly(self) -> Bool {
  (@turn_deadline is not none) == (@is_persons_turn() and people_among(@names, @computers) > 1)
}

spec fn people_among(names: [Text], computers: Map<Text, Level>) -> Int {
  names.count(name => not computers.has(name))
}

spec fn Room.is_persons_turn(self) -> Bool {
  @is_playing() and @game is some(current) and current.players[current.progress.seat].level is none
}

// The room has the same game as before, with the same ring, words, scores and broken-up words.
spec fn Room.has_same_standing(self, before: Room) -> Bool {
  match before.game {
    some(was) => @game is some(now)
      and now.board == was.board
      and now.names() == was.names()
      and now.scores() == was.scores()
      and now.histories() == was.histories()
    none => @game is none
  }
}

spec fn Room.is_turn_of(self, name: Str) -> Bool {
  @game is some(current) and current.turn_refusal(name) is none
}

// The turn is where it was, and has no more time than it had.
spec fn Room.has_same_turn(self, before: Room) -> Bool {
  (if before.game is some(was) { @game is some(now) and now.progress == was.progress })
    and if before.turn_deadline is not none and @turn_deadline is not none {
      @turn_deadline == before.turn_deadline
    }
}

spec fn Room.has_ended_turn(self, before: Room) -> Bool {
  before.game is some(was) and @game is some(now) and now.has_ended_turn(was.progress)
}

// This player's move has been made and scored, and their turn is over. It's the one rule for people
// and for computer players.
spec fn Room.has_played(self, was: Game, name: Str, move: Move) -> Bool {
  @game is some(now)
    and now.board.follows(was.board, move, was.progress.limit)
    and now.has_ended_turn(Progress { ..was.progress, has_anyone_moved: true })
    and was.board.judge(move, was.progress.limit, was.history_of(name)) is :legal(_, score)
    and now.players.size == was.players.size
    and every seat, player in now.players {
      earlier = was.players[seat]
      if player.name == name {
        player.score == earlier.score + score
          and player.history.follows(earlier.history, was.board.ring, now.board.ring)
      } else {
        player.score == earlier.score and player.history == earlier.history
      }
    }
}

// The first turn passes fairly from the latest game's first player to this member.
spec fn Room.may_go_first(self, name: Str) -> Bool {
  last = @game else return name == @names[0]
  last_first = last.players[0].name

  // Nobody goes first twice running, unless they're alone.
  (name != last_first or @names.size == 1)
    and if @names.find(last_first) is some(at) {
      name == @names[(at + 1) % @names.size]
    } else {
      // With them gone, nobody who's still here from that game is passed over.
      every seat, player in last.players {
        if @names.has(player.name) {
          any earlier in 0..=seat { last.players[earlier].name == name }
        }
      }
    }
}

// There's a new game, for everyone who's here in the order that they came, from its first player.
// Nobody has broken anything up in it.
spec fn Room.has_started_fairly(self, before: Room) -> Bool {
  @is_playing()
    and @game is some(now)
    and (every history in now.histories() {
      every word: Text { not history.has_broken_up(word) }
    })
    and before.may_go_first(now.players[now.progress.seat].name)
    and any at in 0..@names.size { now.names() == @names[at..] + @names[..at] }
}

fn Room.new(take setup: Setup, turn_time: TurnTime) -> Room {
  claim result.is_in_order()

  Room { setup, turn_time }
}

fn Room.visit_tables(edit self, edit visitor: Visitor) { @outboxes.visit(edit visitor) }

pub fn new(take setup: Setup, turn_time: TurnTime) -> SharedState<Room> {
  shared_state.new(Room(setup, turn_time), Room.visit_tables)
}

// The latest game, unless it's over.
fn Room.game_under_way(self) -> edit Game? {
  if edit @game is some(latest) and not latest.is_over() { latest } else { none }
}

// How long a member may send nothing. It's never less than a full room's slowest round, so that a
// player can wait for their turn, and then use all of it.
pub fn Room.max_silence(self) -> Duration { max(2h, (@turn_time + clock_tick) * max_members) }

fn Room.people(self) -> List<Text> {
  claim result.size == people_among(@names, @computers)
  claim result.is_empty() == every name in @names { @computers.has(name) }

  @names.filter(name => not @computers.has(name))
}

// Why the room refuses a command. A game has its own reasons, and view.stet words both kinds.
pub type Refusal =
  | no_game
  | game_under_way
  | name_taken
  | too_many_computers
  | room_full
  | no_such_computer

pub fn Room.obey(edit self, edit tx: Tx, name: Str, command: Command) {
  require @names.has(name), not @computers.has(name)
  claim @has_marked(old self, name, false)
  claim identical(@return_deadlines, old @return_deadlines)

  // A legal move or pass is made. Nothing else that anyone types changes a game that's under way,
  // or buys more time.
  claim if (old self).is_playing() and old @game is some(was) {
    is_own_turn = was.turn_refusal(name) is none
    match command {
      :play(request)
        if is_own_turn
          and was.board.look_up(request) is :found(move)
          and was.move_refusal(move) is none => @has_played(was, name, move)
      :pass if is_own_turn => @has_same_standing(old self) and @has_ended_turn(old self)
      else => @has_same_standing(old self) and @has_same_turn(old self)
    }
  }

  claim if command is :start and (old self).is_in_order() and not (old self).is_playing() {
    @has_started_fairly(old self)
  }

  // Computer players come and go between games, just as they're asked to and there's room for.
  claim match command {
    :invite(guest, level)
      if not (old self).is_playing()
        and not (old @names).has(guest)
        and old @computers.size < 4
        and old @names.size < 32 =>
          @names == old @names + [guest] and @computers.get(guest) == level
    :dismiss(guest) if not (old self).is_playing() and (old @computers).has(guest) =>
      @names == (old @names).filter(other => other != guest) and not @computers.has(guest)
    else => @names == old @names and identical(@computers, old @computers)
  }

  @set_away(edit tx, name, false)  // Any command brings back a player who ran out of time.
  {
    match command {
      :start => @start(edit tx, name)
      :play(request) => @play(edit tx, name, @move_for(name, request))
      :preview(request) => @preview(edit tx, name, request)
      :pass => @pass(edit tx, name)
      :board => @show_board(edit tx, name)
      :words(containing) => @show_words(edit tx, name, containing)
      :help => @tell(edit tx, name, view.help)
      :invite(guest, level) => @invite(edit tx, guest, level, typed_by: name)
      :dismiss(guest) => @dismiss(edit tx, guest, typed_by: name)
      :who => @tell(edit tx, name, view.who(@names, @computers))
      :quit => @tell(edit tx, name, "Goodbye.")  // Their connection then calls `leave`.
    }
  } catch e {
    reason = match e {
      Refusal(refusal) => view.room_refusal(refusal)
      game.Refusal(refusal) => view.game_refusal(refusal)
    }

    @tell(edit tx, name, "Refused: {reason}")
  }
}

fn Room.check_between_games(self) {
  if @game_under_way() is not none { fail Refusal.game_under_way }
}

fn Room.invite(edit self, edit tx: Tx, name: Str, level: Level, typed_by: Str) {
  claim if (old self).is_in_order() and not (old @names).is_empty() { @is_in_order() }

  @check_between_games()
  if @names.has(name) { fail Refusal.name_taken }
  if @computers.size >= max_computers { fail Refusal.too_many_computers }
  if not @has_slot_for(name) { fail Refusal.room_full }
  @names.push(name)
  @computers[name] = level
  @tell_of_presence(edit tx, "{name} is here, played by the computer ({level.name}).", typed_by)
}

fn Room.dismiss(edit self, edit tx: Tx, name: Str, typed_by: Str) {
  claim if (old self).is_in_order() { @is_in_order() }

  @check_between_games()
  if @computers.swap_remove(name) is none { fail Refusal.no_such_computer }
  @names.retain(other => other != name)
  @tell_of_presence(edit tx, "{name} has left.", typed_by)
}

// Everyone who's here plays, in the order that they came. Each game, the next of them goes first.
fn Room.start(edit self, edit tx: Tx, name: Str) {
  claim if (old self).is_in_order() { @is_in_order() }

  @check_between_games()
  first = @next_to_go_first()
  @game = Game(@setup, @names[first..] + @names[..first], @games_started, @computers)
  @games_started += 1
  @announce(
    edit tx,
    "{name} starts a game. The allowed length shrinks by {@setup.shrink} each round, and a turn may take {@turn_time}.",
  )
}

// Where in `names` the next game's first player is.
fn Room.next_to_go_first(self) -> Size {
  require @names.size > 0
  claim result < @names.size
  claim if @is_in_order() { @may_go_first(@names[result]) }

  last = @game else return 0
  if @names.find(last.players[0].name) is some(at) { return (at + 1) % @names.size }

  // The last game's first player has left, so it's whoever was next in that game and is still here.
  for player in last.players {
    if @names.find(player.name) is some(at) { return at }
  }

  0
}

// Someone who can't move now is told so, whatever words they named.
fn Room.move_for(self, name: Str, request: Request) -> Move {
  current = @game else fail Refusal.no_game
  current.check_turn(name)
  current.move_for(request)
}

fn Room.play(edit self, edit tx: Tx, name: Str, move: Move) {
  claim if (old self).is_in_order() { @is_in_order() }

  edit current = @game else fail Refusal.no_game
  before = current.board
  history = current.history_of(name)
  score = current.play(name, move)
  @announce(edit tx, view.move_made(name, move, before, history, score))
}

fn Room.preview(edit self, edit tx: Tx, name: Str, request: Request) {
  current = @game else fail Refusal.no_game
  (board, score) = current.preview(name, current.move_for(request))
  @tell(edit tx, name, view.preview(board, score))
}

fn Room.show_words(edit self, edit tx: Tx, name: Str, containing: Str) {
  claimed = if @game_under_way() is some(current) {
    Set.of(current.board.claimed)
  } else {
    Set<Text>()
  }

  unclaimed = @setup.words.all.filter(word => word.contains(containing) and not claimed.has(word))
  @tell(edit tx, name, view.word_list(unclaimed))
}

fn Room.pass(edit self, edit tx: Tx, name: Str) {
  claim if (old self).is_in_order() { @is_in_order() }

  edit current = @game else fail Refusal.no_game
  current.pass(name)
  @announce(edit tx, "{name} passes.")
}

fn Room.show_board(edit self, edit tx: Tx, name: Str) { @tell(edit tx, name, @board_text()) }

// Tells everyone what ended the last turn and how the game stands now, and times the next turn.
fn Room.announce(edit self, edit tx: Tx, news: Text?) {
  claim identical(self, Room { ..old self, outboxes: @outboxes, turn_deadline: @turn_deadline })
  claim @is_timed_fairly()

  @turn_deadline = none
  @update_clock()
  @tell_everyone(
    edit tx,
    if news is some(text) { "{text}\n{@board_text()}" } else { @board_text() },
  )
  tx.wake_all(turn_changed)
}

fn Room.board_text(self) -> Text {
  current = @game else return "No game has started. Type start when everyone is here."
  "{view.picture(current)}\n{view.status(current)}"
}

// The clock only runs in a person's turn, while there's another person to keep waiting.
fn Room.update_clock(edit self) {
  claim identical(self, Room { ..old self, turn_deadline: @turn_deadline })
  claim @is_timed_fairly()
  claim if old @turn_deadline is not none and @turn_deadline is not none {
    @turn_deadline == old @turn_deadline
  }

  is_timed = @people().size > 1
    and @game_under_way() is some(current)
    and current.current_player().level is none
  @turn_deadline = if is_timed {
    @turn_deadline else (Clock.monotonic() + @turn_time)
  } else {
    none
  }
}

fn Room.end_late_turn(edit self, edit tx: Tx, now: MonotonicTime) {
  claim identical(self, Room {
    ..old self,
    outboxes: @outboxes,
    game: @game,
    turn_deadline: @turn_deadline,
  })

  claim if (old self).is_in_order() { @is_in_order() }
  claim @has_same_standing(old self)
  claim if old @turn_deadline is some(deadline) and now >= deadline {
    if (old self).is_persons_turn() and old @game is some(was) {
      @has_ended_turn(old self) and @has_marked(old self, was.players[was.progress.seat].name, true)
    }
  } else {
    identical(self, old self)
  }

  deadline = @turn_deadline else return
  if now < deadline { return }
  edit current = @game else panic("the clock only runs in a game")
  name = current.current_player().name
  current.set_away(name, true)
  @announce(edit tx, "{name} ran out of time, and is skipped until they type a command.")
}

pub fn run_clock() {
  while tasks.sleep(clock_tick) is :woke {
    tasks.isolated(() => shared_state.change(Shared, (state, tx) => {
      now = Clock.monotonic()
      state.end_late_turn(edit tx, now)
      state.end_late_returns(edit tx, now)
    })) catch why {
      Log.line("the deadlines couldn't be checked: {why}")
    }
  }
}
