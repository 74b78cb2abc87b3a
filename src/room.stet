// The state that all connections share: who is here, what each has yet to be sent, and the game.
part room/capacity
part room/inviting
part room/outboxes
part room/presence
part room/reconnecting
part room/starting
part room/thinking
part room/turn_clock
part room/turns

import cores
import rate_limit { Bucket, BucketLimit }
import shared_state { SharedState, Table, Tx, Visitor }
import tasks
import ./command { Command }
import ./computer
import ./game { Game, Level, Progress, Setup, has_no_repeats }
import ./move { Move, Request }
import ./view

const clock_tick = 1s

pub shared port Shared = SharedState<Room>

pub type Room {
  setup: Setup,
  turn_time: TurnTime,
  names: List<Text> = [],                   // in the order that they came
  computers: Map<Text, Level> = Map(),      // those of `names` that the computer plays
  outboxes: Table<Text, Outbox> = Table(),  // for the people
  game: Game? = none,                       // the latest, which may be over
  games_started: Size = 0,
  turn_deadline: MonotonicTime? = none,
  // Those of `names` who have lost their connection, earliest first, and when they leave unless
  // they're back. Until then they count as here, except that `enter` accepts their name.
  return_deadlines: Map<Text, MonotonicTime> = Map(),
}
  // This isn't claimed of every Room, since the private methods each do only part of a change.
  claim every pub method {
    if (old self).is_in_order() { @is_in_order() }
  }
  // No two games have the same number.
  claim every pub method {
    @games_started == old @games_started + Int(@is_playing() and not (old self).is_playing())
  }

spec fn Room.is_playing(self) -> Bool { @game is some(current) and current.progress.ending is none }

spec fn Room.is_in_order(self) -> Bool {
  has_no_repeats(@names)
    and @is_within_capacity()
    and @has_marked_leavers_away()
    and @has_computers_in_order()
    and @is_timed_fairly()
    and @waits_only_for_people()
}

spec fn people_among(names: [Text], computers: Map<Text, Level>) -> Int {
  names.count(name => not computers.has(name))
}

fn Room.new(take setup: Setup, turn_time: TurnTime) -> Room {
  claim result.is_in_order()

  Room { setup, turn_time }
}

fn Room.visit_tables(edit self, edit visitor: Visitor) { @outboxes.visit(edit visitor) }

pub fn new(take setup: Setup, turn_time: TurnTime) -> SharedState<Room> {
  shared_state.new(Room(setup, turn_time), Room.visit_tables)
}

// The latest game, unless it's over.
fn Room.game_under_way(self) -> edit Game? {
  if edit @game is some(latest) and not latest.is_over() { latest } else { none }
}

fn Room.people(self) -> List<Text> {
  claim result.size == people_among(@names, @computers)
  claim result.is_empty() == every name in @names { @computers.has(name) }

  @names.filter(name => not @computers.has(name))
}

// Why the room refuses a command. A game has its own reasons, and view.stet words both kinds.
pub type Refusal =
  | no_game
  | game_under_way
  | name_taken
  | too_many_computers
  | room_full
  | no_such_computer

pub fn Room.obey(edit self, edit tx: Tx, name: Str, command: Command) {
  require @names.has(name), not @computers.has(name)
  claim @has_marked(old self, name, false)
  claim identical(@return_deadlines, old @return_deadlines)

  // A legal move or pass is made. Nothing else that anyone types changes a game that's under way,
  // or buys more time.
  claim if (old self).is_playing() and old @game is some(was) {
    is_own_turn = was.turn_refusal(name) is none
    match command {
      :play(request)
        if is_own_turn
          and was.board.look_up(request) is :found(move)
          and was.move_refusal(move) is none => @has_played(was, name, move)
      :pass if is_own_turn => @has_same_standing(old self) and @has_ended_turn(old self)
      else => @has_same_standing(old self) and @has_same_turn(old self)
    }
  }

  claim if command is :start and (old self).is_in_order() and not (old self).is_playing() {
    @has_started_fairly(old self)
  }

  // Computer players come and go between games, just as they're asked to and there's room for.
  claim match command {
    :invite(guest, level)
      if not (old self).is_playing()
        and not (old @names).has(guest)
        and old @computers.size < 4
        and old @names.size < 32 =>
          @names == old @names + [guest] and @computers.get(guest) == level
    :dismiss(guest) if not (old self).is_playing() and (old @computers).has(guest) =>
      @names == (old @names).filter(other => other != guest) and not @computers.has(guest)
    else => @names == old @names and identical(@computers, old @computers)
  }

  @set_away(edit tx, name, false)  // Any command brings back a player who ran out of time.
  {
    match command {
      :start => @start(edit tx, name)
      :play(request) => @play(edit tx, name, @move_for(name, request))
      :preview(request) => @preview(edit tx, name, request)
      :pass => @pass(edit tx, name)
      :board => @show_board(edit tx, name)
      :words(containing) => @show_words(edit tx, name, containing)
      :help => @tell(edit tx, name, view.help)
      :invite(guest, level) => @invite(edit tx, guest, level, typed_by: name)
      :dismiss(guest) => @dismiss(edit tx, guest, typed_by: name)
      :who => @tell(edit tx, name, view.who(@names, @computers))
      :quit => @tell(edit tx, name, "Goodbye.")  // Their connection then calls `leave`.
    }
  } catch e {
    reason = match e {
      Refusal(refusal) => view.room_refusal(refusal)
      game.Refusal(refusal) => view.game_refusal(refusal)
    }

    @tell(edit tx, name, "Refused: {reason}")
  }
}

fn Room.check_between_games(self) {
  if @game_under_way() is not none { fail Refusal.game_under_way }
}

// Someone who can't move now is told so, whatever words they named.
fn Room.move_for(self, name: Str, request: Request) -> Move {
  current = @game else fail Refusal.no_game
  current.check_turn(name)
  current.move_for(request)
}

fn Room.preview(edit self, edit tx: Tx, name: Str, request: Request) {
  current = @game else fail Refusal.no_game
  (board, score) = current.preview(name, current.move_for(request))
  @tell(edit tx, name, view.preview(board, score))
}

fn Room.show_words(edit self, edit tx: Tx, name: Str, containing: Str) {
  claimed = if @game_under_way() is some(current) {
    Set.of(current.board.claimed)
  } else {
    Set<Text>()
  }

  unclaimed = @setup.words.all.filter(word => word.contains(containing) and not claimed.has(word))
  @tell(edit tx, name, view.word_list(unclaimed))
}

fn Room.show_board(edit self, edit tx: Tx, name: Str) { @tell(edit tx, name, @board_text()) }

fn Room.board_text(self) -> Text {
  current = @game else return "No game has started. Type start when everyone is here."
  "{view.picture(current)}\n{view.status(current)}"
}

pub fn run_clock() {
  while tasks.sleep(clock_tick) is :woke {
    tasks.isolated(() => shared_state.change(Shared, (state, tx) => {
      now = Clock.monotonic()
      state.end_late_turn(edit tx, now)
      state.end_late_returns(edit tx, now)
    })) catch why {
      Log.line("the deadlines couldn't be checked: {why}")
    }
  }
}
