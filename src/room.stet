// The state that all connections share: who is here, what each has yet to be sent, and the game.
// Each of its concerns is a part, in room/.
part room/capacity
part room/commands
part room/inviting
part room/outboxes
part room/presence
part room/reconnecting
part room/starting
part room/thinking
part room/turn_clock
part room/turns

import cores
import rate_limit { Bucket, BucketLimit }
import shared_state { SharedState, Table, Tx, Visitor }
import tasks
import ./command { Command }
import ./computer
import ./game { Game, Level, Progress, Setup, has_no_repeats }
import ./move { Move, Request }
import ./view

const clock_tick = 1s

pub shared port Shared = SharedState<Room>

pub type Room {
  setup: Setup,
  turn_time: TurnTime,
  names: List<Text> = [],                   // in the order that they came
  computers: Map<Text, Level> = Map(),      // those of `names` that the computer plays
  outboxes: Table<Text, Outbox> = Table(),  // for the people
  game: Game? = none,                       // the latest, which may be over
  games_started: Size = 0,
  turn_deadline: MonotonicTime? = none,
  // Those of `names` who have lost their connection, earliest first, and when they leave unless
  // they're back. Until then they count as here, except that `enter` accepts their name.
  return_deadlines: Map<Text, MonotonicTime> = Map(),
}
  // This isn't claimed of every Room, since the private methods each do only part of a change.
  claim every pub method {
    if (old self).is_in_order() { @is_in_order() }
  }
  // No two games have the same number.
  claim every pub method {
    @games_started == old @games_started + Int(@is_playing() and not (old self).is_playing())
  }

pub fn new(take setup: Setup, turn_time: TurnTime) -> SharedState<Room> {
  shared_state.new(Room(setup, turn_time), Room.visit_tables)
}

fn Room.new(take setup: Setup, turn_time: TurnTime) -> Room {
  claim result.is_in_order()

  Room { setup, turn_time }
}

fn Room.visit_tables(edit self, edit visitor: Visitor) { @outboxes.visit(edit visitor) }

fn Room.people(self) -> List<Text> {
  claim result.size == people_among(@names, @computers)
  claim result.is_empty() == every name in @names { @computers.has(name) }

  @names.filter(name => not @computers.has(name))
}

// The latest game, unless it's over.
fn Room.game_under_way(self) -> edit Game? {
  if edit @game is some(latest) and not latest.is_over() { latest } else { none }
}

// Ends the turns, and the waits for lost connections, whose time is up.
pub fn run_clock() {
  while tasks.sleep(clock_tick) is :woke {
    tasks.isolated(() => shared_state.change(Shared, (state, tx) => {
      now = Clock.monotonic()
      state.end_late_turn(edit tx, now)
      state.end_late_returns(edit tx, now)
    })) catch why {
      Log.line("the deadlines couldn't be checked: {why}")
    }
  }
}

// What holds between changes. Each rule is in the part that has the code for it.
spec fn Room.is_in_order(self) -> Bool {
  has_no_repeats(@names)
    and @is_within_capacity()
    and @has_marked_leavers_away()
    and @has_computers_in_order()
    and @is_timed_fairly()
    and @waits_only_for_people()
}

spec fn Room.is_playing(self) -> Bool { @game is some(current) and current.progress.ending is none }

spec fn people_among(names: [Text], computers: Map<Text, Level>) -> Int {
  names.count(name => not computers.has(name))
}
