// Carries out a command that a member has typed, or tells them why it's refused.
part of room

// Why the room refuses a command. A game has its own reasons, and view.stet words both kinds.
pub type Refusal =
  | no_game
  | game_under_way
  | name_taken
  | too_many_computers
  | room_full
  | no_such_computer

pub fn Room.obey(edit self, edit tx: Tx, name: Str, command: Command) {
  require @names.has(name), not @computers.has(name)
  claim @has_marked(old self, name, false)
  claim identical(@return_deadlines, old @return_deadlines)

  // A legal move or pass is made. Nothing else that anyone types changes a game that's under way,
  // or buys more time.
  claim if (old self).is_playing() and old @game is some(was) {
    is_own_turn = was.turn_refusal(name) is none
    match command {
      :play(request)
        if is_own_turn
          and was.board.look_up(request) is :found(move)
          and was.move_refusal(move) is none => @has_played(was, name, move)
      :pass if is_own_turn => @has_same_standing(old self) and @has_ended_turn(old self)
      else => @has_same_standing(old self) and @has_same_turn(old self)
    }
  }

  claim if command is :start and (old self).is_in_order() and not (old self).is_playing() {
    @has_started_fairly(old self)
  }

  // Computer players come and go between games, just as they're asked to and there's room for.
  claim match command {
    :invite(guest, level)
      if not (old self).is_playing()
        and not (old @names).has(guest)
        and old @computers.size < 4
        and old @names.size < 32 =>
          @names == old @names + [guest] and @computers.get(guest) == level
    :dismiss(guest) if not (old self).is_playing() and (old @computers).has(guest) =>
      @names == (old @names).filter(other => other != guest) and not @computers.has(guest)
    else => @names == old @names and identical(@computers, old @computers)
  }

  @set_away(edit tx, name, false)  // Any command brings back a player who ran out of time.
  {
    match command {
      :start => @start(edit tx, name)
      :play(request) => @play(edit tx, name, @move_for(name, request))
      :preview(request) => @preview(edit tx, name, request)
      :pass => @pass(edit tx, name)
      :board => @show_board(edit tx, name)
      :words(containing) => @show_words(edit tx, name, containing)
      :help => @tell(edit tx, name, view.help)
      :invite(guest, level) => @invite(edit tx, guest, level, typed_by: name)
      :dismiss(guest) => @dismiss(edit tx, guest, typed_by: name)
      :who => @tell(edit tx, name, view.who(@names, @computers))
      :quit => @tell(edit tx, name, "Goodbye.")  // Their connection then calls `leave`.
    }
  } catch e {
    reason = match e {
      Refusal(refusal) => view.room_refusal(refusal)
      game.Refusal(refusal) => view.game_refusal(refusal)
    }

    @tell(edit tx, name, "Refused: {reason}")
  }
}

fn Room.check_between_games(self) {
  if @game_under_way() is not none { fail Refusal.game_under_way }
}

// Someone who can't move now is told so, whatever words they named.
fn Room.move_for(self, name: Str, request: Request) -> Move {
  current = @game else fail Refusal.no_game
  current.check_turn(name)
  current.move_for(request)
}

fn Room.preview(edit self, edit tx: Tx, name: Str, request: Request) {
  current = @game else fail Refusal.no_game
  (board, score) = current.preview(name, current.move_for(request))
  @tell(edit tx, name, view.preview(board, score))
}

fn Room.show_words(edit self, edit tx: Tx, name: Str, containing: Str) {
  claimed = if @game_under_way() is some(current) {
    Set.of(current.board.claimed)
  } else {
    Set<Text>()
  }

  unclaimed = @setup.words.all.filter(word => word.contains(containing) and not claimed.has(word))
  @tell(edit tx, name, view.word_list(unclaimed))
}

fn Room.show_board(edit self, edit tx: Tx, name: Str) { @tell(edit tx, name, @board_text()) }

fn Room.board_text(self) -> Text {
  current = @game else return "No game has started. Type start when everyone is here."
  "{view.picture(current)}\n{view.status(current)}"
}
