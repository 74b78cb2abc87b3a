# Notes

## Open questions about the spec
None.

## Rules that must always hold

### Moves and scores
1. Every claimed word stays readable clockwise, even one that crosses the join.
2. A move that would lose words is refused, and I'm told exactly which ones. A refused move changes
   nothing, and it's still my turn.
3. Rotating the ring never changes whether my move is legal, or what it scores, however I type it.
4. I score the letters that I saved. A word that was already there earns nothing for its overlap,
   and padding the ring costs what taking the padding out saves. Nobody can farm points by loosening
   the ring and tightening it again: while nobody else moves, moves of mine that bring the ring back
   to what it was never gain me points in total.
5. The allowed length shrinks each round, and no move takes the ring past it.
6. Only the player whose turn it is can move, and only a word from the host's list can be claimed,
   once.
7. Naming a word gains me nothing. Each move that I make that way is one that I could have made with
   numbers, for the same score.

### Coming and going
8. Nobody can hold up the rest of us, beyond their turn's clock and the 20 seconds that a lost
   connection is given. That goes for a player who leaves, falls silent or stops reading, and for
   computer players, who don't keep a game going without people for any longer either.
9. The room never holds more than 32, counting computer players, and that never shuts a player out
   of their own game. Until it ends, each player who has left, by `quit` too, still counts among the
   32. Only their name can take that slot, and anyone else who needs it is told the room is full.
10. A dropped connection that's back within 20 seconds costs me only the time that it was gone, and
    never buys me more time.
11. Other people's coming and going never gets me disconnected while I read 50 KB a second.

### Computer players
12. A computer player gets no favours. Each of its moves is one that I could have typed in its seat,
    for the same score, and it only moves in its own turn.
13. A computer player never overlooks a plain move within its level that would score more.

## Other rules that a player would notice

### Starting a game
- The first game's ring is the first word of the list, the second game's is the second, and so on.
  That word counts as claimed, and scores for nobody.
- Everyone in the room at `start` plays, in the order that they came, and each game the next of them
  goes first. If the last game's first player has left, it's the next in that game who's still here.
  Someone who comes later watches.

### The ring
- A word may cross the join, but it can't use a letter twice, so `onion` can't be read on `oni`.
- If the allowed length shrinks below the ring's, nothing is cut off. Until the ring fits, every
  move has to shorten it.
- A tightened ring's two ends aren't overlapped so far that its longest word wouldn't fit.
- After each move the ring is renumbered so that the opening word starts at 1. An add that neither
  writes over nor splits the copy at 1 leaves that copy at 1, in `try` too, and so does `add WORD`
  with no place. After any other move, any copy may be at 1.

### Scores
- A wasteful move scores less than nothing. A player may pad the ring at their own cost, for a
  friend to score.
- A tie is shared, and a finished game's ring and scores don't change.
- A word that a player's own earlier move made appear still counts as already there. Only the move
  that claims a word can score for its overlap.
- A player breaks up a word when it's readable just before their add or tightening, and not just
  after it. A `try` or a refused move breaks up nothing, and a watcher has broken up nothing.
- What a player has broken up lasts through a disconnection. It changes only their own scores, which
  may be less than nothing even in honest play, and never what's legal.
- Adding such a word while it isn't on the ring is announced as `ann adds nest, which they broke up,
  and scores 1.` `try` gives the score for whoever typed it.

### Naming a word
- A word can stand for numbers only as a piece of `tighten` or after `after`, and any run of letters
  from a to z counts as a word there. The numbers are those of its first copy, counting from 1.
- Naming a word that isn't claimed in this game gives `Refused: pen isn't a claimed word.`, for the
  first such word that was typed. That comes after the refusals about the game, the turn and the
  host's list, and before all the others.
- Next comes `Refused: serpent is on the ring more than once. Use a number.`, for `after serpent`,
  in `try` too. Copies that overlap or cross the join count.

### Typing
- Case doesn't matter. A name is 1 to 16 letters or digits, and anything else closes the connection.
  After the name, a mistyped command is only explained.
- A line of over 1,024 bytes closes the connection. That's the line as it's typed, and not the
  numbers that its words stand for.
- `words` shows the first 200 matches in the host's list, sorted.

### Time limits
- A player who runs out of time is skipped until they type a command, which a mistyped line isn't,
  or connect again. The clock doesn't run for someone who's the only person in the room, and no
  command restarts it within a turn.
- A client may be silent for a minute until it has a name. After that it may be silent for two
  hours, or for as long as 32 turns can take if that's longer, even halfway through a line.
- A connection is closed after falling 256 KB or a minute behind in reading.

### Coming and going
- A connection is lost however it ends, other than by `quit`, and so also when the server closes it.
  If it's a player's in a game under way, the others see `bob has lost the connection, and has 20
  seconds to come back.`, and then `bob is here.`, or `bob has left.` within 2 seconds of that time.
  He isn't sent what he missed. Each new drop has its own 20 seconds.
- He counts as here for those 20 seconds even if the game ends meanwhile, so `start` seats him, and
  no computer player can take his name.
- Leaving in your own turn ends it, as a pass would. A name is free again once its owner has gone,
  and a player who has left keeps their score, for whoever next gives that name.
- Each member has their own count of 100 lines a second that say someone is here, has left or has
  lost the connection, computer players included. No other line is left out, and whoever types
  `invite` or `dismiss` always gets its line.

### Computer players
- `invite` is refused if a game is under way, the name is taken, the room has 4 computer players or
  the room is full, in that order. `dismiss` is refused if a game is under way, and then if no
  computer player has the name. A bad name or level is only explained, for either command.
- Of a computer player's best moves, it makes the one that leaves the shorter ring, and then the one
  whose word is earlier in the host's list, with a tightening after every word.
- Everyone sees its move just before the usual announcement, numbered on the ring before the move,
  as in `rex plays: add next 4-5`. A single letter is written `5-5`. A pass has no such line.
- Its turn takes under 5 seconds, even with 300,000 words and 200 letters, and commands are answered
  meanwhile. It isn't timed, it's never away, and the next person's turn gets its full time. If a
  fault stops its search, that's logged, and it passes.
- When every person who's playing is away, the game ends even in a computer player's turn, and
  whoever is watching. A move that it was working out is never made.
