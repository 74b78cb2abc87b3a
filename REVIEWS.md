# Reviews

## 2027-01-09, at 3fc74a1
One minor bug, which takes a contrived word list. I found no wrong score, refusal or lost word.

### What I tried, on the built server
- 1,252 games against a computer player, on lists over 2 to 5 letters, compared with a model of my
  own: 270,000 tries, 4,400 moves, with named and numbered pieces, and 7,600 computer turns against
  every plain move. They all agreed.
- Whole games with 300,000 words that were English-like, sorted, rhyming or over a few letters, on
  rings of up to 182. No computer turn took a second.
- Huge and odd numbers, bad bytes, the longest line and name, a last line that's cut short, word
  lists with a byte order mark or CRLF, and turn times from 1s to 9999999h.
- 32 people starting and moving at once, a player who stops reading, floods of commands beside
  someone who's only listening, and leaving and coming back. I didn't wait out the long time limits.

### Bug: a computer player's turn can take 13 to 28 seconds
Input: make this list with bash, and run with `--words list.txt --length 200 --shrink 1`.

    printf '%s\n' aaaaaaa{b..x}aaaaaaa aaaaaaa{b..y}{b..y}{b..y}{b..y} | head -300000 > list.txt

22 people connect, and one types `invite rex` and `start`. They add the list's next 22 words in
turn, each after the one before. The last writes just one letter, which leaves a ring of 184.

    add aaaaaaacaaaaaaa after aaaaaaabaaaaaaa caaaaaaa
    add aaaaaaadaaaaaaa after aaaaaaacaaaaaaa daaaaaaa
    ...
    add aaaaaaawaaaaaaa after aaaaaaavaaaaaaa waaaaaaa
    add aaaaaaaxaaaaaaa after aaaaaaawaaaaaaa x

Right answer: rex moves within 5 seconds. NOTES.md says that a computer player's turn takes under
that "even with 300,000 words and 200 letters".

What it did: `rex plays: add aaaaaaabbbb after 8` came after 13 seconds, or 17 with `invite rex
hard`. With 12 a's in place of 7 in the list's second pattern, it took 19 and 28. `who` was still
answered at once. No list that looked like a language came near the limit.

### For the owner to decide
README.md or NOTES.md allows each of these. I saw each happen, and it could hurt a player.

1. **A stranger can end a game against the computer just by connecting.** ann plays rex alone, with
   no clock, and steps away. eve connects to watch. That starts the clock, which ann isn't told.
   One turn time later ann "is skipped until they type a command", but the game is over too, and her
   next move is refused. A dropped connection also ends such a game, however soon she's back.
2. **A seat goes to whoever gives its name.** ann scores 2 and disconnects, and the next client to
   type `ann` has her seat and score. But while her old connection still looks open, as it can after
   a network drops, she's told `That name is taken.` herself.
3. **`after WORD` can depend on where the ring starts,** which SPEC.md says never matters. This is
   the open question in NOTES.md. As a first move, `add cat after 7 serpentcat` and `add cat after 7
   catserpent` make the same ring, turned. `add toes after serpent oe` then scores 2 on the first,
   and is refused on the second.
4. **One person with two names can win at will.** As ann, `add pen after 7 xxxxxxxxxxxxxxxx` scores
   -16. As bob, `tighten serpent` then scores 16.
5. **32 idle connections from one address shut everyone else out,** with `The room is full.` Each
   may stay silent for two hours, and the host has no command to send them away.

## 2027-01-09, second review, at 00ecfd7
No new bug. The code hasn't changed since the review above, so its slow computer turn is still open.

### What I tried, on the built server
- 299 games among up to five people and their computer players, with `--turn-time 1s` and random
  drops, quits and returns: 2,389 moves and 278 turns that ran out. I replayed one player's text
  against the rules, for whose turn it was, the clock, scores, `Claimed:` and winners. All agreed.
- The real time limits: a minute for a name, a minute without reading, the 3-minute turn, and a line
  left half typed for nearly 4 minutes. I didn't wait out the two hours of silence.
- Ending the game, and stopping the server, in the middle of the slow computer turn above. Neither
  waited for it, and the next game's computer player moved in half a second.
- 200,000 games and 120,000 names on one server, which stayed under 5 MB. A list of 2,000,000 words.
  30 clients flooding `words` with a list of 300,000, which held up neither a person nor a computer.
- Names like `GET`, a client that closes its sending side, coming back at once after `quit`, lists
  in other encodings, and naming every claimed word in one `tighten` (443 bytes at most).

### For the owner to decide
These follow on from the five above. No rule forbids them, but I saw each happen.

6. **A stranger can throw a player on a slow link out of a game, and take their seat.** ann plays
   bob, and reads steadily at 50 KB a second. eve connects, gives a 16-character name and drops, as
   fast as one loop can. Each visit is announced to everyone, so in about 6 seconds ann is dropped,
   with `You fell too far behind.` eve then gives the name `ann`, and has her seat and score. That
   worked 3 times out of 3, and 2 out of 3 at 125 KB a second. Against a computer player, it ends
   the game. Between games, one connection that repeats `invite` and `dismiss` dropped a reader of
   1 MB a second in under a second. This was all on loopback, with the reader slowed on purpose.
7. **A connection that drops for a moment can lose a game between two people.** ann is ahead, and
   passes as a round begins. bob's connection drops in his turn, which counts as a pass at once,
   though he has nearly all his time left. `a whole round went by without a move. ann wins!` He's
   back within a second, and his move is refused.
8. **A word list whose lines end in CR alone loses words with no warning.** It's accepted, but its
   first `#` hides all the rest of the file. With `printf 'cat\rdog\r# more\rowl\rhen\r'` as the
   list, `words` gives `cat dog`.
