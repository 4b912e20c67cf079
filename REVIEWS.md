# Reviews

## 2027-01-09, at e0b4dc3
**No bug found.**

### What was tried
All of it was against the built server, over real sockets.
- **Puzzles.** 656 games, for every crew size with a plain `start` and every limit from 7 to 60, each won
  on its last turn. A separate solver agreed on the shortest crossing, and that every condition rules
  out a crossing within the limit. No puzzle came up twice.
- **Coming and going.** 600 random evenings of joining, voting, quitting, hanging up and coming back,
  with 301 pauses, went as a separate model of NOTES.md said. Nobody saw another's hand or key during
  a game.
- **Callers at once.** Three different `start`s, eight connections answering for one seat, and a seat
  taken back from a connection with a stuck write and unread moves.
- **Odd text.** Numbers after `start` (signed, full-width, past 64 bits, 248 leading zeros), lines of
  256 to 258 bytes, bytes that aren't UTF-8, HTTP, half-closed connections, and `quit` before a reset.
- **Time, on the real clock.** Returns just before and after a pause's 10 minutes; the 30 minutes of a
  captain, a voter and a stranger, some with half a line typed; and a minute's stuck write.
- **Size.** 10,000 connections, 400 games of 60 turns on the same five connections with no growth in
  memory, 1,000 paused games expiring together, and a restart.

### For the owner to decide
Each of these was seen, and is allowed by README.md or NOTES.md, but could hurt a player.
1. **A stranger can turn off pausing for everybody.** One client made 1,000 paused games in 10 seconds.
   Another crew then hung up, and a moment later a right key got `Sorry: no seat there has that key.`
   Their game was lost, with nothing to say why. The stranger need only repeat this every 10 minutes.
   Should there be a limit for each address?
2. **A watcher costs a crew its pause.** Ann and bob play, somebody joins to watch, and both players'
   connections fail. The game ends at once and their keys are refused. Without the watcher they'd have
   had 10 minutes, and they can't send a watcher away. Should the game pause anyway?
3. **A stranger can choose the crew's limit.** Zed joins ann and bob, types `start 7`, and leaves.
   `start 60` then gets `Sorry: a crossing is already under way.`, so they have to play that game out or
   all get up. Should a crew be able to call a game off?
4. **`start 1` to `start 6` are refused,** though the ticket allows them and the reply to `start 0` asks
   for "a number from 1 to 60". This is the first open question in NOTES.md.
5. **Inventing a puzzle holds up every bowl.** When 2,000 crews of five typed `start 7` at once, a
   newcomer waited 7 seconds for `help`. Only a deliberate flood would do that.
6. **A comma after `start` isn't refused.** `start ,30` and `start 30,` begin a game of 30 turns, and
   `start ,` a plain one. The ticket refuses anything but digits there, and NOTES.md reads a comma as a
   space.
