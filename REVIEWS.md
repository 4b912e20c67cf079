# Reviews

## 2027-01-09, at e0b4dc3
**No bug found.**

### What was tried
All of it was against the built server, over real sockets.
- **Puzzles.** 656 games, for every crew size with a plain `start` and every limit from 7 to 60, each won
  on its last turn. A separate solver agreed on the shortest crossing, and that every condition rules
  out a crossing within the limit. No puzzle came up twice.
- **Coming and going.** 600 random evenings of joining, voting, quitting, hanging up and coming back,
  with 301 pauses, went as a separate model of NOTES.md said. Nobody saw another's hand or key during
  a game.
- **Callers at once.** Three different `start`s, eight connections answering for one seat, and a seat
  taken back from a connection with a stuck write and unread moves.
- **Odd text.** Numbers after `start` (signed, full-width, past 64 bits, 248 leading zeros), lines of
  256 to 258 bytes, bytes that aren't UTF-8, HTTP, half-closed connections, and `quit` before a reset.
- **Time, on the real clock.** Returns just before and after a pause's 10 minutes; the 30 minutes of a
  captain, a voter and a stranger, some with half a line typed; and a minute's stuck write.
- **Size.** 10,000 connections, 400 games of 60 turns on the same five connections with no growth in
  memory, 1,000 paused games expiring together, and a restart.

### For the owner to decide
Each of these was seen, and is allowed by README.md or NOTES.md, but could hurt a player.
1. **A stranger can turn off pausing for everybody.** One client made 1,000 paused games in 10 seconds.
   Another crew then hung up, and a moment later a right key got `Sorry: no seat there has that key.`
   Their game was lost, with nothing to say why. The stranger need only repeat this every 10 minutes.
   Should there be a limit for each address?
2. **A watcher costs a crew its pause.** Ann and bob play, somebody joins to watch, and both players'
   connections fail. The game ends at once and their keys are refused. Without the watcher they'd have
   had 10 minutes, and they can't send a watcher away. Should the game pause anyway?
3. **A stranger can choose the crew's limit.** Zed joins ann and bob, types `start 7`, and leaves.
   `start 60` then gets `Sorry: a crossing is already under way.`, so they have to play that game out or
   all get up. Should a crew be able to call a game off?
4. **`start 1` to `start 6` are refused,** though the ticket allows them and the reply to `start 0` asks
   for "a number from 1 to 60". This is the first open question in NOTES.md.
5. **Inventing a puzzle holds up every bowl.** When 2,000 crews of five typed `start 7` at once, a
   newcomer waited 7 seconds for `help`. Only a deliberate flood would do that.
6. **A comma after `start` isn't refused.** `start ,30` and `start 30,` begin a game of 30 turns, and
   `start ,` a plain one. The ticket refuses anything but digits there, and NOTES.md reads a comma as a
   space.

## 2027-01-09, second review, at e378f6e
**Two small bugs found.** Each breaks a rule in NOTES.md, but somebody typing by hand is unlikely to meet
either.

### Bugs
1. **A `no` or a `quit` is sometimes lost if its sender hangs up straight after it.**
   - *Input.* Ann and bob start, and ann proposes a load that breaks no condition. Eve sends
     `join miso eve`. Within 0.1 ms bob, who has left his prompt unread, sends `no` and closes his socket.
   - *Right answer.* `Somebody said no.` By rule 5 a load never sails if somebody said no, and README.md
     says that an answer that was given stands.
   - *What it did.* In 79 of 500 tries, ann was told `bob is cut off.` and then
     `Everybody said yes. The spoon sails with …`. If bob had read his prompt, it took a burst of ten
     arrivals from eve, and happened in 25 of 500.
   - *With `quit`.* A crew of five each send `quit` and close, without waiting for `Goodbye.` That should
     end the game and every key. In 3 of 1,000 tries the game was paused instead, so `join` was refused,
     and six of those players' keys still worked.
   - It never happened when nobody else was acting, when bob stayed connected or closed only his sending
     side, or when the quits were 1 ms apart.
2. **A silent player can hold up a game for more than 30 minutes.**
   - *Input.* Ann and bob start, and ann types `load pea`. Bob, whose receive buffer is set to 2 KB, sends
     800 lines of `help` in one write of 4 KB. He sends nothing more, and reads 200 bytes a second.
   - *Right answer.* Bob is cut off 30 minutes after that write, and the cook answers. That's rule 11, and
     README.md says the same.
   - *What it did.* He was cut off after 35 minutes. With 5,000 lines and 1,000 bytes a second, ann's `look`
     still said `Waiting for bob.` after 42 minutes, when the trial ended. So it did with an ordinary
     buffer, 40,000 lines and 10,000 bytes a second. With one `help`, he was cut off on time.

### What was tried
All of it was against the built server, over real sockets. The rest went as the documents say.
- **First lines.** 30 of them, whole and a byte at a time: upper case that resembles HTTP, telnet's
  greeting, a byte order mark, bare CRs, tabs, backspaces and letters that aren't ASCII.
- **Loads.** Every one or two short forms, and 500 longer loads, against a separate reading of the rule.
- **Games.** 800, played by crews that only remember refusals and are sometimes careless. The lists in
  `look`, the notes after a spill and the endings were all right. Six games had a hand that rules out
  only crossings that double back, which the owner has allowed.
- **Deals.** 3,000 puzzles showed no clear bias toward a seat or a first load. Even `start 7` for five
  gave 427 different shapes in 1,000, and took 21 ms at most.
- **Floods.** 20 clients sending blank lines, `help`, wrong keys or arrivals delayed a player by 4 ms at
  most. Also 50,000 connections in turn with no growth in memory, wrong keys against 1,000 expired
  games, and two connections piped into each other.
- **Time, on the real clock.** Watchers reading as little as 30 bytes a second, or once a minute, kept
  their places through 35 minutes of play, arrivals and returns. So did waiting players with half a line
  typed, on a full server. A server that was frozen for 31 minutes counted what was typed meanwhile.
- **Starting and stopping.** Bad addresses, IPv6, and SIGTERM and SIGINT during a vote.

### For the owner to decide
These follow on from the six above. Each was seen, and no document rules it out.

7. **A full server doesn't let a player back to their seat.** With room for 63 connections, strangers
   took the free ones by sending a blank line each. Bob's `back` got `The kitchen is full.`, both before
   and after he was cut off. Should a kept seat keep room for a connection?
8. **A stranger can shut a crew out of its bowl.** After ann sits down, 29 quick visits get bob refused for
   a minute. Two connections that start a game and hang up make its name unusable for 10 minutes. Is
   picking another name remedy enough?
9. **A player who never answers can't be removed.** Bob sent a blank line each minute, and three players
   and a watcher were still waiting after 35 minutes. They can only give up the game. Should a move have
   a time limit of its own?
10. **A plain `start` may be much harder for two than for five.** The crews above won 15 of 200 games with
    two players, and 71 of 200 with five (185 with `start 60`). They deduce nothing, so people may do
    better. Should two players get more than ten spare turns?
