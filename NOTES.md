# Notes

## Rules that must always hold
1. Every puzzle can be solved within its turn limit.
2. Each player holds a condition that rules out some otherwise legal crossing.
3. A load that breaks a condition never sails.
4. The reported shortest crossing really is the shortest.
5. A load sails if it breaks no condition and everybody said yes, and never if somebody said no.
6. Nobody is ever told who said no. Nobody is shown another's conditions while a game is under way,
   and the ending names no holder.
7. A player who leaves doesn't hold up the others.
8. The others can't send a player who keeps reading enough to get them cut off.
9. A short form that could mean two things never becomes a proposal.
10. While a game is under way, nobody at its bowl is dropped for silence unless it's waiting for them.
11. A game that isn't paused waits 30 minutes at most for any one move, whatever its player does.
12. During a game, only a seat's own key gives another connection that seat or its conditions, and
    nobody is shown another's key.
13. A seat never has two connections, and never answers a proposal twice.
14. Nobody who joins can take a kept seat's name or place.
15. A game that begins with a chosen limit has exactly that limit, for everybody, until it ends.
16. A refused `start` changes nothing, and nobody else hears of it.
17. A whole line that reached the server before its sender hung up counts just as if they had stayed.
18. Nobody is dropped for not moving until the game has waited a full 30 minutes for that move.

## Other rules that a player would notice
- Only the rim that the spoon has just left is judged. Passengers in the spoon, or on the rim where it
  rests, come to no harm.
- An "otherwise legal crossing" is a whole one, within the turn limit, that breaks this condition and
  no other. It ends the first time that everybody is across. One that doubles back is still a
  crossing, so a puzzle is kept even if a hand rules out no other kind.
- Two players get three conditions each, and a larger crew gets two each. No two conditions are about
  the same pair of passengers.
- After a plain `start`, the turn limit is the length of the shortest crossing, plus five turns for each
  player. After `start TURNS` it's TURNS, for that game only, and the puzzle is invented to keep rules 1
  and 2 within it.
- TURNS is a number from 1 to 60, in digits, and may have leading zeros. `start` is refused first for
  having anything else after it, then for coming from somebody who isn't at a bowl, is at a game under
  way or is alone, and last for a limit of under 7. So `start 1` to `start 6` are always refused, and
  the hint after a slip offers 7 to 60.
- The shortest crossing always takes more than the five trips that it would with no conditions.
- Each game gets a new puzzle, drawn at random.
- The first captain is whoever has sat at the bowl longest.
- A load that breaks a condition spills if everybody says yes. That costs two turns, and a no costs
  one.
- A crew that lands on its last turn wins. A spill on the last turn costs just that turn.
- A mistyped command, or a load that the spoon can't take, costs no turn. An answer can't be changed.
- Players hear only whether anybody said no, and not how many did.
- A captain may propose a load that breaks their own condition, and it's treated like any other.
- After a spill, each player is told privately which of their own conditions it broke.
- The end of a game shows all the conditions, even to a crew of two.
- When a player leaves or hangs up, their conditions still hold, and the server answers truthfully for
  them. They're skipped as captain while they're away. The last player may finish alone.
- Each of the crew gets a key as a game starts, and `look` repeats it. It's 12 random characters of a-z
  and 0-9, and tells nothing about the puzzle or another key. It works until the game ends, or its
  player types `leave` or `quit`.
- If a crew member's connection ends in any other way, their seat is kept until the game ends. It's
  listed as away, takes one of the five places, and nobody can join under its name.
- `back BOWL KEY` gives a connection that seat, with its name, conditions and place in the order. It
  costs no turn and restarts nobody else's wait. The cook's answers stand, and a captaincy that has
  passed on isn't returned.
- If the seat still has a connection, that one is closed, and nothing more that it sends counts. This
  is no departure, so a move that was awaited is awaited from the new connection, in the time
  that's left.
- A seat can be taken back five times in any minute, and each game counts afresh. Returns aren't
  arrivals, and neither limit affects the other.
- `back` is refused first for not having two words after it, then for coming from somebody who is at a
  bowl, then for a wrong key, and last for coming too often. A word that couldn't be a key or a bowl's
  name is just a wrong key. A refusal changes nothing, and nobody else hears of it.
- If a bowl's last connection goes while a seat is kept, even its own, the game is paused for 10
  minutes, and nobody can join. After that the bowl is gone. At most 1,000 games are paused at once,
  and any further one ends. So does a game at which only watchers remain, and they hear who was cut off
  before `The crew has gone.`
- Whoever comes back first to a paused game is sent just what they would have been if they had come
  back before the last connection went: the game as it stood, and then that departure and what came of
  it. If that connection was their own, there's no departure.
- `look` lists who was left behind by the loads that sailed, and then by those that were refused. Each
  list has a group once, oldest first.
- A player who joins during a game takes one of the five places, and watches until the next game.
- A bowl has no password. Anybody who knows its name can take its free places, use up its arrivals or
  start a game.
- A bowl seats at most 30 arrivals in any minute, and asks the rest to try again. A bowl that empties
  is gone unless its game is paused, so the next to join under its name begins a new count.
- A game waits for a captain who has yet to propose, and for those who have yet to answer. Other
  people's typing, coming and going doesn't restart a wait. A player whose time runs out while a write
  to them is held up gets no goodbye.
- Anybody who isn't at a game under way is dropped 30 minutes after their last byte, or after the end
  of the last game that they were playing or watching, whichever is later. A game that its crew
  abandons has ended for its watchers. One that ends after somebody has left doesn't count for them.
  Any byte will do, even a blank line.
- A client may fall 48 KB behind in reading. That's more than a crew can send a watcher in a minute,
  which is some 40 KB if they rush through 60 turns.
- A connection is also closed at a line of over 256 bytes, when it falls further behind, or when a
  write to it has been stuck for a minute. Nothing is read while a write is held up, so a move that's
  sent behind many other lines may come too late.
- When a client closes or resets its connection, its whole lines count, in order, before it's cut off.
  Half a line doesn't, nor does anything after `quit`. When the server ends a connection, lines that it
  hasn't got to are lost. A client that closes only its sending side still has to read its replies.
- Names have 1 to 20 of a-z, 0-9 and -. Upper case is read as lower case, in commands too. A comma
  is read as a space.
