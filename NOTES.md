# Notes

## Rules that must always hold
1. Every puzzle can be solved within its turn limit.
2. Each player holds a condition that rules out some otherwise legal crossing.
3. A load that breaks a condition never sails, and nor does one to which somebody said no. Any other
   sails once everybody has said yes.
4. The reported shortest crossing really is the shortest.
5. Nobody is ever told who said no, or how many did. Nobody is shown another's key, or another's
   conditions while a game is under way, and the ending names no holder.
6. During a game, only a seat's own key gives another connection that seat. Nobody who joins can take a
   kept seat's name or place.
7. A seat never has two connections, and never answers a proposal twice.
8. A player who leaves doesn't hold up the others.
9. A game that isn't paused waits exactly 30 minutes for a move that doesn't come, whatever its player
   sends or reads. Nobody else at its bowl is dropped for taking too long or being quiet.
10. The others can't send a player who keeps reading enough to get them cut off.
11. A whole line that reached the server before its sender hung up counts just as if they had stayed.
12. A short form that could mean two things never becomes a proposal.
13. A game that begins with a chosen limit has exactly that limit, for everybody, until it ends.
14. A refused `start` or `back` changes nothing, and nobody else hears of it.

## Other rules that a player would notice
README.md has the rest.

### Puzzles
- An "otherwise legal crossing" is a whole one, within the turn limit, that breaks this condition and
  no other. It may double back, but it ends the first time that everybody is across.
- Each game gets a new puzzle, drawn at random.
- Two players get three conditions each, and a larger crew gets two each. No two conditions are about
  the same pair of passengers.

### Typing
- Names have 1 to 20 of a-z, 0-9 and -, and no two at a bowl are the same. Upper case is read as lower
  case, in commands too. A comma is read as a space.
- TURNS is a number from 1 to 60, in digits, and may have leading zeros. `start` is refused first for
  having anything else after it, with a hint that offers 7 to 60. It's refused next for coming from
  somebody who isn't at a bowl, is at a game under way or is alone, and last for a limit of under 7.
- `back` is refused first for not having two words after it, then for coming from somebody who is at a
  bowl, then for a wrong key, and last for coming too often. A word that couldn't be a key or a bowl's
  name is just a wrong key.
- A mistyped command, or a load that the spoon can't take, costs no turn.

### Turns
- The first captain is whoever has sat at the bowl longest. The captaincy goes round the bowl, and skips
  those who have left or are away. The last player may finish alone.
- A turn ends as soon as all who are still there have answered.
- A captain may propose a load that breaks their own condition.
- After a spill, each player is told privately which of their own conditions it broke.
- A crew that lands on its last turn wins. A spill on the last turn costs just that turn.
- `look` lists who was left behind by the loads that sailed, and then by those that were refused. Each
  list has a group once, oldest first.

### Seats
- A player who joins during a game takes one of the five places, and watches until the next game.
- A bowl seats at most 30 arrivals in any minute, and asks the rest to try again. A bowl that empties
  is gone unless its game is paused, so the next to join under its name begins a new count.
- A key is 12 random characters of a-z and 0-9, and tells nothing about the puzzle or another key. It
  works until the game ends, or its player types `leave` or `quit`.
- However a player goes, it costs no turn, and a proposal or an answer that they've given stands. Their
  conditions still hold, and the cook answers truthfully for them.
- A seat that's kept is listed as away, and takes one of the five places.
- `back` gives a connection the seat's name, conditions and place in the order, and costs no turn. The
  cook's answers stand, and a captaincy that has passed on isn't returned.
- If the seat still has a connection, that one is closed, and nothing more that it sends counts. This
  is no departure, so a move that was awaited is awaited from the new connection.
- A seat can be taken back five times in any minute, and each game counts afresh. Returns aren't
  arrivals, and neither limit affects the other.

### Pauses
- A game is paused if the bowl's last connection goes while a seat is kept, even its own. Nobody can
  join during the pause, and if it runs out, the bowl is gone.
- If only watchers remain, they hear who was cut off before `The crew has gone.`
- Whoever comes back first to a paused game is sent just what they would have been if they had come
  back before the last connection went: the game as it stood, and then that departure and what came of
  it. If that connection was their own, there's no departure.

### Time
- A game waits for a captain who has yet to propose, and for those who have yet to answer. Other
  people's typing, coming and going doesn't restart a wait.
- The last connected player gets a fresh 30 minutes by hanging up and coming back, since that pauses
  the game and resumes it.
- Outside a game, the 30 quiet minutes count from a client's last byte, or from the end of the last
  game that they were playing or watching, whichever is later. A game that its crew abandons has ended
  for its watchers. One that ends after somebody has left doesn't count for them. Any byte will do,
  even a blank line.

### Connections
- A connection is closed at a line of over 256 bytes, when it falls more than 48 KB behind in reading,
  or when a write to it has been stuck for a minute.
- Nothing is read while a write is held up, so a move that's sent behind many other lines may come too
  late. A player whose time runs out during such a write gets no goodbye.
- When a client closes or resets its connection, its whole lines count in order, before it's cut off.
  Half a line doesn't, nor does anything after `quit`. When the server ends a connection, lines that it
  hasn't got to are lost.
- A client that closes only its sending side still has to read its replies.
