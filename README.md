# Ferry Across the Soup
A cooperative crossing puzzle for two to five players, served over plain TCP.

    stet build
    tmp/main --listen 127.0.0.1:9000

Each player connects with a line-by-line client, such as `nc 127.0.0.1 9000`. One types
`join miso ann`, another types `join miso bob`, and either types `start`.

## How to play
A pea, a crouton, a dumpling, a carrot, a noodle and a leek have to reach the far rim before the soup
goes cold. The spoon holds two, and may cross empty. Each player is dealt secret conditions about who
can't be left together on the rim that the spoon leaves:

    Turn 1 of 22. The soup is piping hot.
      near \_/--  pea crouton dumpling carrot noodle leek
      far         (nobody)
    Your secret conditions:
      The crouton goes soggy beside the leek unless the carrot is present.
      The dumpling falls apart beside the noodle.
    You're the captain. Type load and one or two passengers, or load nobody.

The captain, who changes every turn, proposes a load. The others answer anonymously, and one no stops
it. Either way that takes a turn. If everybody says yes to a load that breaks a condition, it spills:
nothing moves, and it takes two turns. At the end, your crossing is compared with the shortest one.

| Type | To |
|-|-|
| `join BOWL NAME` | sit down at a bowl, which is made if it's new |
| `start` | begin a crossing with everybody at the bowl |
| `load pea leek`, `load p l`, `load nobody` | propose a load, as captain |
| `yes`, `no`, `y`, `n` | answer a proposal |
| `look` | see the rims, your conditions and what has been refused |
| `help`, `leave`, `quit` | read the rules, get up from the bowl, or hang up |

There are no accounts and no encryption, so anybody who knows a bowl's name can sit at it. Games are
kept in memory, and end when the server stops.

## What's proved
- Every puzzle has a legal crossing that fits in its turn limit.
- A puzzle's shortest crossing is legal, and no legal crossing is shorter.
- A load that breaks a condition, is too large or isn't beside the spoon never sails.
- Everybody but the captain is asked, and the turn doesn't end until each has an answer. The load
  then sails exactly if nobody said no and it breaks no condition, and sailing takes one turn.
- No game uses more turns than its limit.

## What's checked for each puzzle
Every condition rules out a whole crossing that fits in the turn limit and keeps all the other
conditions. The server finds that crossing and checks it, or else throws the puzzle away. It's proved
that no puzzle skips this check, and that each hand has at least two of the puzzle's conditions.

## What's only tested
- That inventing a puzzle ends. It tries until it succeeds, which takes a few milliseconds.
- Reading commands, and putting the game into words, including the shortest crossing as it's printed.
  Whole games are played against a separate, plain solver that knows only what the players are sent.
- That nobody is told who said no, or what another player holds.
- Winning on the last turn, passing the captaincy, and answering for a player who has left.
- Connections: many players at once, slow readers, timeouts and shutdown.

## Where things are
| In src/ | |
|-|-|
| soup.stet | passengers, conditions and trips |
| solver.stet, puzzle.stet | finding the shortest crossing, and inventing puzzles |
| game.stet | turns, proposals and answers |
| bowl.stet, words.stet | who is told what, and in which words |
| command.stet, state.stet, talk.stet, main.stet | the server |
