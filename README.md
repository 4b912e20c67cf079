# Ferry Across the Soup
Ferry Across the Soup is a cooperative puzzle for two to five players. This program is its server, which
players reach over TCP with any line-by-line client, such as `nc`.

A pea, a crouton, a dumpling, a carrot, a noodle and a leek have to cross a bowl in one spoon before the
soup goes cold. Some of them can't be left together, and each player secretly knows a few of the reasons
why. The crew has to find a way across by proposing loads, and answering yes or no. The server invents
and solves a new puzzle for each game.

## A first turn
Build the server and start it. It prints `listening on 127.0.0.1:9000`, and runs until you press Ctrl-C.

    stet build
    tmp/main --listen 127.0.0.1:9000

Ann and bob each open another terminal, and connect:

    nc 127.0.0.1 9000

They then type these lines, in this order. Miso is the name that they've agreed on for their bowl.

| Who | Types |
|-|-|
| ann | `join miso ann` |
| bob | `join miso bob` |
| ann | `start` |
| ann | `load pea leek` |
| bob | `no` |

This is ann's screen, with her own lines among the server's:

    Welcome to Ferry Across the Soup. Type join BOWL NAME to sit down, or help.
    join miso ann
    ann sits down. At this bowl: ann.
    When everybody is here, type start.
    bob sits down. At this bowl: ann, bob.
    start

    ann starts a crossing. Get everybody to the far rim before the soup is cold.

    Turn 1 of 17. The soup is piping hot.
      near \_/--  pea crouton dumpling carrot noodle leek
      far         (nobody)
    Your secret conditions:
      The dumpling falls apart beside the noodle.
      The leek wilts beside the noodle.
      The dumpling falls apart beside the pea unless the carrot is present.
    If you're cut off, connect again and type: back miso 06ym2cy6kwrb
    You're the captain. Type load and one or two passengers, or load nobody.
    load pea leek

    ann proposes a load.
    The spoon would carry the pea and the leek to the far rim.
    That would leave the crouton, the dumpling, the carrot and the noodle behind.
    Waiting for bob.
    Somebody said no. The spoon stays where it is.

    Turn 2 of 17. The soup is piping hot.
      near \_/--  pea crouton dumpling carrot noodle leek
      far         (nobody)
    The captain is bob.

The three conditions vary with the puzzle, and so does the limit of 17 in the two `Turn` lines. The key
after `back miso` is new in every game. Everything else is always as shown. Bob sees three conditions of
his own, and is asked `May it sail? Type yes or no.` before he answers.

## How to play
The spoon holds two, and may cross empty. A condition applies only to the passengers on the rim that the
spoon has just left.

The captain, who changes every turn, proposes a load. The others answer anonymously, and one no stops
it. Either way that takes a turn. If everybody says yes to a load that breaks a condition, it spills:
nothing moves, and it takes two turns. At the end, everybody is shown all the conditions, and your
crossing is compared with the shortest one.

| Type | To |
|-|-|
| `join BOWL NAME` | sit down at a bowl, which is made if it's new |
| `start`, `start 30` | begin a crossing with everybody at the bowl, with your own turn limit if you like |
| `load pea leek`, `load p l`, `load nobody` | propose a load, as captain |
| `yes`, `no`, `y`, `n` | answer a proposal |
| `look` | see the rims, your conditions and key, and what has sailed or been refused |
| `back BOWL KEY` | take your seat back, from a new connection |
| `help`, `leave`, `quit` | read the rules, get up from the bowl, or hang up |

A plain `start` allows as many turns as the shortest crossing takes, plus five for each player.
`start TURNS` sets the limit for that game, up to 60, and the puzzle is invented to fit it. No puzzle
takes fewer than seven trips, so a limit of under 7 is refused.

A name in a load can be cut short. When `load` has just one word after it, that may be short for
`nobody` too, so `load noo` is the noodle and `load nob` is the empty spoon. With more words, only
passengers count, as in `load p n`. A short form that fits two names, such as `load no` or
`load pea c`, is refused at no cost in turns. The reply names both, for the first such word.

### Taking your time, and coming back
A game waits 30 minutes for a move, from when it began to wait for it. Nothing else that you send or
read adds to that, nor does taking your seat over from another connection. Then you're told
`You took too long to move. Goodbye.`, if you've kept up with reading, and are dropped. The others go
on. When a paused game resumes, whoever it's then waiting for gets a full 30 minutes. Those who are
waiting or watching can stay quiet for as long as the game lasts. Outside a game, a connection is
closed after 30 quiet minutes.

If you're dropped or your connection fails, your seat is kept until the game ends, and the cook (the
server) answers for you. Connect again and type `back` with the key that you were shown, even if the
server hasn't noticed yet. `leave` and `quit` give the seat up. If everybody is gone, the game is
paused for 10 minutes. But it ends at once if only watchers remain, or if the server already has 1,000
paused games.

## Before you open a server to others
**The server isn't built to withstand deliberate abuse.** A stranger can use up the paused games, keep a
crew out of a bowl's name, slow everybody with a flood of starts, or fill the server, which then refuses
even `back`.

There are no accounts, passwords or encryption. Anybody who knows a bowl's name can sit at it and start a
game, and anybody who sees your key can take your seat. If your crew wants privacy, pick a name that's
hard to guess. Games are kept in memory, and end when the server stops.

## What's proved, and what's only tested
SPEC.md makes four promises.

1. **Every puzzle can be solved within its turn limit.** It's proved that a crew wins if it stays,
   follows the shortest crossing and answers truthfully. A puzzle that doesn't fit is thrown away.
2. **Each player holds a condition that rules out some otherwise legal crossing.** This is checked for
   each puzzle: the server finds such a crossing for every condition, or throws the puzzle away. It's
   proved that the check means this, that no puzzle skips it, and that every hand has conditions.
3. **A load that breaks a condition never sails.** This is proved of every game.
4. **The reported shortest crossing really is the shortest.** It's proved that the crossing is legal, and
   that no legal one is shorter. Printing it is only tested.

These are proved too, of one game or one bowl:
- **Turns.** A load sails exactly if nobody said no and it breaks no condition. A game keeps the limit
  that it began with, which is the chosen one if there was one, and never runs past it.
- **Seats.** Unless it's paused, a game waits only for players who are connected. A seat that's kept has
  its name and key while the game lasts, and only that key takes it back.
- **Time.** A bowl sets a deadline of 30 minutes for just the players whom its game is waiting for. Only
  a new move, or the end of a pause, sets it afresh.
- **Secrets.** If two players answer one after the other and either says no, everybody is sent the same
  as if both had. A player's view of the game depends only on what's public and on their own hand and
  key. But what's public, such as the turn limit and which loads were refused, does depend on the
  conditions. And a small crew can reason by elimination: with two, the captain knows who said no.

`stet prove --list-claims` lists every claim. The rest is only tested, including these things that the
proofs rely on:
- What you type reaches the game as you meant it, and what you're sent is worded correctly, is meant for
  you and gives no secret away. Random games are compared with a separate, plain referee. How long a
  reply takes isn't checked.
- The server acts on a bowl's deadlines, and keeps a paused game for its 10 minutes. A plain timekeeper
  says when each client should be dropped.
- Inventing a puzzle ends, puzzles vary, and each of the crew is dealt a different key.
- Connections behave as NOTES.md says. A player's last lines count after a hang-up only on a system that
  keeps what arrived before a reset, as Linux does.

To run all the checks, type `stet prove --thorough` and then `stet test --thorough --scripts`.

## Where things are
| In src/ | |
|-|-|
| soup.stet | passengers, conditions and trips |
| solver.stet, puzzle.stet | finding the shortest crossing, and inventing puzzles |
| limit_check.stet | a quick test of whether conditions suit a chosen turn limit |
| game.stet | turns, proposals and answers |
| bowl.stet | the players around one game, with its parts in bowl/ |
| bowl/seats.stet, bowl/turns.stet | coming and going, and starting and playing a game |
| bowl/deadlines.stet, bowl/views.stet | the 30 minutes, and who is shown what |
| bowl/terms.stet | the spec functions that the bowl's claims use |
| words.stet | all that the server says |
| seat_key.stet | the keys that take seats back |
| command.stet, state.stet, talk.stet, main.stet | reading commands, the shared state, one connection, and starting up |
| proofs/ | lemmas for the search, and the proofs that a puzzle can be won and that secrets are kept |
| main.tests, scenes/ | tests of the whole server on a simulated network and clock, by subject |
| model.tests, referee.tests, scenes/timekeeper.tests | the plain solver, referee and timekeeper, which share no code with the server |

Each other .tests file tests the module of the same name. Outside src/, test/run.stet checks the built
server over real sockets, and proofs/found/ keeps the proofs that took a long search.
