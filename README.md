# Ferry Across the Soup
A cooperative crossing puzzle for two to five players, served over plain TCP.

    stet build
    tmp/main --listen 127.0.0.1:9000

Each player connects with a line-by-line client, such as `nc 127.0.0.1 9000`. One types
`join miso ann`, another types `join miso bob`, and either types `start`.

**The server isn't built to withstand deliberate abuse.** A stranger can use up the paused games, keep a
crew out of a bowl's name, slow everybody with a flood of starts, or fill the server, which then refuses
even `back`.

## How to play
A pea, a crouton, a dumpling, a carrot, a noodle and a leek have to reach the far rim before the soup
goes cold. The spoon holds two, and may cross empty. Each player is dealt secret conditions about who
can't be left together on the rim that the spoon leaves:

    Turn 1 of 22. The soup is piping hot.
      near \_/--  pea crouton dumpling carrot noodle leek
      far         (nobody)
    Your secret conditions:
      The crouton goes soggy beside the leek unless the carrot is present.
      The dumpling falls apart beside the noodle.
    If you're cut off, connect again and type: back miso 0k3x9q2mzt7a
    You're the captain. Type load and one or two passengers, or load nobody.

The captain, who changes every turn, proposes a load. The others answer anonymously, and one no stops
it. Either way that takes a turn. If everybody says yes to a load that breaks a condition, it spills:
nothing moves, and it takes two turns. At the end, your crossing is compared with the shortest one.

| Type | To |
|-|-|
| `join BOWL NAME` | sit down at a bowl, which is made if it's new |
| `start`, `start 30` | begin a crossing with everybody at the bowl, with your own turn limit if you like |
| `load pea leek`, `load p l`, `load nobody` | propose a load, as captain |
| `yes`, `no`, `y`, `n` | answer a proposal |
| `look` | see the rims, your conditions and key, and what has sailed or been refused |
| `back BOWL KEY` | take your seat back, from a new connection |
| `help`, `leave`, `quit` | read the rules, get up from the bowl, or hang up |

A plain `start` allows as many turns as the shortest crossing takes, plus five for each player.
`start TURNS` sets the limit for that game, up to 60, and the puzzle is invented to fit it. No puzzle
takes fewer than seven trips, so a limit of under 7 is refused.

A name in a load can be cut short. When `load` has just one word after it, that may be short for
`nobody` too, so `load noo` is the noodle and `load nob` is the empty spoon. With more words, only
passengers count, as in `load p n`. A short form that fits two names, such as `load no` or
`load pea c`, is refused at no cost in turns. The reply names both, for the first such word.

A game waits 30 minutes for a move, from when it began to wait for it. Nothing else that you send or
read adds to that, nor does taking your seat over from another connection. Then you're told
`You took too long to move. Goodbye.`, if you've kept up with reading, and are dropped. The others go
on. When a paused game resumes, whoever it's then waiting for gets a full 30 minutes. Those who are
waiting or watching can stay quiet for as long as the game lasts. Outside a game, a connection is
closed after 30 quiet minutes.

If you're dropped or your connection fails, your seat is kept until the game ends, and the cook (the
server) answers for you. Connect again and type `back` with the key that you were shown, even if the
server hasn't noticed yet. `leave` and `quit` give the seat up. If everybody is gone, the game is
paused for 10 minutes. But it ends at once if only watchers remain, or if the server already has 1,000
paused games.

There are no accounts, passwords or encryption, so anybody who knows a bowl's name can sit at it, and
anybody who sees your key can take your seat. If your crew wants privacy, pick a name that's hard to
guess. Games are kept in memory, and end when the server stops.

## What's proved
The proofs are about one load, one puzzle, one game or one bowl. The rules below rely on three things
that are only tested: that what you type reaches the game as you meant it, that what you're sent is
worded correctly and meant for you, and that the server acts on a bowl's deadlines.

**Puzzles**
- Every puzzle can be won. A crew that stays, follows its shortest crossing and answers truthfully
  lands within the turn limit, even one that it chose.
- A puzzle's shortest crossing is legal, and no legal crossing is shorter.
- Each hand has at least two of the puzzle's conditions, and a load keeps all the conditions exactly
  if it keeps those of every hand.

**Starting**
- The word for TURNS is accepted exactly if it's all digits and from 1 to 60, and is read as that
  number.
- A bowl refuses to start exactly if a game is under way, it has fewer than two players, or the limit
  is under 7. That leaves the bowl just as it was.
- A game begins with the limit that was chosen, or else with its shortest crossing's length plus five
  turns for each player. No move, arrival, departure or return changes it while the game lasts.

**Turns**
- The words of a load are never accepted if one of them could mean two things.
- A load that breaks a condition, is too large or isn't beside the spoon never sails.
- A proposal is put to the vote exactly if it's the captain's, no other is open and the spoon can take
  it. An answer is accepted exactly if it's awaited. Neither depends on anybody's conditions.
- Everybody but the captain is asked, and the turn ends as soon as all who are still there have
  answered. The load then sails exactly if nobody said no and it breaks no condition.
- A spill takes two turns if two are left, and any other proposal takes one. No game uses more turns
  than its limit, and a crew that lands on the last one has won.
- The captaincy goes round the bowl, and passes over just those who have left or are away.

**Coming and going**
- A game under way is always waiting for somebody. Unless it's paused, that's only for players who are
  connected.
- Sitting down doesn't change a game under way. After somebody leaves, those of the crew who are still
  connected carry on from where they were, unless a vote has nobody left to wait for and so ends.
- Leaving costs no turn, and a proposal or an answer that was given stands. The cook says no for an
  absent player exactly if the load breaks a condition in their hand.
- While a bowl lasts, no move, departure or return resets its count toward the limit of 30 arrivals a
  minute.

**Coming back**
- While a game lasts, each of its crew keeps their name, seat and key, unless they leave for good. Then
  they have no key, and nor do watchers or anybody at a bowl with no game.
- Kept seats count among the five places, and no two at a bowl share a name. Somebody who joins gets
  no hand or key until the next game, and displaces nobody.
- A wrong key is refused, and a seat's own key is refused only for coming back too often. A refusal
  leaves the game, the seats and their connections as they were.
- Whoever comes back becomes the player who has that key. That player's old connection is no longer at
  the bowl, and everybody else's still is. No seat has two connections.
- A return changes no turn, proposal, answer or captaincy. But if the game is paused and somebody else
  was the last to go, it then carries on without them. What that changes is only tested.
- A bowl pauses its game, just as it stands, exactly if its last connection goes while a seat is kept.
  The pause is set to end 10 minutes later, and nobody can join during it. That the server keeps the
  game until then is only tested, and it doesn't if 1,000 others are already paused.

**Time**
- While a game is under way, its bowl sets a deadline for just the players whom it's waiting for.
  That's 30 minutes after the wait began. With no game, everybody at the bowl has one, which counts
  from their last byte or the end of the last game.
- A wait begins exactly when a new proposal or a new load's answers fall due, or a paused game resumes.
  No other command, arrival, departure or return restarts it, even the awaited player's own. The end of
  a game gives everybody their 30 quiet minutes in full.

**Secrets**
- If two players answer one after the other and either says no, everybody is sent the same as if both
  had, and the bowl is left the same.
- A player's view of the game, their prompt and their report of a given verdict don't depend on
  anybody else's conditions, or on whether a no has been heard so far. What is public, such as the
  turn limit and which loads sailed or were refused, does depend on the conditions.
- A player's view of the game doesn't depend on anybody else's key.
- The ending is the same however the conditions were dealt, given the same shortest crossing.
- The random numbers for a puzzle are seeded with eight fresh bytes from the system. Drawing a key
  asks the system afresh for one of 36^12 numbers.

None of this stops a small crew from reasoning by elimination. With two players, the captain knows who
said no, and the ending shows the other's hand. With three, whoever said yes knows who said no.

## What's checked for each puzzle
Every condition rules out a whole crossing that a crew could otherwise play: it fits in the turn
limit, keeps all the other conditions, and ends the first time that everybody is across. The server
finds that crossing and checks it, or else throws the puzzle away. It's proved that the check means
this, and that no puzzle skips it. Likewise it throws away a puzzle that takes only five trips.

## What's only tested
- That inventing a puzzle ends. It tries until it succeeds, which takes a few milliseconds. The
  quick test that guides it toward a chosen limit is compared with a plain search, and every crew size
  is tried with every limit.
- That puzzles vary, that each condition is about its own pair, and that no two hands share one.
- Reading commands, passing each to the game as its player meant it, and putting the game into words,
  including the turn limit and the shortest crossing as they're printed, and that only its sender
  hears of a refused command. Whole games are played at random, with players coming and going, and all
  that's sent is compared with what a separate, plain referee expects.
- That each message goes to the right player, and that nothing else gives a secret away, such as the
  reason for a refusal or the choice of shortest crossing. Whole games are played with the other hands
  dealt two ways, and whole turns with different players saying no. How long a reply takes isn't
  checked.
- That a connection notes each byte, and is closed at its deadline and no sooner. Clients type, wait,
  come and go at random, and a plain timekeeper says the minute at which each should be dropped. An
  awaited player also sends bursts, reads at various paces and takes their seat over.
- Keys: that each of the crew is dealt a different one, how they're written and read, and that no
  message has another player's.
- That a paused game is kept for 10 minutes and then forgotten, and that at most 1,000 are paused at once.
- That every whole line counts, in order, when its sender hangs up with replies unread. Random bursts
  are compared with the referee, and the built server gets lines and resets together over real sockets.
  This needs a system that keeps what arrived before a reset, as Linux does.
- Connections: that one which ends, falls silent or stops reading counts as cut off, that one whose
  seat is taken back is closed and ignored, many players at once, and shutdown. Also the limits on how
  fast players arrive and come back, and that the others can't send a player who keeps reading enough
  to get them cut off.

## Where things are
| In src/ | |
|-|-|
| soup.stet | passengers, conditions and trips |
| solver.stet, puzzle.stet | finding the shortest crossing, and inventing puzzles |
| limit_check.stet | a quick test of whether conditions suit a chosen turn limit |
| game.stet | turns, proposals and answers |
| bowl.stet, words.stet | who is told what, and in which words |
| seat_key.stet | the keys that take seats back |
| command.stet, state.stet, talk.stet, main.stet | the server |
| proofs/ | lemmas for the search, and the proofs that a puzzle can be won and that secrets are kept |
| model.tests, referee.tests | the plain solver and referee, which share no code with the server |
