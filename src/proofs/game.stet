// Proves that the crossings which a puzzle promises can be played. The server never calls this.
part of game

pub fn shortest_crossing_wins(puzzle: Puzzle) -> Bool {
  claim succeeds and result

  crossing_wins(puzzle, puzzle.shortest)
}

// A crew wins if it follows a crossing that fits in the turn limit, and answers truthfully.
fn crossing_wins(puzzle: Puzzle, loads: [Group]) -> Bool {
  proved require soup.ends_on_landing(puzzle.conditions, loads) and loads.size <= puzzle.turn_limit
  claim succeeds and result

  var game = Game.new(puzzle)
  for at, load in loads {
    invariant game.sailed == loads[..at] and game.turns_used == at

    proof first_trips_are_legal(puzzle.conditions, loads, at + 1)
    play_legal_trip(edit game, load)
  }

  game.outcome() == :across
}

fn play_legal_trip(edit game: Game, load: Group) {
  proved require game.outcome() is none and game.ballot is none and game.absent.is_empty()
  proved require trip(game.puzzle.conditions, game.position, load) is not none
  claim succeeds
  claim identical(game.puzzle, old game.puzzle) and game.absent.is_empty() and game.ballot is none
  claim game.sailed == old game.sailed + [load] and game.turns_used == old game.turns_used + 1

  left = game.position.after(load).left
  game.propose(game.captain, load)
  for seat in 0..game.puzzle.players {
    invariant game.ballot?.load == load and game.ballot?.has_no == false
    invariant every done in 0..seat { not game.is_waiting_for(done) }

    if game.is_waiting_for(seat) {
      game.answer(seat, soup.is_safe(game.puzzle.hand(seat), left))
    }
  }

  _ = game.settle()
}

proof fn first_trips_are_legal(conditions: [soup.Condition], loads: [Group], trips: Int) {
  require reached_by(conditions, loads) is not none and 0 <= trips <= loads.size
  claim reached_by(conditions, loads[..trips]) is not none

  if trips < loads.size {
    first_trips_are_legal(conditions, loads[..loads.size - 1], trips)
  }
}
