// The terms that the bowl's claims are written in. They never run. Some look like the code that
// they check, and have to stay separate from it, or one slip would change both.
part of bowl

// Seats

spec fn are_distinct(players: [Player]) -> Bool {
  every at, player in players {
    every other in players[..at] {
      other.name != player.name and (other.id is none or other.id != player.id)
    }
  }
}

// No seat has two players, and one has none only if the cook is answering for it.
spec fn are_seated(players: [Player], game: Game) -> Bool {
  every seat in 0..game.puzzle.players {
    game.absent.has(seat) or any player in players { player.seat == seat }
  }
    and every at, player in players {
      if player.seat is some(seat) {
        0 <= seat < game.puzzle.players and every other in players[..at] { other.seat != seat }
      }
    }
}

// Only the crew of a game under way have keys, and only those whom the cook answers for have no
// connection.
spec fn is_in_order(player: Player, current: Game?) -> Bool {
  (player.key is none) == (player.seat is none)
    and (current is not none or player.seat is none)
    and (player.id is none) == is_absent(player, current)
}

// The game still counts on this player, who may have lost their connection. They have a key unless
// they're going for good.
spec fn is_on_the_way_out(
  players: [Player],
  current: Game?,
  place: Int,
  departure: Departure,
) -> Bool {
  0 <= place < players.size
    and not is_absent(players[place], current)
    and (players[place].key is none) == (departure is :for_good)
    and (players[place].key is none or (players[place].seat is not none and current is not none))
    and every at, player in players { at == place or is_in_order(player, current) }
}

spec fn is_absent(player: Player, current: Game?) -> Bool {
  current is some(game) and player.seat is some(seat) and game.absent.has(seat)
}

spec fn is_same_seat(a: Player, b: Player) -> Bool {
  a.name == b.name and a.seat == b.seat and a.key == b.key
}

spec fn keeps_connection(player: Player, after: [Player]) -> Bool {
  player.id is none or any same in after { same.id == player.id and same.name == player.name }
}

spec fn has_same_seats(a: [Player], b: [Player]) -> Bool {
  a.size == b.size and every at, player in a { is_same_seat(player, b[at]) }
}

// The game

spec fn awaits_a_move(game: Game) -> Bool {
  game.outcome() is none
    and if game.ballot is some(ballot) {
      not ballot.waiting_for.is_empty()
        and every seat in ballot.waiting_for { not game.absent.has(seat) }
    } else {
      not game.absent.has(game.captain)
    }
}

// Whether any of the crew but the mover is here and, if there's a vote, has yet to answer.
spec fn has_crew_to_move(game: Game, mover: Seat?) -> Bool {
  any seat in 0..game.puzzle.players {
    seat != mover
      and not game.absent.has(seat)
      and (game.ballot is none or game.is_waiting_for(seat))
  }
}

spec fn has_same_progress(before: Game, after: Game) -> Bool {
  identical(after.puzzle, before.puzzle)
    and after.sailed == before.sailed
    and after.turns_used == before.turns_used
    and after.ballot?.load == before.ballot?.load
}

// An answer that isn't the last is just added to the ballot, and only its sender hears of it.
spec fn takes_quietly(
  before: Game?,
  after: Game?,
  voter: Player,
  is_yes: Bool,
  sent: [Message],
) -> Bool {
  if before is some(earlier) and voter.seat is some(seat) and has_crew_to_move(earlier, seat) {
    after is some(later)
      and adds_answer(earlier, later, seat, is_yes)
      and sent is [only]
      and only.to == voter.id
      and only.text == words.answer_is_in
  }
}

spec fn keeps_limit(before: Game?, after: Game?) -> Bool {
  if before is some(earlier) and after is some(later) {
    later.puzzle.turn_limit == earlier.puzzle.turn_limit
  }
}

// Time

// A captain who has yet to propose, or somebody who has yet to answer.
spec fn is_awaited(game: Game?, seat: Seat?) -> Bool {
  game is some(open)
    and seat is some(own)
    and if open.ballot is some(ballot) { ballot.waiting_for.has(own) } else { own == open.captain }
}

// The game is waiting for the same proposal from the same captain, or for answers to the same load.
spec fn awaits_same_move(before: Game?, after: Game?) -> Bool {
  before is some(earlier)
    and after is some(later)
    and later.turns_used == earlier.turns_used
    and (later.ballot is none) == (earlier.ballot is none)
    and later.captain == earlier.captain
}

// Who is awaited. Whatever one seat does, the game goes on waiting for just the same others, and it
// doesn't pass to a new move while it's waiting for any of them.
spec fn waits_for_the_others(before: Game?, after: Game?, mover: Seat?) -> Bool {
  every seat: Seat {
    if seat != mover {
      is_awaited(before, seat) == (is_awaited(after, seat) and awaits_same_move(before, after))
    }
  }
}

spec data Timing { game: Game?, timer: Timer }

spec fn Bowl.timing(self) -> Timing { Timing { game: @game, timer: @timer } }

// For how long. Whoever acts, and that includes the player who is awaited, only a new move gets new
// time.
spec fn times_each_move(before: Timing, after: Timing, now: MonotonicTime) -> Bool {
  if after.game is not none {
    after.timer.wait_began
      == if awaits_same_move(before.game, after.game) { before.timer.wait_began } else { now }
  }
}

// The end of a game gives everybody their quiet minutes in full, and nothing else at the bowl does.
spec fn times_the_ending(before: Timing, after: Timing, now: MonotonicTime) -> Bool {
  after.timer.last_game_ended
    == if before.game is not none and after.game is none {
      now
    } else {
      before.timer.last_game_ended
    }
}
