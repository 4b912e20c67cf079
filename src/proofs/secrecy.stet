// Proves that what players are sent doesn't depend on what they mustn't know. The server never
// calls this.
part of bowl

// Two players answer, and at least one says no. Whoever that was, everybody is sent the same as if
// both had, and the bowl is left the same, so nothing that it says later can tell either.
pub fn who_said_no_is_hidden(
  bowl: Bowl,
  first: ClientId,
  second: ClientId,
  answers: (Bool, Bool),
  times: (MonotonicTime, MonotonicTime),
) -> ProofOnly<Bool> {
  proved require not (answers.0 and answers.1)
  proved require bowl.game is some(game)
    and seat_of(bowl, first) is some(one)
    and seat_of(bowl, second) is some(other)
    and one != other
    and game.is_waiting_for(one)
    and game.is_waiting_for(other)
  claim succeeds and result

  var real = copy bowl, both = copy bowl
  real_first = real.act(first, :answer(answers.0), times.0)
  both_first = both.act(first, :answer(false), times.0)

  (real_second, both_second) =
    second_answer_evens_out(edit real, edit both, second, answers.1, times.1)
  proof_only(
    identical(real_first, both_first)
      and identical(real_second, both_second)
      and identical(real, both)
  )
}

// Between the two answers, the bowls differ only in whether a no has been heard. After the second,
// both have heard one.
fn second_answer_evens_out(
  edit real: Bowl,
  edit both: Bowl,
  id: ClientId,
  is_yes: Bool,
  now: MonotonicTime,
) -> (List<Message>, List<Message>) {
  proved require identical(both, Bowl { ..real, game: both.game }) and real.stage() == both.stage()
  proved require real.game is some(a)
    and both.game is some(b)
    and seat_of(real, id) is some(seat)
    and a.is_waiting_for(seat)
    and would_even_out(a, b, is_yes)
  claim succeeds and identical(result.0, result.1) and identical(real, both)

  prove identical(real.player(id), both.player(id))
  one = real.act(id, :answer(is_yes), now)
  other = both.act(id, :answer(false), now)
  prove identical(real.game, both.game)
    and identical(real.players, both.players)
    and identical(one, other)
  prove real.stage() == both.stage()
  (one, other)
}

spec fn seat_of(bowl: Bowl, id: ClientId) -> Seat? {
  bowl.players.first_where(player => player.id == id)?.seat
}

// What a player is shown is the same in any two games that look alike to them, whatever keys the
// others have.
pub proof fn view_hides_other_hands(a: Bowl, b: Bowl, viewer: Player) {
  require a.name == b.name and a.players.size == b.players.size
  require every at, player in a.players {
    player.name == b.players[at].name and player.seat == b.players[at].seat
  }

  require a.game is some(one) and b.game is some(other) and look_alike(one, other, viewer)
  require a.game?.sailed == b.game?.sailed
  claim if view(a.name, a.players, a.game, viewer) returns this {
    if view(b.name, b.players, b.game, viewer) returns that { this == that }
  }

  prove every seat: Seat {
    a.players.find_where(player => player.seat == seat)
      == b.players.find_where(player => player.seat == seat)
  }

  prove every seat: Seat {
    if any player in a.players { player.seat == seat } {
      name_in(a.players, seat) == name_in(b.players, seat)
    }
  }

  if a.game is some(one) and b.game is some(other) {
    if one.ballot is some(ballot) {
      prove every seat in ballot.waiting_for {
        any player in a.players { player.seat == seat }
      }

      prove every seat in ballot.waiting_for {
        any player in b.players { player.seat == seat }
      }

      prove every seat in ballot.waiting_for {
        name_in(a.players, seat) == name_in(b.players, seat)
      }

      prove ballot.waiting_for.map(seat => name_in(a.players, seat))
        == ballot.waiting_for.map(seat => name_in(b.players, seat))
    } else {
      prove name_in(a.players, one.captain) == name_in(b.players, one.captain)
    }

    prove if prompt(a.players, one, viewer) returns first {
      if prompt(b.players, other, viewer) returns second { first == second }
    }
  }
}

pub proof fn turn_hides_other_hands(a: Game, b: Game, viewer: Player, report: Report) {
  require look_alike(a, b, viewer)
  claim words.board(a) == words.board(b)
  claim report_for(a, report, viewer) == report_for(b, report, viewer)
}

pub proof fn prompts_hide_other_hands(players: [Player], a: Game, b: Game, at: Int) {
  require 0 <= at < players.size and look_alike(a, b, players[at]) and are_distinct(players)
  claim if prompt_everyone(players, a) returns these {
    if prompt_everyone(players, b) returns those {
      every one in these {
        if one.to == players[at].id { those.has(one) }
      } and (players[at].id is none or any one in these { one.to == players[at].id })
    }
  }
}

// They agree on what's public, and on the viewer's hand. They may differ in every other condition,
// in the shortest crossing, and in whether somebody has said no.
spec fn look_alike(a: Game, b: Game, viewer: Player) -> Bool {
  a.puzzle.players == b.puzzle.players
    and a.puzzle.turn_limit == b.puzzle.turn_limit
    and a.position == b.position
    and a.turns_used == b.turns_used
    and a.captain == b.captain
    and a.refused == b.refused
    and a.ballot?.load == b.ballot?.load
    and a.ballot?.waiting_for == b.ballot?.waiting_for
    and if viewer.seat is some(seat) {
      0 <= seat < a.puzzle.players and a.puzzle.hand(seat) == b.puzzle.hand(seat)
    }
}
