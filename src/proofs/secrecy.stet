// Proves that what players are sent doesn't depend on what they mustn't know. The server never
// calls this.
part of bowl

// Two players answer, and at least one says no. Whoever that was, everybody is sent the same as if
// both had, and the bowl is left the same, so nothing that it says later can tell either.
pub fn who_said_no_is_hidden(
  bowl: Bowl,
  first: ClientId,
  second: ClientId,
  answers: (Bool, Bool),
) -> ProofOnly<Bool> {
  proved require not (answers.0 and answers.1)
  proved require bowl.game is some(game)
    and seat_of(bowl, first) is some(one)
    and seat_of(bowl, second) is some(other)
    and one != other
    and game.is_waiting_for(one)
    and game.is_waiting_for(other)
  claim succeeds and result

  prove bowl.player(first).seat == seat_of(bowl, first)
    and bowl.player(second).seat == seat_of(bowl, second)
  var real = copy bowl, both = copy bowl
  real_first = real.act(first, :answer(answers.0))
  both_first = both.act(first, :answer(false))
  prove identical(real_first, both_first)

  // Between the two answers, the bowls differ only in whether a no has been heard.
  prove identical(real.players, bowl.players) and identical(both.players, bowl.players)
  prove real.game is some(a)
    and both.game is some(b)
    and a.ballot is some(x)
    and b.ballot is some(y)
    and x.waiting_for == y.waiting_for
    and x.load == y.load
  prove identical(real.player(second), both.player(second))
  real_second = real.act(second, :answer(answers.1))
  both_second = both.act(second, :answer(false))
  prove identical(real, both)
  proof_only(
    identical(real_first, both_first)
      and identical(real_second, both_second)
      and identical(real, both)
  )
}

spec fn seat_of(bowl: Bowl, id: ClientId) -> Seat? {
  bowl.players.first_where(player => player.id == id)?.seat
}
