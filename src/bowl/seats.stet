// Sitting down, going and coming back, and pausing a game when its last connection goes.
part of bowl

// Everybody is told of each arrival, and a player who falls behind in reading is cut off. So
// without a limit, a stranger could unseat them by coming and going.
const arrival_limit = WindowLimit { n: 30, per: 1m }
const return_limit = WindowLimit { n: 5, per: 1m }  // for each seat, and for the same reason

const max_pause = 10m

pub fn Bowl.join(edit self, id: ClientId, name: Name) -> List<Message> {
  require not @players.any(player => player.id == id)
  claim identical(@timing(), old @timing())

  // A newcomer gets no seat or key, and displaces nobody.
  claim identical(
    @players,
    if succeeds { old @players + [Player { id, name }] } else { old @players },
  )
  claim @pause == old @pause and if @is_paused() { fails }

  if @is_paused() { fail Refusal.bowl_kept }
  if @players.first_where(player => player.name == name) is some(namesake) {
    fail if namesake.id is none { Refusal.seat_kept } else { Refusal.name_taken }
  }

  if @players.size >= max_players { fail Refusal.bowl_full }
  if @arrivals.try_take(arrival_limit, Clock.monotonic()) is :wait(_) { fail Refusal.bowl_busy }
  @players.push(Player { id, name })
  to_everyone(@players, words.arrival(name, roll_call(@players, @game)))
    + [Message { to: id, text: view(@name, @players, @game, @player(id)) }]
}

pub fn Bowl.leave(
  edit self,
  id: ClientId,
  departure: Departure,
  now: MonotonicTime,
) -> List<Message> {
  claim every player in @players { player.id != id }
  claim waits_for_the_others(old @game, @game, old @player(id).seat)
  claim times_each_move(old @timing(), @timing(), now)
  claim times_the_ending(old @timing(), @timing(), now)
  claim identical(@arrivals, old @arrivals)
  claim keeps_limit(old @game, @game)

  // Unless it ends a vote, the rest of the crew carry on from just where they were.
  claim if old @game is some(before) and has_crew_to_move(before, old @player(id).seat) {
    @game is some(after) and has_same_progress(before, after)
  }

  // A game is paused, just as it stands, exactly if this is its last connection and a seat is kept.
  claim @is_paused()
    == old (every player in @players { player.id is none or player.id == id }
      and any player in @players {
        player.seat is not none and (player.id != id or departure is :cut_off)
      })

  claim if @pause is some(pause) {
    pause.ends == now + 10m
      and identical(@timing(), old @timing())
      and (old @players)[pause.place].id == id
  }

  claim every other in old @players { other.id == id or keeps_connection(other, @players) }

  // While the game lasts, every seat keeps its name and key, unless its player has left for good.
  claim every before in old @players {
    if before.id == id and departure is :for_good {
      every player in @players { player.name != before.name or player.key is none }
    } else if @game is not none and before.seat is not none {
      any player in @players { is_same_seat(before, player) }
    }
  }

  stage = @stage()
  place = @players.find_where(player => player.id == id) else panic("the player is at this bowl")
  how: Departure = if @players[place].seat is none { :for_good } else { departure }
  if how is :for_good { @players[place].key = none }
  is_last = @players.all(player => player.id is none or player.id == id)
  if is_last and @players.any(player => player.key is not none) {
    @players[place].id = none
    @pause = Pause { place, departure: how, ends: now + max_pause }
    return [Message { to: id, text: words.departure(@players[place].name, how) }]
  }

  messages = see_off(edit @players, edit @game, place, how)
  @timer.update(stage, @stage(), now)
  messages
}

// Tells the others that this player has gone, and plays on. Their seat is kept if they're cut off.
// It takes fields, since the bowl's claims don't hold while the game counts on somebody who has
// gone.
fn see_off(
  edit players: List<Player>,
  edit current: Game?,
  place: Int,
  departure: Departure,
) -> List<Message> {
  proved require are_distinct(players) and is_on_the_way_out(players, current, place, departure)
  proved require if current is some(game) { are_seated(players, game) and awaits_a_move(game) }
  spec leaver = (old players)[place]
  claim players.size <= old players.size and are_distinct(players)
  claim every player in players { is_in_order(player, current) }
  claim if current is some(game) { are_seated(players, game) and awaits_a_move(game) }
  claim every player in players { player.id is none or player.id != leaver.id }
  claim keeps_limit(old current, current)
  claim waits_for_the_others(old current, current, leaver.seat)
  claim if old current is some(before) and has_crew_to_move(before, leaver.seat) {
    current is some(after) and has_same_progress(before, after)
  }

  claim every at, before in old players {
    if at == place and departure is :for_good {
      every player in players { player.name != before.name }
    } else if current is not none {
      any player in players {
        is_same_seat(before, player) and (at == place or player.id == before.id)
      }
    } else if at != place {
      keeps_connection(before, players)
    }
  }

  player = copy players[place]
  var messages = to_everyone(players, words.departure(player.name, departure))
  match departure {
    :for_good => _ = players.remove(place)
    :cut_off => players[place].id = none
  }

  edit game = current else return messages
  seat = player.seat else return messages
  captain = game.captain
  game.leave(seat)
  if game.is_abandoned() {
    end_game(edit players, edit current)
    return messages + to_everyone(players, words.crew_has_gone)
  }

  has_new_captain = game.captain != captain
  messages += to_everyone(players, words.cook_takes_over)
  if has_new_captain {
    messages + prompt_everyone(players, game)
  } else {
    messages + end_turn_if_answered(edit players, edit current)
  }
}

pub fn Bowl.come_back(edit self, id: ClientId, key: SeatKey, now: MonotonicTime) -> Return {
  require not @players.any(player => player.id == id)
  claim identical(@arrivals, old @arrivals)
  claim keeps_limit(old @game, @game)

  // A game that resumes gives its time afresh, and no other return adds any.
  claim if succeeds and @game is not none {
    @timer.wait_began == if old @is_paused() { now } else { old @timer.wait_began }
  }

  claim times_the_ending(old @timing(), @timing(), now)

  // A key that a seat has is refused only for coming too often, and any other is always refused.
  claim if any player in old @players { player.key == key } {
    succeeds or fails Refusal.back_too_often
  } else {
    fails Refusal.wrong_key
  }

  claim if fails {
    identical(@timing(), old @timing())
      and @pause == old @pause
      and has_same_seats(old @players, @players)
      and every at, player in @players { player.id == (old @players)[at].id }
  }

  // The connection becomes the player who has that key, in place of any that they had.
  claim if succeeds {
    @pause is none and any owner in old @players {
      owner.key == key and result.replaced == owner.id and any player in @players {
        player.id == id
          and player.name == owner.name
          and (@game is none or is_same_seat(owner, player))
      }
    }
  }

  claim if succeeds and result.replaced is some(earlier) {
    every player in @players { player.id != earlier }
  }

  claim every other in old @players { other.key == key or keeps_connection(other, @players) }
  claim every before in old @players {
    @game is none or before.key is none or any player in @players { is_same_seat(before, player) }
  }

  // Unless somebody else's departure was waiting, all that changes in the game is who is absent. So
  // no turn is spent, no answer is asked for again, and no captaincy is affected.
  claim if old (@pause is none
      or every at, player in @players { player.key != key or at == @pause?.place }) {
    has_same_seats(old @players, @players)
      and if old @game is some(before) {
        @game is some(after)
          and has_same_progress(before, after)
          and after.ballot == before.ballot
          and after.captain == before.captain
          and after.refused == before.refused
      }
  }

  stage = @stage()
  edit game = @game else fail Refusal.wrong_key
  place = @players.find_where(each => each.key == key) else fail Refusal.wrong_key
  edit player = @players[place]
  if player.returns.try_take(return_limit, now) is :wait(_) { fail Refusal.back_too_often }
  replaced = replace(edit player.id, id)
  game.come_back(player.seat else panic("a key comes with a seat"))

  var messages = to_everyone(@players, words.comeback(@players[place].name))
  messages.push(Message { to: id, text: look(@name, @players, @game, @players[place]) })

  if @pause.take() is some(pause) and pause.place != place {
    messages += see_off(edit @players, edit @game, pause.place, pause.departure)
  }

  @timer.update(stage, @stage(), now)
  Return { messages, replaced }
}

pub fn Bowl.has_expired(self, now: MonotonicTime) -> Bool {
  @pause is some(pause) and now >= pause.ends
}
