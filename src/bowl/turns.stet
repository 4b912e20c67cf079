// Starting a game, and passing each proposal and answer to it.
part of bowl

pub fn Bowl.act(edit self, id: ClientId, action: Action, now: MonotonicTime) -> List<Message> {
  claim waits_for_the_others(old @game, @game, old @player(id).seat)
  claim times_each_move(old @timing(), @timing(), now)
  claim times_the_ending(old @timing(), @timing(), now)
  claim identical(@arrivals, old @arrivals)
  claim if old @game is not none and @game is not none { identical(@players, old @players) }
  claim if action is :start(_) and succeeds { @timer.wait_began == now }
  claim keeps_limit(old @game, @game)
  claim if action is :answer(is_yes) and succeeds {
    takes_quietly(old @game, @game, old @player(id), is_yes, result)
  }

  // A crew gets just the limit that it asks for, and a start that's refused changes nothing.
  claim if action is :start(turns) {
    if old (@game is none and @players.size >= 2) and turns is not some(1..=6) {
      succeeds
        and @game is some(game)
        and game.turns_used == 0
        and puzzle.has_limit(game.puzzle, turns)
    } else {
      fails and identical(self, old self)
    }
  }

  // Whatever it asks for, it's never dealt a game that it can't win.
  claim if action is :start(_) and succeeds {
    @game is some(game)
      and soup.ends_on_landing(game.puzzle.conditions, game.puzzle.shortest)
      and game.puzzle.shortest.size <= game.turns_left()
  }

  player = copy @player(id)
  stage = @stage()
  messages: List<Message> = match action {
    :start(turns) => @start(player, turns)
    :look => [Message { to: id, text: look(@name, @players, @game, player) }]
    :propose(load) => @propose(player, load)
    :answer(is_yes) => @answer(player, is_yes)
  }

  @timer.update(stage, @stage(), now)
  messages
}

fn Bowl.start(edit self, starter: Player, turns: RequestedTurns?) -> List<Message> {
  claim identical(self, Bowl { ..old self, players: @players, game: @game })
  claim succeeds == (old (@game is none and @players.size >= 2) and turns is not some(1..=6))
  claim if succeeds {
    @game is some(game) and game.turns_used == 0 and puzzle.has_limit(game.puzzle, turns)
  } else {
    identical(self, old self)
  }

  // A seed from the clock or a counter would let a player work out the other hands.
  claim if succeeds { random.new called }
  claim before random.new(seed) {
    last Random.bytes(8) returned bytes and seed == bytes.load_le64(0)
  }

  if @game is not none { fail Refusal.game_under_way }
  players = PlayerCount.of(@players.size) else fail Refusal.too_few_players
  chosen: TurnLimit? = if turns is some(count) {
    TurnLimit.of(count) else fail Refusal.too_few_turns
  } else {
    none
  }

  var rng = random.new(Random.bytes(8).load_le64(0))
  @game = Game.new(puzzle.invent(edit rng, players, chosen))
  for seat, edit player in @players {
    player.seat = seat
    player.key = seat_key.draw()
  }

  to_everyone(@players, words.opening(starter.name))
    + to_each(@players, player => view(@name, @players, @game, player))
}

fn Bowl.propose(edit self, player: Player, load: Group) -> List<Message> {
  proved require @pause is none

  // A refusal is free, so it mustn't depend on any condition.
  claim succeeds
    == old (@game is some(game)
      and player.seat == game.captain
      and game.ballot is none
      and game.position.can_load(load))
  claim waits_for_the_others(old @game, @game, player.seat)

  edit game = @game else fail Refusal.no_game
  game.propose(player.seat else fail Refusal.watching, load)
  messages = to_everyone(@players, words.new_proposal(player.name, game.position, load))
  ending = end_turn_if_answered(edit @players, edit @game)
  messages
    + if ending.is_empty() and @game is some(open) {
      prompt_everyone(@players, open)
    } else {
      ending
    }
}

// The others hear nothing until every answer is in, so that the timing can't give a no away.
fn Bowl.answer(edit self, player: Player, is_yes: Bool) -> List<Message> {
  proved require @pause is none
  claim succeeds
    == old (@game is some(game) and player.seat is some(seat) and game.is_waiting_for(seat))
  claim waits_for_the_others(old @game, @game, player.seat)
  claim if succeeds and player.id is not none {
    takes_quietly(old @game, @game, player, is_yes, result)
  }

  edit game = @game else fail Refusal.no_game
  game.answer(player.seat else fail Refusal.watching, is_yes)
  to_everyone([player], words.answer_is_in) + end_turn_if_answered(edit @players, edit @game)
}

// If the turn is over, says what came of it and what's next. Otherwise there are no messages.
// It takes fields, since the bowl's claims don't hold while a vote has nobody left to wait for.
fn end_turn_if_answered(edit players: List<Player>, edit current: Game?) -> List<Message> {
  proved require current is some(game)
    and are_seated(players, game)
    and game.outcome() is none
    and not game.is_abandoned()
  proved require are_distinct(players) and every player in players { is_in_order(player, current) }
  claim players.size <= old players.size and are_distinct(players)
  claim every player in players {
    is_in_order(player, current)
      and any before in old players { before.id == player.id and before.name == player.name }
  }

  claim every before in old players { keeps_connection(before, players) }
  claim keeps_limit(old current, current)
  claim if current is some(game) {
    identical(players, old players) and are_seated(players, game) and awaits_a_move(game)
  }

  claim if old current is some(game) and awaits_a_move(game) {
    result.is_empty() and identical(current, old current)
  }

  claim if old current is some(before) and has_crew_to_move(before, none) {
    current is some(after) and has_same_progress(before, after)
  }

  // While anybody who is here has yet to answer, the game goes on waiting for just those.
  claim if old current is some(before)
      and any seat: Seat { before.is_waiting_for(seat) and not before.absent.has(seat) } {
    current is some(after)
      and after.ballot is not none
      and after.captain == before.captain
      and every seat: Seat {
        after.is_waiting_for(seat) == (before.is_waiting_for(seat) and not before.absent.has(seat))
      }
  }

  // Otherwise a vote ends, and that's the end of the move.
  claim if old current is some(before)
      and before.ballot is some(ballot)
      and every seat in ballot.waiting_for { before.absent.has(seat) } {
    not awaits_same_move(old current, current)
  }

  edit game = current else panic("a game is under way")
  report = game.settle() else return []
  messages = to_each(players, player => report_for(game, report, player))
  outcome = game.outcome()
    else return messages + to_everyone(players, words.board(game)) + prompt_everyone(players, game)

  ending = words.ending(game, outcome) + words.how_to_play_again
  end_game(edit players, edit current)
  messages + to_everyone(players, ending)
}

// Seats and keys last only as long as their game. It takes fields, since the bowl's claims don't
// hold while it has a game that's over.
fn end_game(edit players: List<Player>, edit current: Game?) {
  proved require are_distinct(players)
  claim current is none and players.size <= old players.size and are_distinct(players)
  claim every player in players {
    is_in_order(player, none)
      and any before in old players { before.id == player.id and before.name == player.name }
  }

  claim every before in old players { keeps_connection(before, players) }

  current = none
  players.retain(player => player.id is not none)
  for edit player in players { player = Player { id: player.id, name: player.name } }
}
