import random
import ./model
import ./puzzle { PlayerCount }
import ./soup { nobody }
import ./words

fn new_game(players: PlayerCount, seed: Int = 1) -> Game {
  var rng = random.new(seed)
  Game.new(puzzle.invent(edit rng, players))
}

const four_player_game: Game = new_game(4)

// Plays a turn in which everybody who is there gives the same answer.
pub fn play(edit game: Game, load: Group, is_yes: Bool = true) -> Verdict {
  game.propose(game.captain, load)
  for seat in 0..game.puzzle.players {
    if game.is_waiting_for(seat) and not game.absent.has(seat) { game.answer(seat, is_yes) }
  }

  (game.settle() else panic("everybody has answered")).verdict
}

fn all_groups() -> List<Group> {
  List.filled_by(soup.group_count, bits => Group { bits: u8(bits) })
}

fn Game.unsafe_load(self) -> Group {
  all_groups().first_where(
    load => @position.can_load(load) and trip(@puzzle.conditions, @position, load) is none
  ) else panic("every load is safe")
}

test "the shortest crossing wins, even if it lands on the very last turn" {
  var game = new_game(each(2, 3, 4, 5), each(0..3))
  shortest = copy game.puzzle.shortest
  while game.turns_left() > shortest.size {
    expect play(edit game, shortest[0], false) == :voted_down
  }

  for load in shortest {
    expect game.outcome() is none
    expect play(edit game, load) == :sailed
  }

  expect game.outcome() == :across and game.turns_left() == 0
  expect game.propose(game.captain, nobody) fails :game_over
}

test "one no stops a safe load, whoever says it and whenever" {
  var game = new_game(4)
  objector = each(1..4)
  game.propose(0, game.puzzle.shortest[0])
  for seat in 1..4 {
    expect game.settle() is none
    game.answer(seat, seat != objector)
  }

  expect game.settle()?.verdict == :voted_down
  expect game.position == start and game.turns_used == 1
}

test "a load that breaks a condition spills though everybody agrees, until the soup is cold" {
  var game = new_game(3)
  expect play(edit game, game.unsafe_load()) == :spilled
  expect game.position == start and game.turns_used == 2

  while game.turns_left() > 1 { _ = play(edit game, nobody, false) }
  expect play(edit game, game.unsafe_load()) == :spilled
  expect game.outcome() == :cold and game.position == start
  expect game.propose(game.captain, nobody) fails :game_over
}

test "the captain changes every turn" {
  var game = new_game(3)
  for captain in [0, 1, 2, 0] {
    expect game.captain == captain
    _ = play(edit game, game.puzzle.shortest[0], captain == 0 and game.turns_used > 0)
  }
}

test "a move out of turn, or a load that the spoon can't take, costs nothing" {
  var game = new_game(3)
  expect game.answer(1, true) fails :not_asked
  expect game.propose(1, nobody) fails :not_captain
  expect game.propose(0, Group.of([:pea, :leek, :carrot])) fails :too_heavy
  expect play(edit game, game.puzzle.shortest[0]) == :sailed
  expect game.propose(1, Group.of(game.position.left.members()[..1])) fails :wrong_rim

  game.propose(1, nobody)
  expect game.propose(1, nobody) fails :vote_under_way
  expect game.answer(1, true) fails :not_asked
  game.answer(0, false)
  expect game.answer(0, true) fails :not_asked
  expect game.turns_used == 1
}

test "the last player left can finish alone, and gets truthful answers for the others" {
  var game = new_game(3, each(0..5))
  game.leave(0)
  game.leave(2)
  expect game.captain == 1 and not game.is_abandoned()

  load = game.unsafe_load()
  left = start.after(load).left
  others_agree = [0, 2].all(seat => soup.is_safe(game.puzzle.hand(seat), left))
  expect play(edit game, load) == if others_agree { Verdict.spilled } else { :voted_down }

  for each in copy game.puzzle.shortest { expect play(edit game, each) == :sailed }
  expect game.outcome() == :across
}

test "the answer for an absent player is truthful in every seat, for every first load" {
  var game = new_game(5, each(0..3))
  absent = each(0..5)
  game.leave(absent)
  rules = model.rules_in(words.hand(game.puzzle.hand(absent)))
  for load in all_groups().filter(load => start.can_load(load)) {
    left = start.after(load).left.members().map(passenger => "{passenger.name}")
    var turn = copy game
    expect (play(edit turn, load) == :voted_down) == rules.any(rule => rule.is_broken_by(left))
  }
}

test "an answer or a proposal stands after its player leaves, and nobody loses a turn as captain" {
  var game = new_game(4)
  game.propose(0, game.puzzle.shortest[0])
  game.answer(2, false)
  game.leave(2)
  game.leave(0)
  game.answer(1, true)
  expect game.settle() is none

  game.leave(3)
  expect game.settle()?.verdict == :voted_down
  expect game.captain == 1

  game.leave(1)
  expect game.is_abandoned()
}

type AnySeat = Int where 0 <= it < 4
type Step = propose(Group) | answer(AnySeat, Bool) | leave(AnySeat)

test "the game never waits for a player who has left" (steps: List<Step>) {
  var game = copy four_player_game
  for step in steps {
    match step {
      :propose(load) => game.propose(game.captain, load)
      :answer(seat, is_yes) => game.answer(seat, is_yes)
      :leave(seat) => game.leave(seat)
    } catch _ {
      continue
    }

    if game.is_abandoned() { return }
    _ = game.settle()
    awaited: List<Seat> = if game.ballot is some(ballot) {
      ballot.waiting_for
    } else {
      [game.captain]
    }

    expect not awaited.is_empty() and not awaited.any(seat => game.absent.has(seat))
  }
}
