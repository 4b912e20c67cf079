// One game: the captain proposes a load, the others answer, and the soup cools.
part proofs/game

import ./puzzle { Puzzle }
import ./soup { Group, Position, goal, reached_by, start, trip }

pub const spill_cost = 2

// Seats are numbered from 0.
pub type Seat = Int

// Who said no isn't kept, and nor is how many did, so neither can be given away.
pub type Ballot { pub readonly load: Group, pub readonly waiting_for: List<Seat>, has_no: Bool }

fn Ballot.record(edit self, seat: Seat, is_yes: Bool) {
  @waiting_for.retain(each => each != seat)
  if not is_yes { @has_no = true }
}

// A load spills if everybody said yes, but it breaks a condition.
pub type Verdict = sailed | voted_down | spilled

// What came of a turn. `left` is who the load left behind, or would have.
pub data Report { verdict: Verdict, load: Group, left: Group }

pub type Outcome = across | cold

pub type Refusal = game_over | not_captain | vote_under_way | too_heavy | wrong_rim | not_asked

pub type Game {
  pub readonly puzzle: Puzzle,
  pub readonly position: Position = start,
  pub readonly sailed: List<Group> = [],
  pub readonly turns_used: Int = 0,
  pub readonly captain: Seat = 0,
  pub readonly ballot: Ballot? = none,
  pub readonly refused: List<Group> = [],  // who would have been left by the loads that didn't sail
  pub readonly absent: List<Seat> = [],
}
  // Everybody got where they are by legal trips, so no load that broke a condition has sailed.
  claim reached_by(@puzzle.conditions, @sailed) == @position

  // No crew beats the shortest crossing, or plays on in cold soup.
  claim if @position == goal { @puzzle.shortest.size <= @sailed.size }
  claim @sailed.size <= @turns_used <= @puzzle.turn_limit
  claim if @ballot is some(ballot) {
    @position.can_load(ballot.load) and @turns_used < @puzzle.turn_limit
  }

  // A proposal is never awaited from a player who has left, unless they all have.
  claim 0 <= @captain < @puzzle.players
  claim if @ballot is none and @absent.has(@captain) {
    every seat in 0..@puzzle.players { @absent.has(seat) }
  }

  claim if @ballot is some(ballot) {
    every seat in ballot.waiting_for { 0 <= seat < @puzzle.players }
  }

pub fn Game.new(take puzzle: Puzzle) -> Game { Game { puzzle } }

pub fn Game.turns_left(self) -> Int { @puzzle.turn_limit - @turns_used }

// Returns none while the game goes on. A crew that lands on its last turn has won.
pub fn Game.outcome(self) -> Outcome? {
  claim (result == :across) == (@position == goal)
  claim (result == :cold) == (@position != goal and @turns_used == @puzzle.turn_limit)

  if @position == goal { :across } else if @turns_left() == 0 { :cold } else { none }
}

pub fn Game.propose(edit self, seat: Seat, load: Group) {
  claim succeeds
    == old (@outcome() is none
      and seat == @captain
      and @ballot is none
      and @position.can_load(load))
  claim if succeeds {
    @ballot is some(ballot) and ballot.load == load and not ballot.has_no
  }

  claim if fails { @ballot == old @ballot }
  claim identical(self, Game { ..old self, ballot: @ballot })

  // Everybody but the captain is asked.
  claim if succeeds {
    every other in 0..@puzzle.players { @is_waiting_for(other) == (other != seat) }
  }

  if @outcome() is not none { fail Refusal.game_over }
  if @ballot is not none { fail Refusal.vote_under_way }
  if seat != @captain { fail Refusal.not_captain }
  if load.size() > soup.spoon_capacity { fail Refusal.too_heavy }
  if not @position.can_load(load) { fail Refusal.wrong_rim }

  waiting_for = List.filled_by(@puzzle.players, each => each).filter(each => each != seat)
  @ballot = Ballot { load, waiting_for, has_no: false }
}

pub fn Game.is_waiting_for(self, seat: Seat) -> Bool {
  @ballot is some(ballot) and ballot.waiting_for.has(seat)
}

pub fn Game.answer(edit self, seat: Seat, is_yes: Bool) {
  // Each player answers once, and a no is never forgotten.
  claim succeeds == old @is_waiting_for(seat)
  claim every other: Seat {
    @is_waiting_for(other) == (other != seat and (old self).is_waiting_for(other))
  }

  claim @ballot?.has_no == if succeeds and not is_yes { true } else { old @ballot?.has_no }
  claim @ballot?.load == old @ballot?.load
  claim if succeeds and @ballot is some(after) and old @ballot is some(before) {
    after.waiting_for == before.waiting_for.filter(each => each != seat)
  }

  claim identical(self, Game { ..old self, ballot: @ballot })

  if not @is_waiting_for(seat) { fail Refusal.not_asked }
  edit ballot = @ballot else panic("a vote is under way")
  ballot.record(seat, is_yes)
}

// A player's conditions still hold after they leave, and the server answers for them.
pub fn Game.leave(edit self, seat: Seat) {
  // It costs no turn, and any proposal or answer that they've given stands.
  claim identical(self, Game { ..old self, captain: @captain, absent: @absent })
  claim every other: Seat {
    @absent.has(other) == (other == seat or (old @absent).has(other))
  }

  claim if seat == old @captain and @ballot is none {
    is_next_captain(old self, @captain)
  } else {
    @captain == old @captain
  }

  if seat == @captain and @ballot is none { @captain = @next_captain() }
  @absent.push_unique(seat)
}

// From now on they answer for themselves, and take their turn as captain. Nothing is undone.
pub fn Game.come_back(edit self, seat: Seat) {
  proved require not @is_abandoned()
  claim identical(self, Game { ..old self, absent: @absent })
  claim every other: Seat {
    @absent.has(other) == (other != seat and (old @absent).has(other))
  }

  @absent.retain(each => each != seat)
}

pub fn Game.is_abandoned(self) -> Bool {
  claim result == every seat in 0..@puzzle.players { @absent.has(seat) }

  for seat in 0..@puzzle.players {
    if not @absent.has(seat) { return false }
  }

  true
}

// The captaincy goes round the bowl, and passes over just those who have left. It comes back to the
// same seat only if nobody else is here.
spec fn is_next_captain(game: Game, next: Seat) -> Bool {
  0 <= next < game.puzzle.players
    and (next == game.captain or not game.absent.has(next))
    and every seat in 0..game.puzzle.players {
      if places_after_captain(game, seat) < places_after_captain(game, next) {
        game.absent.has(seat)
      }
    }
}

spec fn places_after_captain(game: Game, seat: Seat) -> Int {
  if seat > game.captain { seat - game.captain } else { seat + game.puzzle.players - game.captain }
}

fn Game.next_captain(self) -> Seat {
  claim is_next_captain(self, result)

  for step in 1..@puzzle.players {
    seat = (@captain + step) % @puzzle.players
    if not @absent.has(seat) { return seat }
  }

  @captain
}

// Call this after each proposal, answer or departure. It gives a truthful answer for each absent
// player, and returns a report if that ends the turn.
pub fn Game.settle(edit self) -> Report? {
  // The turn ends as soon as everybody who is still here has answered, and no sooner.
  claim (result is not none)
    == old (@ballot is some(ballot) and every seat in ballot.waiting_for { @absent.has(seat) })
  claim every seat: Seat {
    @is_waiting_for(seat) == ((old self).is_waiting_for(seat) and not @absent.has(seat))
  }

  claim if result is none {
    identical(self, Game { ..old self, ballot: @ballot })
      and @ballot?.load == old @ballot?.load
      and if @ballot is some(ballot) { ballot.has_no == is_opposed(old self) }
  }

  claim if result is none and every seat in @absent { not (old self).is_waiting_for(seat) } {
    identical(self, old self)
  }

  claim identical(@puzzle, old @puzzle) and @absent == old @absent

  // A load sails exactly if nobody said no and its trip is legal, and the report says what
  // happened.
  claim if result is some(report) and old @ballot is some(ballot) {
    next = trip(@puzzle.conditions, old @position, ballot.load)
    report.load == ballot.load
      and report.left == (old @position).after(ballot.load).left
      and (report.verdict is :voted_down) == is_opposed(old self)
      and (report.verdict is :sailed) == (not is_opposed(old self) and next is not none)
      and if report.verdict is :sailed {
        next == @position and @sailed == old @sailed + [ballot.load]
      } else {
        @position == old @position and @sailed == old @sailed
      }
  }

  // Every turn cools the soup, so a game can't go on for ever. A spill takes two if there are two.
  claim if result is some(report) {
    cost = if report.verdict is :spilled and old @turns_left() > 1 { 2 } else { 1 }
    @ballot is none and @turns_used == old @turns_used + cost
  }

  claim if result is not none { is_next_captain(old self, @captain) }

  @answer_for_absent()
  prove if @ballot?.waiting_for.first() is some(seat) { @is_waiting_for(seat) }
  @finish_turn()
}

// Whether somebody has said no to the load, or left without answering and holds a condition that it
// breaks.
spec fn is_opposed(game: Game) -> Bool {
  game.ballot is some(ballot)
    and (ballot.has_no or any seat in game.absent { would_object(game, seat) })
}

spec fn would_object(game: Game, seat: Seat) -> Bool {
  0 <= seat < game.puzzle.players
    and game.ballot is some(ballot)
    and ballot.waiting_for.has(seat)
    and not soup.is_safe(game.puzzle.hand(seat), game.position.after(ballot.load).left)
}

fn Game.answer_for_absent(edit self) {
  claim identical(self, Game { ..old self, ballot: @ballot })
  claim @ballot?.load == old @ballot?.load
  claim if @ballot is some(ballot) { ballot.has_no == is_opposed(old self) }
  claim every seat: Seat {
    @is_waiting_for(seat) == ((old self).is_waiting_for(seat) and not @absent.has(seat))
  }

  claim if every seat in @absent { not (old self).is_waiting_for(seat) } {
    identical(self, old self)
  }

  spec before = self
  edit ballot = @ballot else return
  spec asked = ballot
  left = @position.after(ballot.load).left
  for at, seat in @absent {
    invariant every each: Seat {
      ballot.waiting_for.has(each) == (asked.waiting_for.has(each) and not @absent[..at].has(each))
    }

    invariant ballot.has_no
      == (asked.has_no or any each in @absent[..at] { would_object(before, each) })

    if ballot.waiting_for.has(seat) { ballot.record(seat, soup.is_safe(@puzzle.hand(seat), left)) }
  }
}

// Ends the turn once all the answers are in. Until then it returns none.
fn Game.finish_turn(edit self) -> Report? {
  ballot = try @ballot
  if not ballot.waiting_for.is_empty() { return none }

  next = @position.after(ballot.load)
  verdict: Verdict = if ballot.has_no {
    :voted_down
  } else if soup.is_safe(@puzzle.conditions, next.left) {
    :sailed
  } else {
    :spilled
  }

  @captain = @next_captain()
  if verdict is :sailed {
    @position = next
    @sailed.push(ballot.load)
  } else {
    @refused.push_unique(next.left)
  }

  @turns_used += if verdict is :spilled { min(spill_cost, @turns_left()) } else { 1 }
  @ballot = none
  Report { verdict, load: ballot.load, left: next.left }
}

// Whether the games differ by just this seat's answer. It's for the bowl's claims, which can't see
// `has_no`, and so is the next.
pub spec fn adds_answer(before: Game, after: Game, seat: Seat, is_yes: Bool) -> Bool {
  identical(after, Game { ..before, ballot: after.ballot })
    and before.ballot is some(earlier)
    and after.ballot is some(later)
    and later.load == earlier.load
    and later.waiting_for == earlier.waiting_for.filter(each => each != seat)
    and later.has_no == (earlier.has_no or not is_yes)
}

// Whether the games differ only in having heard a no, and `a` will have heard one after this
// answer.
pub spec fn would_even_out(a: Game, b: Game, is_yes: Bool) -> Bool {
  identical(b, Game { ..a, ballot: b.ballot })
    and a.ballot is some(x)
    and b.ballot is some(y)
    and x.load == y.load
    and x.waiting_for == y.waiting_for
    and (x.has_no or not is_yes)
}
