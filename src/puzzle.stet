// Invents puzzles. Chance proposes the conditions, and `Puzzle.of` decides whether they'll do.
import random { Rng }
import ./limit_check
import ./solver
import ./soup {
  Condition, Group, Passenger, Position, ends_on_landing, goal, is_crossing, is_playable,
  reached_by,
}

pub const min_players = 2
pub const max_players = 5

// Nobody knows all the conditions, so a crew needs turns for finding them out. Simulated crews that
// only remember what was refused, and deduce nothing, win about half their games with this many.
const spare_turns_per_player = 5

// With no conditions, a crossing takes this many trips. A puzzle that's as easy would be dull.
const trips_without_conditions = 5

// A crossing ends on the far rim, so after five trips the next fewest is seven.
pub const min_turns = trips_without_conditions + 2
pub const max_turns = 60

// With a tight limit and a large crew, few conditions will do. This many tries finds them soonest.
const tries_per_pair = 8

pub type PlayerCount = Int where min_players <= it <= max_players

// A limit that there are puzzles to fit. `Bowl.start` makes one from a `command.RequestedTurns`.
pub type TurnLimit = Int where min_turns <= it <= max_turns

pub type Puzzle {
  pub readonly players: PlayerCount,
  pub readonly conditions: List<Condition>,  // the first seat's hand, then the second's, and so on
  pub readonly shortest: List<Group>,
  pub readonly turn_limit: Int,
}
  claim @conditions.size == @players * hand_size(@players)

  // It can be solved within its turn limit.
  claim ends_on_landing(@conditions, @shortest) and @shortest.size <= @turn_limit

  // The shortest crossing really is the shortest.
  claim every other: List<Group> {
    if reached_by(@conditions, other) == goal { @shortest.size <= other.size }
  }

  // Every condition rules out some crossing that a crew could otherwise play.
  claim every at in 0..@conditions.size { rules_out_a_crossing(@conditions, at, @turn_limit) }

spec fn rules_out_a_crossing(conditions: [Condition], at: Int, max_trips: Int) -> Bool {
  0 <= at < conditions.size and any loads: List<Group> {
    loads.size <= max_trips
      and ends_on_landing(conditions.without(at), loads)
      and reached_by(conditions, loads) != goal
  }
}

fn hand_size(players: PlayerCount) -> Int {
  if players == 2 { 3 } else { 2 }
}

// The conditions that only the player in this seat is shown.
pub fn Puzzle.hand(self, seat: Int) -> [Condition] {
  require 0 <= seat < @players
  claim result.size >= 2 and every condition in result { @conditions.has(condition) }

  size = hand_size(@players)
  @conditions[seat * size..(seat + 1) * size]
}

// Every condition is dealt, so if all answer truthfully, no load spills and no safe one is refused.
pub proof fn hands_cover_the_conditions(puzzle: Puzzle, left: Group) {
  claim soup.is_safe(puzzle.conditions, left)
    == every seat in 0..puzzle.players { soup.is_safe(puzzle.hand(seat), left) }

  spec size = hand_size(puzzle.players)
  prove every at, condition in puzzle.conditions { puzzle.hand(at / size)[at % size] == condition }
}

// The limit is the one that was chosen, or else the shortest crossing plus five turns a player.
pub spec fn has_limit(puzzle: Puzzle, chosen: Int?) -> Bool {
  puzzle.turn_limit == (chosen else (puzzle.shortest.size + 5 * puzzle.players))
}

// Returns none unless the conditions can be dealt evenly, leave a way across within the limit, and
// all matter.
pub fn Puzzle.of(
  players: PlayerCount,
  conditions: [Condition],
  chosen: TurnLimit? = none,
) -> Puzzle? {
  claim if result is some(puzzle) {
    puzzle.players == players and puzzle.conditions == conditions and has_limit(puzzle, chosen)
  }

  if conditions.size != players * hand_size(players) { return none }
  shortest = try solver.shortest_crossing(conditions)
  turn_limit: Int = chosen else (shortest.size + spare_turns_per_player * players)
  if shortest.size > turn_limit { return none }
  for at in 0..conditions.size {
    if not matters(conditions, at, turn_limit) { return none }
  }

  Puzzle { players, conditions, shortest, turn_limit }
}

fn matters(conditions: [Condition], at: Int, max_trips: Int) -> Bool {
  require 0 <= at < conditions.size
  claim if result { rules_out_a_crossing(conditions, at, max_trips) }

  var others = copy conditions
  _ = others.remove(at)
  loads = crossing_that_breaks(conditions[at], others) else return false
  loads.size <= max_trips and is_playable(others, loads) and not is_crossing(conditions, loads)
}

// Looks for a short crossing that keeps the other conditions, but not this one. The rules are the
// same on both rims and in both directions. So the way on from a position to the goal is the way
// from the start to its mirror image, taken backward. Of two that tie it takes the first, whose
// position is nearer the start, since the way to the other may lead through the goal.
fn crossing_that_breaks(condition: Condition, others: [Condition]) -> List<Group>? {
  routes = solver.shortest_routes(others)
  crossings: List<List<Group>> = routes.filter_map((position, route) => {
    if not condition.forbids(position.left) { return none }
    mirrored = try routes.get(Position { ..position, spoon: position.spoon.opposite() })
    route + mirrored.reversed()
  })

  crossings.min_by(loads => loads.size)
}

pub fn invent(edit rng: Rng, players: PlayerCount, chosen: TurnLimit? = none) -> Puzzle {
  claim result.players == players and result.shortest.size > 5 and has_limit(result, chosen)

  loop {
    conditions = draw_conditions(edit rng, players * hand_size(players), chosen)
    if Puzzle.of(players, conditions, chosen) is some(puzzle)
        and puzzle.shortest.size > trips_without_conditions {
      return puzzle
    }
  }
}

// Draws up to `count` conditions that are promising together. Each is about a different pair.
fn draw_conditions(edit rng: Rng, count: Int, chosen: TurnLimit? = none) -> List<Condition> {
  var pairs = List<(Passenger, Passenger)>(), conditions = List<Condition>()
  for at, first in Passenger.all {
    for second in Passenger.all[..at] { pairs.push((first, second)) }
  }

  rng.shuffle(edit pairs)
  tries = if chosen is none { 1 } else { tries_per_pair }
  for (first, second) in pairs {
    if conditions.size == count { break }
    for _ in 0..tries {
      conditions.push(draw_condition(edit rng, first, second))
      if are_promising(conditions, chosen) { break }
      _ = conditions.pop()
    }
  }

  rng.shuffle(edit conditions)  // Those drawn last are the mildest, and shouldn't go to one seat.
  conditions
}

// Whether the conditions so far leave a way across, and suit the limit if one was chosen.
fn are_promising(conditions: [Condition], chosen: TurnLimit?) -> Bool {
  limit = chosen else return solver.shortest_crossing(conditions) is not none
  limit_check.suits(conditions, limit)
}

fn draw_condition(edit rng: Rng, first: Passenger, second: Passenger) -> Condition {
  (victim, neighbor) = if rng.chance(0.5) { (first, second) } else { (second, first) }
  bystanders = Passenger.all.filter(each => each != first and each != second)
  Condition {
    victim,
    neighbor,
    protector: if rng.chance(0.8) { rng.choice(bystanders) } else { none },
  }
}
