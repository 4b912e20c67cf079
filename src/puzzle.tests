import ./model { Rule }

fn as_rules(conditions: [Condition]) -> List<Rule> {
  conditions.map(condition => Rule {
    victim: condition.victim.name,
    neighbor: condition.neighbor.name,
    protector: condition.protector.map(protector => "{protector.name}"),
  })
}

fn invented(seed: Int, players: PlayerCount, chosen: TurnLimit? = none) -> Puzzle {
  var rng = random.new(seed)
  invent(edit rng, players, chosen)
}

fn expect_promises_kept(puzzle: Puzzle) {
  rules = as_rules(puzzle.conditions)
  expect model.solve(rules)?.size == puzzle.shortest.size
  expect 5 < puzzle.shortest.size <= puzzle.turn_limit
  for rule in rules {
    loads = model.solve(rules.filter(other => other != rule), rule) else panic("it doesn't matter")
    expect loads.size <= puzzle.turn_limit
  }
}

test "a plain search agrees that each puzzle keeps the spec's promises" {
  expect_promises_kept(invented(each(0..5), each(2, 3, 4, 5)))
}

test "every crew gets a puzzle that keeps those promises within any limit that it may choose" {
  limit = each(7..=60)
  puzzle = invented(limit, each(2, 3, 4, 5), limit)
  expect puzzle.turn_limit == limit
  expect_promises_kept(puzzle)
}

// Otherwise `Puzzle.of` would throw away good puzzles, and nothing else would show it.
test "the crossing that shows a condition to matter is as short as a plain search can find" {
  var rng = random.new(each(0..6))
  conditions = draw_conditions(edit rng, each(6, 10))
  for condition in conditions {
    others = conditions.filter(other => other != condition)
    loads = crossing_that_breaks(condition, others)
    expect loads?.size == model.solve(as_rules(others), as_rules([condition])[0])?.size
    if loads is some(found) { expect is_playable(others, found) }
  }
}

test "every condition goes to just one player" {
  puzzle = invented(each(0..5), each(2, 3, 4, 5))
  hands = List.filled_by(puzzle.players, seat => copy puzzle.hand(seat))
  expect hands.flat_map(hand => hand) == puzzle.conditions
  expect Set.of(puzzle.conditions).size == puzzle.conditions.size
}

test "each condition is about its own pair, and any protector is a third passenger" (
  seed: Int,
  players: PlayerCount,
  chosen: TurnLimit?,
) {
  conditions = invented(seed, players, chosen).conditions
  pairs = conditions.map(condition => Group.of([condition.victim, condition.neighbor]))
  expect pairs.all(pair => pair.size() == 2) and Set.of(pairs).size == pairs.size
  for at, condition in conditions {
    if condition.protector is some(protector) { expect not pairs[at].has(protector) }
  }
}

test "puzzles vary" {
  puzzles = List.filled_by(30, seed => invented(seed, 3))
  expect Set.of(puzzles.map(puzzle => puzzle.conditions)).size == 30
  expect Set.of(puzzles.map(puzzle => puzzle.shortest.size)).size > 1
}

test "puzzles vary even for the largest crew and the tightest limit" {
  puzzles = List.filled_by(30, seed => invented(seed, 5, 7))
  expect Set.of(puzzles.map(puzzle => puzzle.conditions.sorted_by(each => "{each}"))).size == 30
}

test "a puzzle is refused if its crossing, or one that a condition rules out, is over the limit" {
  puzzles = List.filled_by(30, seed => invented(seed, 5))
  long = puzzles.first_where(puzzle => puzzle.shortest.size == 9) else panic("some take nine")
  expect Puzzle.of(5, long.conditions, 8) is none

  short = puzzles.first_where(puzzle => puzzle.shortest.size == 7) else panic("some take seven")
  expect Puzzle.of(5, short.conditions, 7) is none
  expect Puzzle.of(5, short.conditions, short.turn_limit) is not none
}

test "a puzzle is refused if a condition adds nothing, or a hand is short, or it has no solution" {
  good = invented(1, 3).conditions
  expect Puzzle.of(3, good) is not none
  expect Puzzle.of(3, good[..5] + [good[0]]) is none
  expect Puzzle.of(3, good[..5]) is none

  three_pairs = [
    Condition { victim: :pea, neighbor: :crouton },
    Condition { victim: :dumpling, neighbor: :carrot },
    Condition { victim: :noodle, neighbor: :leek },
  ]
  expect Puzzle.of(3, good[..3] + three_pairs) is none
}

// `invent` tries until it succeeds, and holds up the server while it does.
test "at least one draw in five makes a puzzle" {
  players: PlayerCount = each(2, 3, 4, 5)
  var rng = random.new(7), accepted = 0
  for _ in 0..100 {
    puzzle =
      Puzzle.of(players, draw_conditions(edit rng, players * hand_size(players))) else continue
    if puzzle.shortest.size > trips_without_conditions { accepted += 1 }
  }

  expect accepted >= 20
}

// Most of these draws come up short, and then cost far less than one with no chosen limit.
test "at least one draw in 200 makes a puzzle, however tight the limit" {
  players: PlayerCount = each(2, 3, 4, 5)
  limit = each(7, 8, 9)
  var rng = random.new(7), accepted = 0, draws = 0
  while accepted < 20 {
    draws += 1
    expect draws <= 20 * 200
    conditions = draw_conditions(edit rng, players * hand_size(players), limit)
    puzzle = Puzzle.of(players, conditions, limit) else continue
    if puzzle.shortest.size > trips_without_conditions { accepted += 1 }
  }
}
