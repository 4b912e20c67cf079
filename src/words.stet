// Puts the game into words. Each function returns whole lines, unless it says that it's a phrase.
import ./game { Game, Outcome, Report }
import ./soup { Condition, Group, Position, Rim }

pub const help = """
  Six passengers have to cross the soup, in a spoon that holds two and may go empty.
  Each player secretly knows of some who can't be left together on the rim that
  the spoon leaves. The captain proposes a load, and the others answer anonymously.
  It sails if all say yes. A proposal takes a turn whether it sails or not, but one
  that all agree to and that breaks a condition spills, and takes two.
    join BOWL NAME   sit down at a bowl with your friends, 2 to 5 in all
    start [TURNS]    begin a crossing, with your own turn limit if you like
    load pea leek    as captain, propose a load (or: load p l, load nobody)
    yes, no          answer a proposal (or: y, n)
    look             see the rims, your conditions and what has been refused
    back BOWL KEY    take your seat back, if you were cut off
    leave            get up from the bowl
    quit             hang up

  """

// A phrase, such as "the pea and the leek".
fn names(group: Group) -> Text {
  members = group.members().map(each => "the {each.name}")
  match members {
    [] => "nobody"
    [only] => only
    [.., last] => "{members[..members.size - 1].join(", ")} and {last}"
  }
}

// A phrase for a column, such as "pea leek".
fn roster(group: Group) -> Text {
  if group == soup.nobody { "(nobody)" } else { group.members().map(each => each.name).join(" ") }
}

fn condition_line(condition: Condition) -> Text {
  Condition { victim, neighbor, protector } = condition
  exception = if protector is some(it) { " unless the {it.name} is present" } else { "" }
  "  The {victim.name} {victim.mishap} beside the {neighbor.name}{exception}.\n"
}

pub fn hand(conditions: [Condition]) -> Text {
  "Your secret conditions:\n{conditions.map(condition_line).join("")}"
}

pub fn board(game: Game) -> Text {
  "\nTurn {game.turns_used + 1} of {game.puzzle.turn_limit}. The soup is {warmth(game)}.\n"
    + rim_line(game, :near)
    + rim_line(game, :far)
}

fn warmth(game: Game) -> Str {
  stages: [Str; 5] = ["piping hot", "hot", "warm", "lukewarm", "nearly cold"]
  stages[stages.size * game.turns_used / game.puzzle.turn_limit]
}

fn rim_line(game: Game, rim: Rim) -> Text {
  spoon = if game.position.spoon == rim { `\_/--` } else { "     " }
  "  {rim.name.pad_end(4)} {spoon}  {roster(game.position.on(rim))}\n"
}

// The crew's shared memory, from which they can work out each other's conditions.
pub fn history(game: Game) -> Text {
  group_list("Loads that sailed left behind:", left_behind_by(game.sailed))
    + group_list("Refused loads would have left behind:", game.refused)
}

fn left_behind_by(loads: [Group]) -> List<Group> {
  var position = soup.start, groups = List<Group>()
  for load in loads {
    position = position.after(load)
    groups.push_unique(position.left)
  }

  groups
}

fn group_list(heading: Str, groups: [Group]) -> Text {
  if groups.is_empty() { return "" }
  lines = groups.map(group => "  {roster(group)}\n")
  "{heading}\n{lines.join("")}"
}

pub fn proposal(position: Position, load: Group) -> Text {
  "The spoon would carry {names(load)} to the {position.spoon.opposite().name} rim.\n"
    + "That would leave {names(position.after(load).left)} behind.\n"
}

pub fn report(report: Report) -> Text {
  match report.verdict {
    :sailed => "Everybody said yes. The spoon sails with {names(report.load)} aboard.\n"
    :voted_down => "Somebody said no. The spoon stays where it is.\n"
    :spilled =>
      "Everybody said yes, but that load breaks a condition! It spills, and doesn't sail.\n"
  }
}

// Tells a player, after a spill, which conditions of theirs it broke.
pub fn overlooked(conditions: [Condition], left: Group) -> Text {
  broken = conditions.filter(condition => condition.forbids(left))
  if broken.is_empty() { return "" }
  "Just between us, you overlooked this:\n{broken.map(condition_line).join("")}"
}

pub fn ending(game: Game, outcome: Outcome) -> Text {
  puzzle = game.puzzle
  trips = game.sailed.size
  var text = match outcome {
    :across => {
      extra = trips - puzzle.shortest.size
      "\nEverybody is across, on turn {game.turns_used} of {puzzle.turn_limit}!\n"
        + "Your crossing took {trips} trips, "
        + if extra == 0 {
          "and none is shorter.\n"
        } else {
          "which is {extra} more than it needed.\n"
        }
    }
    :cold => "\nThe soup has gone cold, after {game.turns_used} turns and {trips.with_noun("trip", "trips")}.\n"
  }

  text.add("The shortest crossing takes {puzzle.shortest.size} trips:\n")
  for at, load in puzzle.shortest {
    text.add("  {at + 1}. {if at % 2 == 0 { "over" } else { "back" }} with {names(load)}\n")
  }

  text + all_conditions(puzzle.conditions)
}

// They're sorted, because the order of the hands would tell who had been saying no.
fn all_conditions(conditions: [Condition]) -> Text {
  "The conditions were:\n" + conditions.map(condition_line).sorted().join("")
}

// The ending is the same however the conditions were dealt.
pub proof fn ending_hides_the_deal(a: Game, b: Game, outcome: Outcome) {
  require a.sailed == b.sailed and a.turns_used == b.turns_used
  require a.puzzle.turn_limit == b.puzzle.turn_limit and a.puzzle.shortest == b.puzzle.shortest
  require is_permutation(a.puzzle.conditions, b.puzzle.conditions)
  claim ending(a, outcome) == ending(b, outcome)

  order_is_hidden(a.puzzle.conditions, b.puzzle.conditions)
}

proof fn order_is_hidden(a: [Condition], b: [Condition]) {
  require is_permutation(a, b) and a.size <= 10
  claim all_conditions(a) == all_conditions(b)

  spec these = a.map(condition_line).sorted()
  spec those = b.map(condition_line).sorted()
  permutation_sorted(these, those, (line, next) => line < next)
}
