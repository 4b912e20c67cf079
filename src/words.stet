// All that the server says. Each function returns whole lines, unless it says that it's a phrase.
import ./bowl { Departure }
import ./command { ParseError, max_name_size }
import ./game { Game, Outcome, Report }
import ./puzzle { max_turns, min_turns }
import ./soup { Condition, Group, Position, Rim }
import ./state

// Greetings and goodbyes

pub const welcome = "Welcome to Ferry Across the Soup. Type join BOWL NAME to sit down, or help.\n"

pub const help = """
  Six passengers have to cross the soup, in a spoon that holds two and may go empty.
  Each player secretly knows of some who can't be left together on the rim that
  the spoon leaves. The captain proposes a load, and the others answer anonymously.
  It sails if all say yes. A proposal takes a turn whether it sails or not, but one
  that all agree to and that breaks a condition spills, and takes two.
    join BOWL NAME   sit down at a bowl with your friends, 2 to 5 in all
    start [TURNS]    begin a crossing, with your own turn limit if you like
    load pea leek    as captain, propose a load (or: load p l, load nobody)
    yes, no          answer a proposal (or: y, n)
    look             see the rims, your conditions and what has been refused
    back BOWL KEY    take your seat back, if you were cut off
    leave            get up from the bowl
    quit             hang up

  """

pub const goodbye = "Goodbye.\n"
pub const kitchen_is_full = "The kitchen is full. Try again later.\n"
pub const kitchen_is_closing = "The kitchen is closing. Goodbye.\n"
pub const quiet_too_long = "You've been quiet for too long. Goodbye.\n"
pub const too_slow_to_move = "You took too long to move. Goodbye.\n"
pub const too_far_behind = "You fell too far behind. Goodbye.\n"
pub const line_too_long = "That line is too long. Goodbye.\n"
pub const seat_taken_back = "Your seat was taken back from another connection. Goodbye.\n"

// Refusals. Each explanation is a phrase for `sorry`.

pub fn sorry(explanation: Str) -> Text { "Sorry: {explanation}\n" }

pub fn explain_parse_error(error: ParseError) -> Text {
  match error {
    :unknown_command => "that isn't a command. Type help to see them."
    :bad_name => "type join BOWL NAME, each up to {max_name_size} of a-z, 0-9 and -."
    :bad_back => "type back BOWL KEY."
    :bad_start => "type start, or start TURNS with a number from {min_turns} to {max_turns}."
    :bad_load => "name each passenger once, as in load pea leek, or type load nobody."
    :ambiguous(word, names) => "\"{word}\" could mean {names.join(" or ")}."
  }
}

pub table explain_state_refusal(refusal: state.Refusal) -> Text {
  :already_seated => "you're already at a bowl."
  :not_seated     => "sit down first, with join BOWL NAME."
}

pub table explain_bowl_refusal(refusal: bowl.Refusal) -> Text {
  :name_taken      => "somebody at that bowl has that name."
  :seat_kept       => "that seat is being kept. If it's yours, type back BOWL KEY."
  :bowl_kept       => "that bowl is being kept for its crew. If you're one of them, type back BOWL KEY."
  :bowl_full       => "that bowl is full."
  :bowl_busy       => "too many have come and gone at that bowl. Try again in a minute."
  :wrong_key       => "no seat there has that key."
  :back_too_often  => "you've come back too often. Try again in a minute."
  :too_few_players => "wait for a friend to join this bowl."
  :too_few_turns   => "no puzzle can be solved in fewer than {min_turns} turns."
  :game_under_way  => "a crossing is already under way."
  :no_game         => "no crossing is under way."
  :watching        => "you're watching until the next crossing."
}

pub table explain_game_refusal(refusal: game.Refusal) -> Text {
  :game_over      => "the crossing is over."
  :not_captain    => "you aren't the captain this turn."
  :vote_under_way => "a load is still waiting for its answers."
  :too_heavy      => "the spoon holds only two."
  :wrong_rim      => "passengers can board only from the rim where the spoon is."
  :not_asked      => "nobody is waiting for an answer from you."
}

// Coming and going

pub const how_to_start = "When everybody is here, type start.\n"
pub const cook_takes_over = "Their conditions still hold, and the cook will answer for them.\n"
pub const crew_has_gone = "The crew has gone. {how_to_start}"

// A phrase for `roll_call`.
pub fn listed_name(name: Str, is_away: Bool) -> Text {
  "{name}{if is_away { " (away)" } else { "" }}"
}

pub fn roll_call(listed: [Text]) -> Text { "At this bowl: {listed.join(", ")}.\n" }

pub fn arrival(name: Str, roll: Str) -> Text { "{name} sits down. {roll}" }

pub fn departure(name: Str, how: Departure) -> Text {
  match how {
    :for_good => "{name} leaves the bowl.\n"
    :cut_off => "{name} is cut off.\n"
  }
}

pub fn way_back(bowl_name: Str, key: Str) -> Text {
  "If you're cut off, connect again and type: back {bowl_name} {key}\n"
}

pub fn comeback(name: Str) -> Text { "{name} is back.\n" }

// Whose move it is

pub const ask_for_load =
  "You're the captain. Type load and one or two passengers, or load nobody.\n"

pub const ask_for_answer = "May it sail? Type yes or no.\n"
pub const answer_is_in = "Your answer is in.\n"
pub const watching = "You're watching until the next crossing.\n"

pub fn captain_is(name: Str) -> Text { "The captain is {name}.\n" }

pub fn waiting_for(voters: [Str]) -> Text { "Waiting for {voters.join(", ")}.\n" }

// The game

pub const how_to_play_again = "\nTo play again, type start.\n"

pub fn opening(starter: Str) -> Text {
  "\n{starter} starts a crossing. Get everybody to the far rim before the soup is cold.\n"
}

// A phrase, such as "the pea and the leek".
fn names(group: Group) -> Text {
  members = group.members().map(each => "the {each.name}")
  match members {
    [] => "nobody"
    [only] => only
    [.., last] => "{members[..members.size - 1].join(", ")} and {last}"
  }
}

// A phrase for a column, such as "pea leek".
fn roster(group: Group) -> Text {
  if group == soup.nobody { "(nobody)" } else { group.members().map(each => each.name).join(" ") }
}

fn condition_line(condition: Condition) -> Text {
  Condition { victim, neighbor, protector } = condition
  exception = if protector is some(it) { " unless the {it.name} is present" } else { "" }
  "  The {victim.name} {victim.mishap} beside the {neighbor.name}{exception}.\n"
}

pub fn hand(conditions: [Condition]) -> Text {
  "Your secret conditions:\n{conditions.map(condition_line).join("")}"
}

pub fn board(game: Game) -> Text {
  "\nTurn {game.turns_used + 1} of {game.puzzle.turn_limit}. The soup is {warmth(game)}.\n"
    + rim_line(game, :near)
    + rim_line(game, :far)
}

fn warmth(game: Game) -> Str {
  stages: [Str; 5] = ["piping hot", "hot", "warm", "lukewarm", "nearly cold"]
  stages[stages.size * game.turns_used / game.puzzle.turn_limit]
}

fn rim_line(game: Game, rim: Rim) -> Text {
  spoon = if game.position.spoon == rim { `\_/--` } else { "     " }
  "  {rim.name.pad_end(4)} {spoon}  {roster(game.position.on(rim))}\n"
}

// The crew's shared memory, from which they can work out each other's conditions.
pub fn history(game: Game) -> Text {
  group_list("Loads that sailed left behind:", left_behind_by(game.sailed))
    + group_list("Refused loads would have left behind:", game.refused)
}

fn left_behind_by(loads: [Group]) -> List<Group> {
  var position = soup.start, groups = List<Group>()
  for load in loads {
    position = position.after(load)
    groups.push_unique(position.left)
  }

  groups
}

fn group_list(heading: Str, groups: [Group]) -> Text {
  if groups.is_empty() { return "" }
  lines = groups.map(group => "  {roster(group)}\n")
  "{heading}\n{lines.join("")}"
}

pub fn new_proposal(captain: Str, position: Position, load: Group) -> Text {
  "\n{captain} proposes a load.\n{proposal(position, load)}"
}

pub fn proposal(position: Position, load: Group) -> Text {
  "The spoon would carry {names(load)} to the {position.spoon.opposite().name} rim.\n"
    + "That would leave {names(position.after(load).left)} behind.\n"
}

pub fn report(report: Report) -> Text {
  match report.verdict {
    :sailed => "Everybody said yes. The spoon sails with {names(report.load)} aboard.\n"
    :voted_down => "Somebody said no. The spoon stays where it is.\n"
    :spilled =>
      "Everybody said yes, but that load breaks a condition! It spills, and doesn't sail.\n"
  }
}

// Tells a player, after a spill, which conditions of theirs it broke.
pub fn overlooked(conditions: [Condition], left: Group) -> Text {
  broken = conditions.filter(condition => condition.forbids(left))
  if broken.is_empty() { return "" }
  "Just between us, you overlooked this:\n{broken.map(condition_line).join("")}"
}

pub fn ending(game: Game, outcome: Outcome) -> Text {
  puzzle = game.puzzle
  trips = game.sailed.size
  var text = match outcome {
    :across => {
      extra = trips - puzzle.shortest.size
      "\nEverybody is across, on turn {game.turns_used} of {puzzle.turn_limit}!\n"
        + "Your crossing took {trips} trips, "
        + if extra == 0 {
          "and none is shorter.\n"
        } else {
          "which is {extra} more than it needed.\n"
        }
    }
    :cold => "\nThe soup has gone cold, after {game.turns_used} turns and {trips.with_noun("trip", "trips")}.\n"
  }

  text.add("The shortest crossing takes {puzzle.shortest.size} trips:\n")
  for at, load in puzzle.shortest {
    text.add("  {at + 1}. {if at % 2 == 0 { "over" } else { "back" }} with {names(load)}\n")
  }

  text + all_conditions(puzzle.conditions)
}

// They're sorted, because the order of the hands would tell who had been saying no.
fn all_conditions(conditions: [Condition]) -> Text {
  "The conditions were:\n" + conditions.map(condition_line).sorted().join("")
}

// The ending is the same however the conditions were dealt.
pub proof fn ending_hides_the_deal(a: Game, b: Game, outcome: Outcome) {
  require a.sailed == b.sailed and a.turns_used == b.turns_used
  require a.puzzle.turn_limit == b.puzzle.turn_limit and a.puzzle.shortest == b.puzzle.shortest
  require is_permutation(a.puzzle.conditions, b.puzzle.conditions)
  claim ending(a, outcome) == ending(b, outcome)

  order_is_hidden(a.puzzle.conditions, b.puzzle.conditions)
}

proof fn order_is_hidden(a: [Condition], b: [Condition]) {
  require is_permutation(a, b) and a.size <= 10
  claim all_conditions(a) == all_conditions(b)

  spec these = a.map(condition_line).sorted()
  spec those = b.map(condition_line).sorted()
  permutation_sorted(these, those, (line, next) => line < next)
}
