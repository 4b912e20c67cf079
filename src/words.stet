// Puts the game into words. Each function returns whole lines, unless it says that it's a phrase.
import ./game { Game }
import ./soup { Condition, Rim }

fn condition_line(condition: Condition) -> Text {
  Condition { victim, neighbor, protector } = condition
  exception = if protector is some(it) { " unless the {it.name} is present" } else { "" }
  "  The {victim.name} {victim.mishap} beside the {neighbor.name}{exception}.\n"
}

pub fn hand(conditions: [Condition]) -> Text {
  "Your secret conditions:\n{conditions.map(condition_line).join("")}"
}

pub fn board(game: Game) -> Text {
  "\nTurn {game.turns_used + 1} of {game.puzzle.turn_limit}. The soup is {warmth(game)}.\n"
    + rim_line(game, :near)
    + rim_line(game, :far)
}

fn warmth(game: Game) -> Str {
  stages: [Str; 5] = ["piping hot", "hot", "warm", "lukewarm", "nearly cold"]
  stages[stages.size * game.turns_used / game.puzzle.turn_limit]
}

fn rim_line(game: Game, rim: Rim) -> Text {
  here = game.position.on(rim).members().map(each => each.name)
  spoon = if game.position.spoon == rim { `\_/--` } else { "     " }
  "  {rim.name.pad_end(4)} {spoon}  {if here.is_empty() { "(nobody)" } else { here.join(" ") }}\n"
}
