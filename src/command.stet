// What a player can type.
import ./puzzle { max_turns }
import ./soup { Group, Passenger }

pub const max_name_size = 20

// A limit as a player typed it. It may be too small to be a `puzzle.TurnLimit`, but that's no slip.
// The bowl refuses it in other words, and only if nothing else stands in the way of a game.
pub type RequestedTurns = Int where 1 <= it <= max_turns

// The name of a player or a bowl. Others see it, so it mustn't be able to pass for a message.
pub type Name = Text where is_name(it)

fn is_name(word: Str) -> Bool {
  1 <= word.size <= max_name_size and word.bytes.all(byte => byte is 'a'..='z' | '0'..='9' | '-')
}

// The words after `back` aren't checked here, since any that are wrong get the same reply.
pub type Command =
  | join(bowl: Name, name: Name)
  | back(bowl: Text, key: Text)
  | play(Action)
  | leave
  | help
  | quit

// What a player can do at a bowl.
pub type Action = start(RequestedTurns?) | look | propose(Group) | answer(is_yes: Bool)

pub type ParseError =
  | unknown_command
  | bad_name
  | bad_back
  | bad_start
  | bad_load
  | ambiguous(word: Text, names: List<Text>)

pub fn parse(line: Str) -> Command {
  lowered = line.lower_ascii().replace(",", " ")
  words = lowered.words().list()
  match words {
    ["join", bowl, name] => :join(parse_name(bowl), parse_name(name))
    ["join", ..] => fail ParseError.bad_name
    ["back", bowl, key] => :back(bowl, key)
    ["back", ..] => fail ParseError.bad_back
    ["start"] => :play(:start(none))
    ["start", turns] => :play(:start(parse_turns(turns)))
    ["start", ..] => fail ParseError.bad_start
    ["look"] => :play(:look)
    ["load", ..] => :play(:propose(parse_load(words[1..])))
    ["yes" | "y"] => :play(:answer(true))
    ["no" | "n"] => :play(:answer(false))
    ["leave"] => :leave
    ["help"] => :help
    ["quit"] => :quit
    else => fail ParseError.unknown_command
  }
}

fn parse_name(word: Str) -> Name { Name.of(word) else fail ParseError.bad_name }

fn parse_turns(word: Str) -> RequestedTurns {
  claim succeeds
    == (word.bytes.all(byte => byte is '0'..='9') and 1 <= value_of_digits(word, 10) <= 60)
  claim if succeeds { result == value_of_digits(word, 10) }

  number = word.bytes.parse_digits(10) else fail ParseError.bad_start
  RequestedTurns.of(number) else fail ParseError.bad_start
}

// A proposal costs a turn, so anything that looks like a slip is refused.
fn parse_load(words: [Str]) -> Group {
  // A short form that could mean two things never becomes a proposal.
  claim if succeeds {
    every word in words {
      every one: Passenger {
        if one.name.starts_with(word) {
          not (words.size == 1 and "nobody".starts_with(word))
            and every other: Passenger { other == one or not other.name.starts_with(word) }
        }
      }
    }
  }

  fits_nobody = words is [only] and "nobody".starts_with(only)
  for word in words {
    var names: List<Text> = passengers_for(word).map(each => "{each.name}")
    if fits_nobody { names.push("nobody") }
    if names.size > 1 { fail ParseError.ambiguous(word, names) }
  }

  if fits_nobody { return soup.nobody }
  load = Group.of(words.flat_map(passengers_for))
  if words.is_empty() or load.size() != words.size { fail ParseError.bad_load }
  load
}

// The start of a name will do.
fn passengers_for(word: Str) -> List<Passenger> {
  Passenger.all.filter(each => each.name.starts_with(word))
}
