// What a player can type.

pub const max_name_size = 20

// The name of a player or a bowl. Others see it, so it mustn't be able to pass for a message.
pub type Name = Text where is_name(it)

fn is_name(word: Str) -> Bool {
  1 <= word.size <= max_name_size and word.bytes.all(byte => byte is 'a'..='z' | '0'..='9' | '-')
}

pub type Command = join(bowl: Name, name: Name) | play(Action) | leave | quit

// What a player can do at a bowl.
pub type Action = start | look

pub type ParseError = unknown_command | bad_name

pub fn parse(line: Str) -> Command {
  lowered = line.lower_ascii()
  match lowered.words().list() {
    ["join", bowl, name] => :join(parse_name(bowl), parse_name(name))
    ["join", ..] => fail ParseError.bad_name
    ["start"] => :play(:start)
    ["look"] => :play(:look)
    ["leave"] => :leave
    ["quit"] => :quit
    else => fail ParseError.unknown_command
  }
}

fn parse_name(word: Str) -> Name { Name.of(word) else fail ParseError.bad_name }
