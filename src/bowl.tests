import ./model { rules_in }
import ./referee { key_in }

fn client(number: Int) -> ClientId { ClientId { number } }

// A game has just begun, and each client's number is its seat.
fn bowl_of(players: Int) -> Bowl {
  var bowl = Bowl.new("miso")
  for number in 0..players { _ = bowl.join(client(number), "p{number}") }
  _ = bowl.act(client(0), :start(none), Clock.monotonic())
  bowl
}

// All that anybody is sent in a turn of four players, if they all look round after each answer.
fn transcript(take bowl: Bowl, load: Group, objectors: [Int]) -> List<Message> {
  var messages = bowl.act(client(0), :propose(load), Clock.monotonic())
  for voter in 1..4 {
    messages += bowl.act(client(voter), :answer(not objectors.has(voter)), Clock.monotonic())
    for looker in 0..4 {
      messages += bowl.act(client(looker), :look, Clock.monotonic())
    }
  }

  messages
}

test "nobody can tell who said no, or how many did" {
  bowl = bowl_of(4)
  load = Group.of([each(soup.Passenger.all)])
  expected = transcript(bowl, load, [1, 2, 3])
  for objectors in [[1, 1], [2, 2], [3, 3], [1, 2], [1, 3], [2, 3]] {
    expect transcript(bowl, load, objectors) == expected
  }
}

type Who = Int where 0 <= it < 6

// `turn` has the captain propose, and then all who are asked say yes, so that games get somewhere.
type Step =
  | join(Who)
  | leave(Who, Departure)
  | come_back(Who, place: Who)
  | act(Who, Action)
  | turn(Group)

fn Bowl.is_seated(self, who: Int) -> Bool { @players.any(player => player.id == client(who)) }

fn Bowl.take_step(edit self, step: Step) -> List<Message> {
  match step {
    :join(who) if not @is_seated(who) => @join(client(who), "p{who}")
    :leave(who, departure) if @is_seated(who) => @leave(client(who), departure, Clock.monotonic())
    :come_back(who, place) if not @is_seated(who) and @players.get(place)?.key is some(key) =>
      @come_back(client(who), key, Clock.monotonic()).messages
    :act(who, action) if @is_seated(who) => @act(client(who), action, Clock.monotonic())
    :turn(load) => {
      var messages = List<Message>()
      for action in [Action.propose(load), :answer(true)] {
        for player in copy @players {
          messages += (@act(player.id else continue, action, Clock.monotonic()) catch _ {
            continue
          })
        }
      }

      messages
    }
    else => []
  }
}

test "whoever comes, goes or acts, a player hears only their own hand and key until the end" (
  steps: List<Step>,
) {
  var bowl = bowl_of(3)
  for step in steps {
    messages = bowl.take_step(step) catch _ { continue }
    game = bowl.game else continue
    if bowl.is_paused() {
      expect messages.all(
        message => rules_in(message.text).is_empty() and key_in(message.text) is none
      )
      continue
    }

    for message in messages {
      for player in bowl.players {
        if player.id != message.to and player.key is some(key) {
          expect not message.text.contains(key.word())
        }
      }

      seat = bowl.players.first_where(player => player.id == message.to)?.seat
      own = if seat is some(it) { rules_in(words.hand(game.puzzle.hand(it))) } else { [] }
      expect rules_in(message.text).all(rule => own.has(rule))
    }

    // A game under way always has somebody there whose move it is.
    prompts = prompt_everyone(bowl.players, game).map(message => message.text)
    expect prompts.any(text => text.contains("You're the captain") or text.contains("May it sail?"))
  }
}

test "only those who have to decide are reminded of their hands" {
  var bowl = bowl_of(3)
  reminded = bowl.act(client(0), :propose(soup.nobody), Clock.monotonic())
    .filter(message => message.text.contains("secret"))
  expect reminded.map(message => message.to.number) == [1, 2]
}

// The same game, but with the other players' conditions dealt the other way round.
fn redealt(bowl: Bowl, viewer: Seat) -> Bowl {
  dealt = (bowl.game else panic("a game has begun")).puzzle
  hand = dealt.hand(viewer)
  others = dealt.conditions.filter(condition => not hand.has(condition)).reversed()
  conditions = others[..viewer * hand.size] + hand + others[viewer * hand.size..]
  other = puzzle.Puzzle.of(dealt.players, conditions) else panic("the deal doesn't matter")
  Bowl { name: bowl.name, players: bowl.players, game: Game.new(other) }
}

// All that one player is sent or refused, in a whole game in which everybody acts at random.
fn heard_in_game(take bowl: Bowl, viewer: Seat, seed: Int) -> List<Text> {
  var rng = random.new(seed), heard = List<Text>()
  while bowl.game is not none {
    actor = rng.below(bowl.players.size)
    action: Action = match rng.below(8) {
      0 => :look
      1..=4 => :propose(Group { bits: u8(rng.below(soup.group_count)) })
      else => :answer(rng.chance(0.9))
    }

    messages = bowl.act(client(actor), action, Clock.monotonic()) catch e {
      if actor == viewer { heard.push("{e}") }
      continue
    }

    heard += messages.filter(message => message.to == client(viewer)).map(message => message.text)
  }

  heard
}

test "a player hears the same whole game, ending and all, however the other hands were dealt" {
  players = each(3, 4, 5)
  viewer = each(0..players)
  bowl = bowl_of(players)
  heard = heard_in_game(bowl, viewer, seed: viewer)
  expect heard.last()?.contains("The conditions were:") == true
  expect heard_in_game(redealt(bowl, viewer), viewer, seed: viewer) == heard
}
