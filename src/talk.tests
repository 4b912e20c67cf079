// Types lines at two bowls, and compares all that anybody is sent with what a plain referee says.
import random { Rng }
import ./model
import ./referee { Crossing, Mail, Move, Referee, key_in, load_command }

with Shared = state.new()

// One more than a bowl can seat. Both bowls use the same names.
const names: List<Text> = ["ann", "bob", "cy", "di", "ed", "flo"]

// A contrary crew lets the soup go cold, a restless one walks out on its watchers, and a flaky one
// has a bad network.
type Mood = steady | contrary | restless | flaky

// `plan` is a way on from where the passengers are, last load first.
type Party {
  ids: List<ClientId>,
  referee: Referee,
  keys: Map<Text, Text> = Map(),  // the last that each player was shown
  plan: List<List<Text>> = [],
  mood: Mood = :steady,
}

fn connect() -> ClientId { shared_state.change(Shared, (state, _) => state.connect()) }

fn Party.new(bowl: Str) -> Party {
  Party { ids: names.map(_ => connect()), referee: Referee { bowl } }
}

fn take_outbox(id: ClientId) -> state.Outbox {
  shared_state.change(Shared, (state, _) => state.take_outbox(id))
}

fn Party.take_outbox(edit self, at: Int) -> state.Outbox {
  outbox = take_outbox(@ids[at])
  if key_in(outbox.text) is some(key) { @keys[names[at]] = key }
  outbox
}

fn Party.collect_mail(edit self) -> Mail {
  var mail = Mail()
  for at in 0..@ids.size {
    text = @take_outbox(at).text
    if not text.is_empty() { mail[names[at]] = text }
  }

  mail
}

// Makes a move on the server.
fn Party.make(edit self, name: Str, move: Move) {
  edit id = @ids[names.find(name) else panic("it's one of the names")]
  match move {
    :join => run_line(id, "join {@referee.bowl} {name}")
    :leave => run_line(id, "leave")
    :start(none) => run_line(id, "start")
    :start(some(turns)) => run_line(id, "start {turns}")
    :look => run_line(id, "look")
    :load(load) => run_line(id, load_command(load))
    :answer(is_yes) => run_line(id, if is_yes { "yes" } else { "no" })
    :hang_up | :quit => {
      if move is :quit { run_line(id, "quit") }
      disconnect(id)
      id = connect()
    }
    :come_back => id = come_back(id, "back {@referee.bowl} {@keys.get(name) else "x"}")
  }
}

// Types the line on a new connection, and returns the one that the player goes on with. That's the
// old one if they're refused, and then the refusal is passed on to it.
fn come_back(old_id: ClientId, line: Str) -> ClientId {
  new_id = connect()
  run_line(new_id, line)
  reply = take_outbox(new_id).text
  (kept, dropped) = if reply.starts_with("Sorry") { (old_id, new_id) } else { (new_id, old_id) }
  disconnect(dropped)
  shared_state.change(Shared, (state, tx) => state.tell(edit tx, kept, reply))
  kept
}

// Makes a move on the server and before the referee, and returns what was sent.
fn Party.play(edit self, name: Str, move: Move) -> Mail {
  @make(name, move)
  before = copy @referee.crossing
  sent = @collect_mail()
  expect sent == @referee.expected(name, move, sent)

  if @referee.crossing is some(crossing) {
    if before is none { @plan = crossing.shortest.reversed() }
    if before is some(earlier) and earlier.trips < crossing.trips {
      load =
        model.everyone.filter(each => earlier.scene.near.has(each) != crossing.scene.near.has(each))
      if @plan.last()?.sorted() == load { _ = @plan.pop() } else { @plan.push(load) }
    }
  }

  sent
}

// Most moves are made in turn and get somewhere, or few games would reach an ending.
fn Party.choose(self, edit rng: Rng) -> (Text, Move) {
  anybody = names[rng.below(names.size)]
  passengers = rng.sample(model.everyone, rng.below(4))
  start = Move.start(
    if rng.chance(0.5) {
      none
    } else {
      rng.below(if rng.chance(0.5) { 13 } else { 63 })
    }
  )
  crossing = @referee.crossing else {
    moves: List<Move> = [
      :join,
      :join,
      :join,
      :leave,
      :come_back,
      start,
      :look,
      :load(passengers),
      :answer(true),
    ]
    return (anybody, moves[rng.below(moves.size)])
  }

  if @referee.pause is not none and rng.chance(0.5) {
    return (anybody, if rng.chance(0.7) { :come_back } else { :join })
  }

  mover = rng.choice(crossing.movers()) else panic("it's somebody's move")
  match rng.below(50) {
    0 => (anybody, [Move.leave, :quit, :hang_up][rng.below(3)])
    1 => (anybody, if rng.chance(0.5) { :join } else { start })
    2 => (anybody, :come_back)
    3..=4 => (anybody, :look)
    5..=6 => (anybody, :load(passengers))
    7..=8 => (anybody, :answer(rng.chance(0.5)))
    9..=16 if @mood is :restless => (mover, :leave)
    17..=20 if @mood is :restless => (anybody, :join)
    25..=30 if @mood is :flaky => (if rng.chance(0.5) { mover } else { anybody }, :hang_up)
    31..=42 if @mood is :flaky => (anybody, :come_back)
    _ if crossing.load is not none =>
      (mover, :answer(rng.chance(if @mood is :contrary { 0.5 } else { 0.95 })))
    9..=24 => (mover, :load(passengers))
    else => (mover, :load(@plan.last() else panic("they aren't across yet")))
  }
}

// Returns everything that was sent.
fn play_at_random(seed: Int, moves: Int) -> Text {
  var rng = random.new(seed), parties = [Party("miso"), Party("borscht")], all_sent = Text()
  for _ in 0..moves {
    _ = tasks.sleep(3s)  // The referee doesn't count arrivals, so stay under their limit.
    for edit party in parties { party.referee.now += 3s }
    at = rng.below(2)
    if parties[at].referee.crossing is none {
      parties[at].mood = Mood.all[rng.below(Mood.all.size)]
    }

    (name, move) = parties[at].choose(edit rng)
    for _, text in parties[at].play(name, move) { all_sent += text }
    expect parties[1 - at].collect_mail().is_empty()
  }

  all_sent
}

test "a long evening goes just as the referee says, and has every kind of turn and ending" {
  set_time_limit(120s)
  sent = play_at_random(seed: 1, moves: 4000)
  for event in [
    "none is shorter",
    "more than it needed",
    "gone cold",
    "The crew has gone",
    "you overlooked",
    "Loads that sailed",
    "cook will answer",
    "is cut off",
    "(away)",
    "seat is being kept",
    "bowl is being kept",
    "is back",
    "no seat there",
    "You're watching",
    "bowl is full",
    "start TURNS",
    "fewer than 7 turns",
  ] {
    expect sent.contains(event)
  }
}

test "any evening goes just as the referee says" (seed: Int) {
  _ = play_at_random(seed, moves: 300)
}

// Ann sits in the crew or watches. The others move at random, and no time passes while they do.
test "whatever the others do, a player who reads once a minute is never cut off" (seed: Int) {
  set_time_limit(120s)
  var rng = random.new(seed), party = Party("miso")
  is_watching = each(false, true)
  if not is_watching { party.make("ann", :join) }
  for name in names[1..4] { party.make(name, :join) }
  party.make("bob", :start(if rng.chance(0.5) { none } else { 60 }))
  if is_watching { party.make("ann", :join) }

  // Those who stay get through a game, which those who come and go would abandon.
  plays: List<Move> = [
    :start(none),
    :start(60),
    :look,
    :load(["pea"]),
    :answer(true),
    :answer(false),
  ]
  visits: List<Move> = [:join, :join, :leave, :hang_up, :come_back, :come_back]
  stayers = rng.below(4)
  for _ in 0..2 {
    for _ in 0..5000 {
      at = 1 + rng.below(names.size - 1)
      moves = if at <= stayers { plays } else { plays + visits }
      party.make(names[at], moves[rng.below(moves.size)])
      _ = party.take_outbox(at)
    }

    expect not party.take_outbox(0).is_last
    _ = tasks.sleep(1m)
  }
}

// Each of the four is cut off and comes back as often as they may, just as they become captain.
fn Party.use_up_returns(edit self) {
  for round in 0..20 {
    at = 1 + round % 4
    _ = @take_outbox(at)
    @make(names[at], :hang_up)
    @make(names[at], :come_back)
  }
}

fn Party.join_with_long_name(self, at: Int) {
  run_line(@ids[at], "join {@referee.bowl} {names[at].pad_end(20, 'x')}")
}

// Ann watches a whole game, and is then dealt into the next, which can't go on without her.
test "four players who say all that they can in a minute don't get a fifth cut off" {
  var party = Party("m".repeat(20))
  turns: Int? = each(none, 60)
  for at in 1..5 { party.join_with_long_name(at) }
  party.make("bob", :start(turns))
  party.join_with_long_name(0)
  _ = tasks.sleep(1m)
  _ = party.take_outbox(0)

  party.use_up_returns()
  for turn in 0..60 {
    party.make(names[1 + turn % 4], :load(["crouton", "dumpling"]))
    for at in 1..5 {
      party.make(names[at], :answer(false))
      _ = party.take_outbox(at)
    }
  }

  for _ in 0..30 {
    party.make("ed", :leave)
    party.join_with_long_name(4)
  }

  party.make("bob", :start(turns))
  party.use_up_returns()
  outbox = party.take_outbox(0)
  expect not outbox.is_last
  expect outbox.text.contains("gone cold") and outbox.text.count("is back.") == 40
}

// The names of the passengers that a load proposes, or else the reason that its captain is given.
fn reading_of(typed: [Text]) -> Text {
  parsed = command.parse("load {typed.join(" ")}") catch e { return words.explain_parse_error(e) }
  :play(:propose(load)) = parsed else panic("it's a load")
  load.members().map(each => each.name).sorted().join(" ")
}

const passengers_in_order: List<Text> = ["pea", "crouton", "dumpling", "carrot", "noodle", "leek"]

fn expected_reading_of(typed: [Text]) -> Text {
  known = passengers_in_order + if typed.size == 1 { ["nobody"] } else { [] }
  var meant = Set<Text>()
  for word in typed {
    fitting = known.filter(name => name.starts_with(word))
    if fitting.size > 1 { return "\"{word}\" could mean {fitting[0]} or {fitting[1]}." }
    meant.extend(fitting)
  }

  if meant.size < typed.size {
    return "name each passenger once, as in load pea leek, or type load nobody."
  }

  meant.keys().filter(name => name != "nobody").sorted().join(" ")
}

test "any load of up to three words is proposed only if each word can mean just one thing" {
  var forms: List<Text> = ["x", "peanut", "ea"]
  for name in passengers_in_order + ["nobody"] {
    for size in 1..=name.size { forms.push_unique(name[..size]) }
  }

  for only in forms { expect reading_of([only]) == expected_reading_of([only]) }
  for first in forms {
    for second in forms {
      expect reading_of([first, second]) == expected_reading_of([first, second])
      for third in forms {
        expect reading_of([first, second, third]) == expected_reading_of([first, second, third])
      }
    }
  }
}
