// A plain version of the rules on time, which shares no code with the server. It says the minute at
// which each client should be dropped, while they type, wait, come and go at random.
import random { Rng }
import server/scenarios { Checkpoint, checkpoint, write_bytes }
import /src/main { with_server }
import /src/referee { Mail, Move, Referee, key_in }
import ./helpers { late_goodbye, quiet_goodbye, wait_until }

with scenarios

// The rules on time, in whole minutes. The referee says who is at the bowl, and whose move it is.
type Timekeeper {
  start: Checkpoint,
  minute: Int = 0,
  referee: Referee = Referee { bowl: "miso" },
  last_byte: Map<Text, Int> = Map(),  // for each client that's connected
  wait_start: Map<Text, Int> = Map(),
  game_end: Map<Text, Int> = Map(),
  keys: Map<Text, Text> = Map(),  // the last that each player was shown
}

fn Timekeeper.movers(self) -> List<Text> {
  if @referee.pause is none { @referee.crossing?.movers() else [] } else { [] }
}

// Tells one move of a player's from their next.
fn Timekeeper.stage(self) -> (Int?, Bool) {
  (@referee.crossing?.turns, @referee.crossing?.load is none)
}

// The minute at which a client should be dropped, if nothing else happens.
fn Timekeeper.due(self, name: Str) -> Int? {
  if @movers().has(name) { return @wait_start[name] + 30 }
  if @referee.crossing is not none and @referee.names.has(name) { return none }
  max(@last_byte[name], @game_end.get(name) else 0) + 30
}

fn Timekeeper.record(edit self, name: Str, move: Move, sent: Mail) {
  (awaited, stage) = (@movers(), @stage())
  @referee.now = @minute * 1m
  _ = @referee.expected(name, move, sent)
  for player, text in sent {
    if key_in(text) is some(key) { @keys[player] = key }
  }

  for mover in @movers() {
    if not awaited.has(mover) or @stage() != stage { @wait_start[mover] = @minute }
  }

  if not awaited.is_empty() and @referee.crossing is none {
    for present in @referee.names { @game_end[present] = @minute }
  }
}

// Reads what everybody has been sent, and checks that just these clients have been dropped.
fn Timekeeper.collect_mail(self, dropped: [Text]) -> Mail {
  var mail = Mail()
  for name in @last_byte.keys() {
    reply = write_bytes(name, "", 10ms)
    expect reply.is_closed() == dropped.has(name)
    goodbye = if @movers().has(name) { late_goodbye } else { quiet_goodbye }
    expect reply.bytes().ends_with(goodbye) == dropped.has(name)
    mail[name] = reply.bytes().utf8_lossy()
  }

  mail
}

// Lets at least this many minutes pass, up to one in which nobody is due to be dropped.
fn Timekeeper.pass_time(edit self, minutes: Int) {
  var end = @minute + minutes
  while @last_byte.keys().filter_map(name => @due(name)).min() is some(next) and next <= end {
    dropped = @last_byte.keys().filter(name => @due(name) == next)
    wait_until(@start, next * 1m - 5s)
    _ = @collect_mail(dropped: [])
    wait_until(@start, next * 1m + 5s)
    sent = @collect_mail(dropped)
    @minute = next
    for name in dropped {
      @record(name, :hang_up, sent)
      _ = @last_byte.swap_remove(name)
    }

    end = max(end, next + 1)
  }

  // A pause ends some time within its last minute.
  if @referee.pause is some(pause) and end * 1m == pause.since + 10m {
    return @pass_time(end + 1 - @minute)
  }

  @minute = end
  wait_until(@start, end * 1m)
}

// Has one client type something. Most moves are made in turn, so that some games reach an ending.
fn Timekeeper.play(edit self, edit rng: Rng) {
  names: List<Text> = ["ann", "bob", "cy", "di"]
  is_in_turn = not @movers().is_empty() and rng.chance(0.8)
  name = rng.choice(if is_in_turn { @movers() } else { names }) else panic("there's somebody")
  choices: List<(Text, Move?)> = [
    ("load nobody\n", :load([])),
    ("no\n", :answer(false)),
    ("join miso {name}\n", :join),
    ("join miso {name}\n", :join),
    ("start\n", :start(none)),
    ("start 7\n", :start(7)),
    ("start 6\n", :start(6)),
    ("leave\n", :leave),
    ("look\n", :look),
    ("\n", none),
    (" ", none),
  ]
  in_turn = if @referee.crossing?.load is none { 0 } else { 1 }
  (typed, move) = if not @referee.names.has(name)
      and @keys.get(name) is some(key)
      and rng.chance(0.5) {
    ("back miso {key}\n", some(Move.come_back))
  } else {
    choices[if is_in_turn { in_turn } else { rng.below(choices.size) }]
  }

  reply = write_bytes(name, typed, 10ms)
  expect not reply.is_closed()
  @last_byte[name] = @minute
  var sent = @collect_mail(dropped: [])
  sent[name] = reply.bytes().utf8_lossy() + sent[name]
  if move is some(made) { @record(name, made, sent) }
  if move is some(:come_back) {
    expect sent[name].contains("is back.") == @referee.names.has(name)
  }
}

test "whoever types, waits, comes or goes, each is dropped just when their 30 minutes are up" (
  seed: Int,
) {
  set_time_limit(120s)
  with_server(() => {
    var rng = random.new(seed), timekeeper = Timekeeper { start: checkpoint() }
    pauses = rng.float() / 4.0
    for _ in 0..100 {
      timekeeper.pass_time(if rng.chance(pauses) { 1 + rng.below(45) } else { 1 })
      timekeeper.play(edit rng)
    }

    timekeeper.pass_time(200)
    expect timekeeper.last_byte.is_empty()
  })
}
