// What the scenes share. A scene runs the real main on a simulated network and clock, and its
// bowl is miso.
import net
import server/scenarios { Checkpoint, checkpoint, wait, write_bytes }
import /src/model { Rule, Scene, rules_in }
import /src/referee { key_in, load_command }

pub const hint = "When everybody is here, type start.\n"
pub const cook_answers = "Their conditions still hold, and the cook will answer for them.\n"
pub const quiet_goodbye = "You've been quiet for too long. Goodbye.\n"
pub const late_goodbye = "You took too long to move. Goodbye.\n"
pub const no_such_seat = "Sorry: no seat there has that key.\n"

pub const bowl_kept =
  "Sorry: that bowl is being kept for its crew. If you're one of them, type back BOWL KEY.\n"

// Under this name, eve's visits send the others as much as they can.
pub const longest_name = "e".repeat(20)

// The replies to these don't all fit in a connection that nobody reads.
pub const many_helps = "help\n".repeat(200)

// What a crew is shown as its game starts. The lists are in the order of the seats.
pub data Deal {
  openings: List<Text>,
  hands: List<List<Rule>>,
  keys: Map<Text, Text>,
  shortest: List<List<Text>>,  // as the plain solver finds it
}

// Sends a line on the named connection, which stays open, and returns what arrives within a second.
pub fn send(connection: Str, line: Str) -> Text {
  write_bytes(connection, "{line}\n", 1s).bytes().utf8_lossy()
}

pub fn receive(connection: Str) -> Text { write_bytes(connection, "", 1s).bytes().utf8_lossy() }

// Opens a connection, and returns the reply to its first line.
pub fn send_first(connection: Str, line: Str) -> Text {
  expect receive(connection).starts_with("Welcome")
  send(connection, line)
}

// Once a close has been read, the next write opens a new connection, which is welcomed.
pub fn is_connected(connection: Str) -> Bool {
  reply = write_bytes(connection, "", 10ms)
  not reply.is_closed() and not reply.bytes().contains("Welcome")
}

// Seats these players at one bowl, each on a connection of the same name, and reads their
// greetings.
pub fn gather(names: [Str]) {
  for name in names { _ = send(name, "join miso {name}") }
  for name in names { _ = receive(name) }
}

// Eve sits down and gets up again this many times, in one write. Returns how often she was seated.
pub fn eve_visits(times: Int, name: Str = "eve") -> Int {
  send("eve", "join miso {name}\nleave\n".repeat(times)).count("{name} sits down")
}

// Has one of these seated players start a game, and reads what each of them is shown.
pub fn start_game(names: [Str], line: Str = "start", starter: Int = 0) -> Deal {
  reply = send(names[starter], line)
  openings = names.map(name => if name == names[starter] { reply } else { receive(name) })
  var keys = Map<Text, Text>()
  for seat, opening in openings {
    expect opening.count("If you're cut off, connect again and type: back miso ") == 1
    keys[names[seat]] = key_in(opening) else panic("it's there")
  }

  hands = openings.map(opening => rules_in(opening))
  shortest = model.solve(hands.flat_map(hand => hand)) else panic("every puzzle can be solved")
  Deal { openings, hands, keys, shortest }
}

// Seats these players, and has the first of them start a game.
pub fn deal(names: [Str], line: Str = "start") -> Deal {
  gather(names)
  start_game(names, line)
}

pub fn Deal.rules(self) -> List<Rule> { @hands.flat_map(hand => hand) }

// A first load that breaks no condition.
pub fn Deal.safe_load(self) -> List<Text> { @shortest[0] }

// A first load that breaks some condition.
pub fn Deal.unsafe_load(self) -> List<Text> {
  rules = @rules()
  Scene {}.loads().first_where(load => rules.any(rule => rule.is_broken_by(Scene {}.left_by(load))))
    else panic("some first load is unsafe")
}

// Plays a turn in which everybody gives the same answer, and returns what each player was sent.
pub fn play_turn(names: [Str], captain: Int, load: [Text], answer: Str = "yes") -> List<Text> {
  var seen = names.map(_ => Text())
  seen[captain] += send(names[captain], load_command(load))
  for seat, name in names {
    if seat != captain { seen[seat] += send(name, answer) }
  }

  for seat, name in names { seen[seat] += receive(name) }
  seen
}

pub fn come_back(connection: Str, key: Str) -> Text { send_first(connection, "back miso {key}") }

// Unlike a named connection, this one reads nothing unless it's told to.
pub fn dial() -> net.Conn { net.connect("127.0.0.1", scenarios.port) }

// Moves a seat to a connection that has yet to read anything.
pub fn take_seat(key: Str) -> net.Conn {
  socket = dial()
  socket.add("back miso {key}\n")
  wait(1s)
  socket
}

// Returns all that's left to read, once the server has closed the connection.
pub fn read_to_end(socket: net.Conn) -> Text {
  var input = List<u8>()
  while socket.next() is some(bytes) { input += bytes }
  input.utf8_lossy()
}

pub fn time_since(start: Checkpoint) -> Duration { Duration.from_ms(checkpoint().at - start.at) }

pub fn wait_until(start: Checkpoint, time: Duration) { wait(time - time_since(start)) }

// Checks that the client is connected just before that time, and told why it isn't just after.
pub fn expect_dropped_at(start: Checkpoint, time: Duration, connection: Str, goodbye: Str) {
  wait_until(start, time - 5s)
  expect is_connected(connection)
  wait_until(start, time + 5s)
  reply = write_bytes(connection, "", 1s)
  expect reply.is_closed() and reply.bytes().ends_with(goodbye)
}
