// Runs five checks of the built server over real sockets: many full bowls playing at once, three
// kinds of last line before a hang-up, and the limit on paused games. Each gets a new server, so
// they can run in any order. The server's path is in PROGRAM, and a free port is in PORT.
import error
import exec
import net
import settings
import tasks
import unix

const bowl_count = 100
const crew_size = 5
const hang_up_tries = 500  // A line is lost only in a race, so it takes many tries to show.
const max_paused_games = 1000

fn main() {
  with_server(check_full_bowls)
  with_server(check_last_answers)
  with_server(check_last_loads)
  with_server(check_last_quits)
  with_server(check_limit_on_pauses)
}

// Starts a server for this check, and expects it to stop cleanly afterward.
fn with_server(check: fn(net.Port) fails error.Error) {
  program = Env.get("PROGRAM") else panic("PROGRAM isn't set")
  port = settings.port("PORT") else panic("PORT isn't set")
  command = exec.any_program(program, ["--listen", "127.0.0.1:{port}"])
  :started(server) = exec.start(command, exec.Start { output: :pipe, error: :inherit })
    else panic("the server didn't start")
  if Exec.stream(server, :output)?.next() is none { panic("the server didn't start") }

  check(port)

  // On Windows, :term is a kill.
  stopped = exec.stop(server, :term, 10s)
  if stopped is not :exited(0) and Process.system() is not :windows {
    panic("the server didn't stop cleanly")
  }
}

// The tightest limit is the hardest to invent a puzzle for, and the loosest makes the longest game.
fn check_full_bowls(port: net.Port) {
  choices: List<Int?> = [none, 7, 60]
  for round, turns in choices {
    tasks.each_index(bowl_count, number => play_until_cold(port, "{round}-{number}", turns))
  }
}

fn check_last_answers(port: net.Port) {
  for number in 0..hang_up_tries { say_no_and_hang_up(port, "{number}") }
}

fn check_last_loads(port: net.Port) {
  tasks.each_index(hang_up_tries, max_tasks: 20, number => {
    propose_and_reset(port, "{number}", lines_before: [0, 1, 100, 1000, 10_000][number % 5])
  })
}

fn check_last_quits(port: net.Port) {
  tasks.each_index(
    hang_up_tries,
    max_tasks: bowl_count,
    number => quit_and_hang_up(port, "{number}"),
  )
}

fn check_limit_on_pauses(port: net.Port) {
  // A game that has ended takes up no room, however it ended.
  play_until_cold(port, "cold", none)
  say_no_and_hang_up(port, "abandoned")
  quit_and_hang_up(port, "given-up")

  returns =
    tasks.map_index(max_paused_games + 20, max_tasks: 20, number => cut_off_crew(port, "{number}"))
  _ = tasks.sleep(1s)  // Nobody is left to say when the server has noticed the last hang-up.
  if returns.count(line => can_come_back(port, line)) != max_paused_games {
    panic("a wrong number of games was paused")
  }
}

// The names are padded to be as long as names can be.
fn join(player: net.Conn, bowl: Str, name: Str) {
  player.add("join {bowl.pad_start(20, '-')} {name.pad_start(20, '-')}\n".bytes)
}

fn start_game(
  port: net.Port,
  bowl: Str,
  turns: Int? = none,
  size: Int = crew_size,
) -> List<net.Conn> {
  var crew = List<net.Conn>()
  for seat in 0..size {
    crew.push(net.connect("127.0.0.1", port))
    join(crew[seat], bowl, "{seat}")
    _ = read_until(crew[seat], ["type start."])
  }

  line: Text = if turns is some(count) { "start {count}\n" } else { "start\n" }
  crew[0].add(line.bytes)
  crew
}

// Plays as long a game as the limit allows, in which every load is voted down.
fn play_until_cold(port: net.Port, bowl: Str, turns: Int?) {
  crew = start_game(port, bowl, turns)
  _ = read_until(crew[0], ["You're the captain."])
  for turn in 0..100 {
    captain = turn % crew_size
    crew[captain].add("load pea leek\n".bytes)
    for seat, player in crew {
      if seat == captain { continue }
      _ = read_until(player, ["May it sail?"])
      player.add("no\n".bytes)
    }

    seen = read_until(crew[(turn + 1) % crew_size], ["You're the captain.", "To play again"])
    if seen.contains("To play again") {
      if not seen.contains("gone cold, after {turn + 1} turns") { panic("a wrong ending") }
      if turns is some(count) and count != turn + 1 { panic("the chosen limit wasn't kept") }
      return
    }
  }

  panic("the soup never went cold")
}

// Bob answers just as eve joins, and hangs up with his prompt unread.
fn say_no_and_hang_up(port: net.Port, bowl: Str) {
  crew = start_game(port, bowl, size: 2)
  (ann, bob, eve) = (crew[0].id(), crew[1].id(), net.connect("127.0.0.1", port))
  way_back = read_way_back(bob)
  ann.add("load pea\n".bytes)
  _ = read_until(ann, ["Waiting for"])
  _ = read_until(eve, ["Welcome"])
  join(eve, bowl, "eve")
  bob.add("no\n".bytes)
  Net.close(bob)

  (before, _) = read_until(ann, ["is cut off."]).cut_text("is cut off.")
  if not before.contains("Somebody said no.") { panic("a last no was lost") }
  _ = read_until(eve, ["You're watching"])
  if not can_come_back(port, way_back) { panic("a seat wasn't kept") }

  // Eve is still there, so the game ends and isn't paused.
  Net.close(ann)
  _ = read_until(eve, ["The crew has gone."])
}

// The captain's last line comes after this many others, on a connection that they reset without
// reading even its welcome. With thousands, most are still with the system when the reset comes.
fn propose_and_reset(port: net.Port, bowl: Str, lines_before: Int) {
  crew = start_game(port, bowl, size: 2)
  way_back = read_way_back(crew[0])
  captain = net.connect("127.0.0.1", port)
  captain.add("{way_back}\n{"help\n".repeat(lines_before)}load pea\n".bytes)

  // A reset would discard what has yet to reach the server.
  while Net.unacked_bytes(captain) > 0 and tasks.sleep(1ms) is :woke {}
  net.reset(captain)

  (before, _) = read_until(crew[1], ["is cut off."]).cut_text("is cut off.")
  if not before.contains("proposes a load.") { panic("a last load was lost") }
}

// The whole crew quits, and nobody waits for a goodbye.
fn quit_and_hang_up(port: net.Port, bowl: Str) {
  crew = start_game(port, bowl)
  ways_back = crew.map(read_way_back)
  for player in crew {
    player.add("quit\n".bytes)
    Net.close(player)
  }

  _ = tasks.sleep(1s)  // Nobody is left to say when the server has read the last line.
  if ways_back.any(line => can_come_back(port, line)) { panic("a last quit was lost") }
}

// Starts a game and drops all its connections. Returns the line that brings its captain back.
fn cut_off_crew(port: net.Port, bowl: Str) -> Text { read_way_back(start_game(port, bowl)[0]) }

// Reads the opening of a game, and returns the line that brings this player back.
fn read_way_back(player: net.Conn) -> Text {
  opening = read_until(player, ["You're the captain.", "The captain is"])
  offer = opening.cut_text("connect again and type: ").1 else panic("no key was shown")
  offer.cut('\n').0
}

fn can_come_back(port: net.Port, line: Str) -> Bool {
  player = net.connect("127.0.0.1", port)
  player.add("{line}\n".bytes)
  seen = read_until(player, ["Your secret conditions:", "no seat there has that key"])
  seen.contains("is back.")
}

fn read_until(player: net.Conn, endings: [Str]) -> Text {
  var seen = Text()
  while not endings.any(ending => seen.contains(ending)) {
    seen.add((player.next() else panic("the server hung up")).utf8_lossy())
  }

  seen
}
