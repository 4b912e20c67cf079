// Checks the built server over real sockets, with many full bowls playing at once. Its path is in
// PROGRAM, and a free port is in PORT.
import exec
import net
import settings
import tasks
import unix

const bowl_count = 100
const crew_size = 5
const max_paused_games = 1000

fn main() {
  program = Env.get("PROGRAM") else panic("PROGRAM isn't set")
  port = settings.port("PORT") else panic("PORT isn't set")
  command = exec.any_program(program, ["--listen", "127.0.0.1:{port}"])
  :started(server) = exec.start(command, exec.Start { output: :pipe, error: :inherit })
    else panic("the server didn't start")
  if Exec.stream(server, :output)?.next() is none { panic("the server didn't start") }

  // The tightest limit is the hardest to invent a puzzle for, and the loosest makes the longest
  // game.
  choices: List<Int?> = [none, 7, 60]
  for round, turns in choices {
    _ = tasks.map_index(
      bowl_count,
      number => play_until_cold(port, round * bowl_count + number, turns),
    )
  }

  // The games above have all ended, so none of them is paused.
  returns = tasks.map_index(
    max_paused_games + 20,
    max_tasks: 20,
    number => cut_off_crew(port, choices.size * bowl_count + number),
  )
  _ = tasks.sleep(1s)  // Nobody is left to say when the server has noticed the last hang-up.
  if returns.count(line => can_come_back(port, line)) != max_paused_games {
    panic("a wrong number of games was paused")
  }

  // On Windows, :term is a kill.
  stopped = exec.stop(server, :term, 10s)
  if stopped is not :exited(0) and Process.system() is not :windows {
    panic("the server didn't stop cleanly")
  }
}

fn start_game(port: net.Port, bowl: Int, turns: Int? = none) -> List<net.Conn> {
  var crew = List<net.Conn>()
  for seat in 0..crew_size {
    crew.push(net.connect("127.0.0.1", port))

    // The names are as long as names can be.
    crew[seat].add("join {bowl.zero_pad(20)} {seat.zero_pad(20)}\n".bytes)
    _ = read_until(crew[seat], ["type start."])
  }

  line: Text = if turns is some(count) { "start {count}\n" } else { "start\n" }
  crew[0].add(line.bytes)
  crew
}

// Plays as long a game as the limit allows, in which every load is voted down.
fn play_until_cold(port: net.Port, bowl: Int, turns: Int?) {
  crew = start_game(port, bowl, turns)
  _ = read_until(crew[0], ["You're the captain."])
  for turn in 0..100 {
    captain = turn % crew_size
    crew[captain].add("load pea leek\n".bytes)
    for seat, player in crew {
      if seat == captain { continue }
      _ = read_until(player, ["May it sail?"])
      player.add("no\n".bytes)
    }

    seen = read_until(crew[(turn + 1) % crew_size], ["You're the captain.", "To play again"])
    if seen.contains("To play again") {
      if not seen.contains("gone cold, after {turn + 1} turns") { panic("a wrong ending") }
      if turns is some(count) and count != turn + 1 { panic("the chosen limit wasn't kept") }
      return
    }
  }

  panic("the soup never went cold")
}

// Starts a game and drops all its connections. Returns the line that brings its captain back.
fn cut_off_crew(port: net.Port, bowl: Int) -> Text {
  crew = start_game(port, bowl)
  opening = read_until(crew[0], ["You're the captain."])
  offer = opening.cut_text("connect again and type: ").1 else panic("no key was shown")
  offer.cut('\n').0
}

fn can_come_back(port: net.Port, line: Str) -> Bool {
  player = net.connect("127.0.0.1", port)
  player.add("{line}\n".bytes)
  seen = read_until(player, ["Your secret conditions:", "no seat there has that key"])
  seen.contains("is back.")
}

fn read_until(player: net.Conn, endings: [Str]) -> Text {
  var seen = Text()
  while not endings.any(ending => seen.contains(ending)) {
    seen.add((player.next() else panic("the server hung up")).utf8_lossy())
  }

  seen
}
