// Checks the built server over real sockets, with many full bowls playing at once. Its path is in
// PROGRAM, and a free port is in PORT.
import exec
import net
import settings
import tasks
import unix

const bowl_count = 100
const crew_size = 5

fn main() {
  program = Env.get("PROGRAM") else panic("PROGRAM isn't set")
  port = settings.port("PORT") else panic("PORT isn't set")
  command = exec.any_program(program, ["--listen", "127.0.0.1:{port}"])
  :started(server) = exec.start(command, exec.Start { output: :pipe, error: :inherit })
    else panic("the server didn't start")
  if Exec.stream(server, :output)?.next() is none { panic("the server didn't start") }

  _ = tasks.map_index(bowl_count, number => play_until_cold(port, number))

  // On Windows, :term is a kill.
  stopped = exec.stop(server, :term, 10s)
  if stopped is not :exited(0) and Process.system() is not :windows {
    panic("the server didn't stop cleanly")
  }
}

// Plays the longest game that there is, in which every load is voted down.
fn play_until_cold(port: net.Port, bowl: Int) {
  var crew = List<net.Conn>()
  for seat in 0..crew_size {
    crew.push(net.connect("127.0.0.1", port))

    // The names are as long as names can be.
    crew[seat].add("join {bowl.zero_pad(20)} {seat.zero_pad(20)}\n".bytes)
    _ = read_until(crew[seat], ["type start."])
  }

  crew[0].add("start\n".bytes)
  _ = read_until(crew[0], ["You're the captain."])
  for turn in 0..100 {
    captain = turn % crew_size
    crew[captain].add("load pea leek\n".bytes)
    for seat, player in crew {
      if seat == captain { continue }
      _ = read_until(player, ["May it sail?"])
      player.add("no\n".bytes)
    }

    seen = read_until(crew[(turn + 1) % crew_size], ["You're the captain.", "To play again"])
    if seen.contains("To play again") {
      if not seen.contains("gone cold, after {turn + 1} turns") { panic("a wrong ending") }
      return
    }
  }

  panic("the soup never went cold")
}

fn read_until(player: net.Conn, endings: [Str]) -> Text {
  var seen = Text()
  while not endings.any(ending => seen.contains(ending)) {
    seen.add((player.next() else panic("the server hung up")).utf8_lossy())
  }

  seen
}
