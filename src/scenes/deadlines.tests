// Scenes of the 30 minutes that a game waits for a move, and the 30 quiet minutes outside a game.
import net
import random
import tasks
import server/scenarios { checkpoint, close, wait, write_bytes }
import /src/main { with_server }
import /src/referee { load_command }
import ./helpers {
  bowl_kept, come_back, cook_answers, deal, eve_visits, expect_dropped_at, gather, is_connected,
  late_goodbye, longest_name, many_helps, play_turn, quiet_goodbye, read_to_end, receive, send,
  send_first, take_seat, time_since, wait_until,
}

with scenarios

// The simulated network holds this much for a client that isn't reading.
const connection_capacity = 64 << 10

// Sends the burst as fast as it's taken, and reads so many bytes a second for that time. Returns
// what was read, and fails the test if the connection doesn't last.
fn send_and_read_slowly(socket: net.Conn, burst: Str, pace: Int, time: Duration) -> List<u8> {
  end = Clock.monotonic() + time
  var sent = 0, input = List<u8>()
  while Clock.monotonic() < end and tasks.sleep(5s) is :woke {
    if Net.write_some(socket, burst.bytes[sent..]) is :sent(count) { sent += count }
    goal = input.size + 5 * pace
    while input.size < goal {
      outcome = Net.read_some(socket, edit input, goal - input.size)
      expect outcome is :ok(_)
      if outcome is :ok(0) { break }
    }
  }

  input
}

test "only the player whom a game is waiting for is dropped for not moving" {
  with_server(() => {
    _ = deal(["ann", "bob", "cy"])
    start = checkpoint()
    _ = send("ann", "load pea")
    _ = send("bob", "yes")
    wait_until(start, 2m)
    _ = send("cy", "look")
    wait_until(start, 29m)
    expect is_connected("ann") and is_connected("bob") and is_connected("cy")

    expect_dropped_at(start, 30m, "cy", late_goodbye)
    seen = receive("ann")
    expect seen.starts_with("cy is cut off.\nTheir conditions still hold, and the cook will")
    expect seen.contains("Turn 2 of") and seen.ends_with("The captain is bob.\n")
    expect_dropped_at(start, 60m, "bob", late_goodbye)
    expect receive("ann").contains("You're the captain.")
    expect_dropped_at(start, 90m, "ann", late_goodbye)
  })
}

test "voters who are late together are both dropped, and the next captain gets 30 minutes" {
  with_server(() => {
    load = deal(["ann", "bob", "cy"]).safe_load()
    start = checkpoint()
    _ = send("ann", load_command(load))
    wait_until(start, 30m - 5s)
    expect is_connected("bob") and is_connected("cy")
    wait_until(start, 30m + 5s)
    for name in ["bob", "cy"] { expect receive(name).ends_with(late_goodbye) }

    seen = receive("ann")
    expect seen.contains("The spoon sails") and seen.contains("Turn 2 of")
    expect seen.contains("You're the captain.")
    expect_dropped_at(start, 60m, "ann", late_goodbye)
  })
}

test "an awaited player is dropped after 30 minutes, whatever they're sent, and the turn goes on" {
  with_server(() => {
    _ = deal(["ann", "bob"])
    wait(20m)
    expect send("ann", "load pea").ends_with("Waiting for bob.\n")
    wait(20m)
    _ = eve_visits(1)
    _ = receive("ann")
    wait(9m)
    expect receive("ann") == ""
    wait(2m)
    seen = receive("ann")
    expect seen.starts_with("bob is cut off.") and seen.contains("You're the captain.")
  })
}

test "a wait runs from its start, whatever its player types and whoever else comes and goes" {
  with_server(() => {
    _ = deal(["ann", "bob"])
    start = checkpoint()
    wait_until(start, 20m)
    expect send("ann", "load pea").ends_with("Waiting for bob.\n")
    wait_until(start, 40m)
    _ = eve_visits(1)

    typed = each("", "\n", "ye")
    wait_until(start, 45m)
    expect not write_bytes("bob", typed, 1s).is_closed()
    expect_dropped_at(start, 50m, "bob", late_goodbye)
    seen = receive("ann")
    expect seen.contains("bob is cut off.") and seen.contains("You're the captain.")
    expect is_connected("ann")
  })
}

test "a player who keeps typing has 30 minutes for a move, and a move begins the next wait" {
  with_server(() => {
    keys = deal(["ann", "bob"]).keys
    start = checkpoint()
    _ = send("ann", "load pea")
    for minute in 1..29 {
      wait_until(start, minute * 1m)
      _ = send("bob", "")
    }

    wait_until(start, 29m)
    if each(false, true) {
      expect send("bob", "no").contains("Somebody said no.")
      expect_dropped_at(start, 59m, "bob", late_goodbye)
    } else {
      expect send("bob", "look").ends_with("May it sail? Type yes or no.\n")
      expect_dropped_at(start, 30m, "bob", late_goodbye)
      seen = receive("ann")
      expect seen.starts_with("bob is cut off.\n{cook_answers}") and seen.contains("Turn 2 of")
    }

    expect come_back("bob", keys["bob"]).starts_with("bob is back.")
  })
}

test "players who are dropped for not moving come back, and restart nobody else's wait" {
  with_server(() => {
    keys = deal(["ann", "bob"]).keys
    start = checkpoint()
    expect_dropped_at(start, 30m, "ann", late_goodbye)
    wait_until(start, 40m)
    expect come_back("ann", keys["ann"]).ends_with("The captain is bob.\n")
    expect_dropped_at(start, 60m, "bob", late_goodbye)
    expect receive("ann").contains("You're the captain.")
    expect_dropped_at(start, 90m, "ann", late_goodbye)

    wait_until(start, 99m)
    expect come_back("bob", keys["bob"]).contains("You're the captain.")
    view = send("bob", "look")
    expect view.contains("Turn 1 of") and view.contains("You're the captain.")
    expect_dropped_at(start, 129m, "bob", late_goodbye)
  })
}

test "taking a seat over adds no time, and a game that resumes gives 30 minutes afresh" {
  with_server(() => {
    keys = deal(["ann", "bob"]).keys
    start = checkpoint()
    wait_until(start, 20m)
    expect come_back("ann2", keys["ann"]).contains("You're the captain.")
    expect_dropped_at(start, 30m, "ann2", late_goodbye)
    expect_dropped_at(start, 60m, "bob", late_goodbye)
    expect send_first("di", "join miso di") == bowl_kept

    wait_until(start, 69m)
    seen = come_back("bob", keys["bob"])
    expect seen.contains("Turn 1 of") and seen.contains("You're the captain.")
    expect_dropped_at(start, 99m, "bob", late_goodbye)
  })
}

test "the last connected player gets a fresh 30 minutes by hanging up and coming back" {
  with_server(() => {
    keys = deal(["ann", "bob"]).keys
    start = checkpoint()
    _ = send("ann", "load pea")
    close("ann")
    wait_until(start, 25m)
    close("bob")
    wait_until(start, 34m)
    expect come_back("bob", keys["bob"]).ends_with("May it sail? Type yes or no.\n")
    expect_dropped_at(start, 64m, "bob", late_goodbye)
  })
}

test "half a line doesn't get a player dropped while they wait for somebody else" {
  with_server(() => {
    _ = deal(["ann", "bob", "cy"])
    _ = write_bytes("cy", "look".pad_end(256) + "\r", 1s)
    wait(25m)
    _ = send("ann", "leave")
    _ = receive("cy")
    wait(25m)
    expect send("cy", "").starts_with("At this bowl: bob, cy.")
  })
}

test "however long a line that never ends is, its sender doesn't hold up the game" {
  with_server(() => {
    _ = deal(["ann", "bob"])
    start = checkpoint()
    size = each(255..260)
    reply = write_bytes("ann", "x".repeat(size - 1) + each("x", "\r"), 1s)
    if size > 257 {
      expect reply.bytes().ends_with("That line is too long. Goodbye.\n")
    } else {
      expect_dropped_at(start, 30m, "ann", late_goodbye)
    }

    expect receive("bob").starts_with("ann is cut off.")
  })
}

test "an awaited player whose connection fills up in their last minute doesn't hold up the game" {
  with_server(() => {
    _ = deal(["ann", "bob"])
    start = checkpoint()
    _ = send("ann", "load pea")

    // It takes some 20 minutes of these visits to fill it.
    var seen = Text()
    rounds = each(18..24)
    for rounds_left in reverse 0..rounds {
      wait_until(start, 29m + 30s - rounds_left * 61s)
      _ = eve_visits(28, longest_name)
      seen += receive("ann")
    }

    wait_until(start, 30m + 5s)
    expect (seen + receive("ann")).contains("bob is cut off.")
  })
}

test "a late player whose goodbye has to wait still gets it, and the game goes on meanwhile" {
  with_server(() => {
    keys = deal(["ann", "bob"]).keys
    bob = take_seat(keys["bob"])
    start = checkpoint()
    _ = send("ann", "load pea")
    _ = send_and_read_slowly(bob, "", pace: 1000, time: 5s)

    // These replies leave less room in bob's connection than the goodbye needs.
    refusal = "Sorry: type back BOWL KEY.\n"
    bob.add("back\n".repeat(connection_capacity / refusal.size))
    wait_until(start, 30m + 5s)
    expect receive("ann").starts_with("bob is cut off.")
    expect read_to_end(bob).ends_with(refusal + late_goodbye)
  })
}

test "a player who isn't awaited may take over 30 minutes to read their replies" {
  with_server(() => {
    keys = deal(["ann", "bob", "cy", "di", "ed"]).keys
    reply = send("ann", "help")
    ed = take_seat(keys["ed"])
    seen = send_and_read_slowly(ed, "help\n".repeat(160), pace: 25, time: 110m).utf8_lossy()
    expect seen.count(reply) == 160 and seen.count("Six passengers") == 160
  })
}

test "a wait that begins while its player is slowly reading lasts just 30 minutes" {
  with_server(() => {
    keys = deal(["ann", "bob"]).keys
    bob = take_seat(keys["bob"])
    _ = send_and_read_slowly(bob, many_helps, pace: 20, time: 5m)
    start = checkpoint()
    _ = send("ann", "load pea")
    _ = send_and_read_slowly(bob, "", pace: 20, time: 30m - 10s)
    expect receive("ann") == ""
    wait_until(start, 30m + 1s)
    expect receive("ann").starts_with("bob is cut off.")
  })
}

test "a player who asks for much help and reads it slowly is cut off after 30 minutes" {
  set_time_limit(120s)
  with_server(() => {
    keys = deal(["ann", "bob"]).keys
    bob = take_seat(keys["bob"])
    start = checkpoint()
    _ = send("ann", "load pea")
    (lines, pace) = each((800, 200), (5000, 1000), (40_000, 10_000))
    _ = send_and_read_slowly(bob, "help\n".repeat(lines), pace, 30m - 10s)
    expect receive("ann") == ""
    wait_until(start, 30m + 1s)
    expect receive("ann").starts_with("bob is cut off.")
  })
}

// Bob does anything but answer, from some time before ann proposes. A reply may be partway out as
// his wait begins, or as it ends.
test "whatever else its player sends, reads or takes over, a move is awaited just 30 minutes" (
  seed: Int,
) {
  set_time_limit(120s)
  with_server(() => {
    var rng = random.new(seed)
    keys = deal(["ann", "bob"]).keys
    var bob = take_seat(keys["bob"])
    pace = [20, 200, 2000, 20_000][rng.below(4)]
    head_start = rng.below(20)
    var start = checkpoint()
    for minute in 0..head_start + 30 {
      if minute == head_start {
        start = checkpoint()
        _ = send("ann", "load pea")
      }

      if rng.chance(0.05) { bob = take_seat(keys["bob"]) }
      (line, count) = [
        ("\n", 1),
        (" ", 1),
        ("look\n", 1),
        ("start\n", 1),
        ("load pea\n", 1),
        ("help\n", 300),
      ][rng.below(6)]
      _ = send_and_read_slowly(bob, line.repeat(rng.below(2) * count), pace, 55s)
    }

    _ = send_and_read_slowly(bob, "", pace, 30m - 10s - time_since(start))
    expect not receive("ann").contains("bob is cut off.")
    wait_until(start, 30m + 1s)
    expect receive("ann").starts_with("bob is cut off.")
  })
}

test "outside a game, a blank line still earns 30 quiet minutes" {
  with_server(() => {
    start = checkpoint()
    _ = send("ann", each("join miso ann", ""))
    wait_until(start, 20m)
    _ = send("ann", "")
    expect_dropped_at(start, 50m, "ann", quiet_goodbye)
  })
}

test "a watcher's 30 minutes run from the end of the game, and a stranger's from connecting" {
  with_server(() => {
    names: List<Str> = ["ann", "bob"]
    shortest = deal(names).shortest
    start = checkpoint()
    expect receive("stranger").starts_with("Welcome")
    expect send("di", "join miso di").contains("You're watching")

    minutes = [9m, 18m, 27m, 36m]
    for turn, load in shortest {
      if turn == 3 { expect_dropped_at(start, 30m, "stranger", quiet_goodbye) }
      if turn < minutes.size { wait_until(start, minutes[turn]) }
      if turn == shortest.size - 1 { wait_until(start, 45m) }
      _ = play_turn(names, turn % 2, load)
    }

    seen = receive("di")
    expect seen.contains("Everybody is across") and seen.ends_with("To play again, type start.\n")
    expect_dropped_at(start, 75m, "di", quiet_goodbye)
  })
}

test "a player whose time runs out just as a game starts isn't dropped from it" {
  with_server(() => {
    gather(["ann", "bob", "cy"])
    start = checkpoint()
    _ = send("cy", "")
    for name in ["ann", "bob"] { _ = send(name, "") }
    wait_until(start, 30m + each(-2..=2) * 1ms)
    seen = simulate(only: [], () => send("ann", "start") + receive("ann"))
    expect seen.contains("starts a crossing") and not seen.contains("the cook will answer")
    expect is_connected("cy") == not seen.starts_with("cy leaves the bowl.")
  })
}
