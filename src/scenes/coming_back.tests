// Scenes of kept seats, their keys and paused games.
import tasks
import server/scenarios { Checkpoint, checkpoint, close, write_bytes }
import /src/main { with_server }
import /src/referee { key_in, load_command }
import ./helpers {
  bowl_kept, come_back, cook_answers, deal, eve_visits, hint, no_such_seat, play_turn, receive,
  send, send_first, start_game, time_since, wait_until,
}

with scenarios

const taken_back = "Your seat was taken back from another connection. Goodbye.\n"
const too_often = "Sorry: you've come back too often. Try again in a minute.\n"

// Ann proposes a safe load and hangs up, and then bob hangs up. This returns five minutes later.
fn pause_in_a_vote() -> (Map<Text, Text>, Checkpoint) {
  dealt = deal(["ann", "bob"])
  _ = send("ann", load_command(dealt.safe_load()))
  close("ann")
  expect receive("bob").ends_with("ann is cut off.\n{cook_answers}")
  start = checkpoint()
  close("bob")
  wait_until(start, 5m)
  expect send_first("di", "join miso di") == bowl_kept and send("di", "join miso bob") == bowl_kept
  (dealt.keys, start)
}

test "a player who hangs up is listed as away, and comes back to their hand and their place" {
  with_server(() => {
    dealt = deal(["ann", "bob", "cy"])
    expect Set.of(dealt.keys.values()).size == 3
    view = send("bob", "look")
    expect view.contains("Turn 1 of") and key_in(view) == dealt.keys["bob"]
    close("bob")
    for name in ["ann", "cy"] { expect receive(name) == "bob is cut off.\n{cook_answers}" }
    expect send("ann", "look").starts_with("At this bowl: ann, bob (away), cy.\n")

    // It's his very first line, which the listener mustn't take for HTTP.
    expect send_first("bob", "back miso {dealt.keys["bob"]}".upper_ascii())
      == "bob is back.\n{view}"
    for name in ["ann", "cy"] { expect receive(name) == "bob is back.\n" }
    seen = play_turn(["ann", "bob", "cy"], 0, dealt.safe_load())[1]
    expect seen.contains("May it sail?") and seen.contains("You're the captain.")
  })
}

test "coming back undoes neither the cook's answer nor the passing of the captaincy" {
  with_server(() => {
    dealt = deal(["ann", "bob", "cy"])
    _ = send("ann", load_command(dealt.safe_load()))
    close("bob")
    expect come_back("bob", dealt.keys["bob"]).ends_with("Waiting for cy.\n")
    expect send("bob", "no") == "Sorry: nobody is waiting for an answer from you.\n"
    expect send("cy", "yes").contains("The spoon sails")
    expect receive("bob").contains("You're the captain.")

    close("bob")
    seen = come_back("bob", dealt.keys["bob"])
    expect seen.contains("Turn 2 of") and seen.ends_with("The captain is cy.\n")
    near = seen.lines().first_where(line => line.starts_with("  near")) else panic("it's shown")
    left = near.trim_prefix("  near").trim()
    expect seen.contains("Loads that sailed left behind:\n  {left}\nYour secret conditions:")
  })
}

test "a kept seat holds its name and place until the game ends, and quit gives a seat up" {
  with_server(() => {
    keys = deal(["ann", "bob", "cy", "di", "eve"]).keys
    close("bob")
    expect send_first("new", "join miso bob")
      == "Sorry: that seat is being kept. If it's yours, type back BOWL KEY.\n"
    expect send_first("fay", "join miso fay") == "Sorry: that bowl is full.\n"
    expect send("cy", each("quit", "leave")).starts_with("bob is cut off.")
    expect come_back("cy2", keys["cy"]) == no_such_seat

    seen = send("fay", "join miso fay") + send("fay", "look")
    expect seen.starts_with("fay sits down. At this bowl: ann, bob (away), di, eve, fay.\n")
    expect seen.contains("You're watching") and key_in(seen) is none

    var turn = 0
    while not play_turn(["ann", "di", "eve"], turn % 3, [], "no")[0].contains("gone cold") {
      turn += 1
    }

    expect send("ann", "look") == "At this bowl: ann, di, eve, fay.\n{hint}"
    for _, key in keys { expect send("new", "back miso {key}") == no_such_seat }
    expect send("new", "join miso bob").starts_with("bob sits down.")
    expect send("ann", "start").contains("ann starts a crossing.")
    for _, key in keys { expect send("cy2", "back miso {key}") == no_such_seat }
  })
}

test "a seat is taken back from a connection that's still open, and its move is still awaited" {
  with_server(() => {
    keys = deal(["ann", "bob"]).keys
    _ = send("ann", "load pea")
    view = receive("bob") + send("bob", "look")

    seen = come_back("bob2", keys["bob"])
    expect view.ends_with(seen.strip_prefix("bob is back.\n") else panic("he's told first"))
    expect seen.contains("At this bowl: ann, bob.")
      and seen.ends_with("May it sail? Type yes or no.\n")
    last = write_bytes("bob", "", 1s)
    expect last.is_closed() and last.bytes().utf8_lossy() == taken_back
    expect receive("ann") == "bob is back.\n"

    ending = send("bob2", "no")
    expect ending.contains("Somebody said no.") and ending.contains("Turn 2 of")
  })
}

test "connections that all take a seat back and answer at once leave it with one, and one answer" {
  with_server(() => {
    dealt = deal(["ann", "bob", "cy"])
    _ = send("ann", load_command(dealt.safe_load()))
    lines =
      List.filled_by(4, i => if i == 0 { "yes" } else { "back miso {dealt.keys["bob"]}\nyes" })
    connections: List<Text> = ["bob", "bob2", "bob3", "bob4"]
    replies = simulate(only: [], () => tasks.map_index(4, i => send(connections[i], lines[i])))
    expect replies.count(reply => reply.contains("Your answer is in.")) == 1
    expect replies.count(reply => reply.ends_with(taken_back)) == 3
    expect receive("ann") == "bob is back.\n".repeat(3)
    expect send("cy", "yes").contains("The spoon sails")
  })
}

test "a wrong key or a slip after back is refused, and nobody else hears of it" {
  with_server(() => {
    keys = deal(["ann", "bob"]).keys
    key = keys["bob"]
    _ = send("other", "join borscht bob")
    expect send_first("eve", "back miso") == "Sorry: type back BOWL KEY.\n"
    for words in [
      "miso x",
      "stew {key}",
      "borscht {key}",
      "mi$o {key}",
      "miso 0{key}",
      "miso {"0".repeat(12)}",
    ] {
      expect send("eve", "back {words}") == no_such_seat
      expect send("ann", "back {words}") == "Sorry: you're already at a bowl.\n"
    }

    expect send("ann", "back miso {key}") == "Sorry: you're already at a bowl.\n"
    expect send("ann", "back miso {key} now") == "Sorry: type back BOWL KEY.\n"
    expect receive("bob") == "" and receive("other") == ""
    expect send("eve", "help").contains("back BOWL KEY")
  })
}

test "a seat is taken back five times in a minute, however many have arrived or been refused" {
  with_server(() => {
    keys = deal(["ann", "bob"]).keys
    expect eve_visits(28) == 28
    start = checkpoint()
    for i in 1..=5 {
      expect come_back("bob{i}", keys["bob"]).starts_with("bob is back.")
    }

    _ = receive("ann")

    expect come_back("bob6", keys["bob"]) == too_often
    expect receive("ann") == "" and send("bob5", "look").starts_with("At this bowl: ann, bob.")
    expect come_back("ann2", keys["ann"]).starts_with("ann is back.")
    wait_until(start, 55s)
    expect send("bob6", "back miso {keys["bob"]}\n".repeat(10)) == too_often.repeat(10)
    wait_until(start, 61s)
    expect send("bob6", "back miso {keys["bob"]}").starts_with("bob is back.")
  })
}

test "each game counts a seat's returns afresh" {
  with_server(() => {
    start = checkpoint()
    dealt = deal(["ann", "bob"], "start 7")
    for i in 1..=5 {
      expect come_back("bob{i}", dealt.keys["bob"]).starts_with("bob is back.")
    }

    expect come_back("bob6", dealt.keys["bob"]) == too_often

    crew: List<Str> = ["ann", "bob5"]
    var seen = play_turn(crew, 0, dealt.safe_load())
    for turn in 1..7 { seen = play_turn(crew, turn % 2, [], "no") }
    expect seen.all(text => text.contains("The soup has gone cold, after 7 turns and 1 trip."))
    expect come_back("bob7", start_game(crew).keys["bob5"]).starts_with("bob is back.")
    expect time_since(start) < 1m
  })
}

test "returns don't use up a bowl's arrivals" {
  with_server(() => {
    keys = deal(["ann", "bob"]).keys
    for i in 1..=5 {
      expect come_back("bob{i}", keys["bob"]).starts_with("bob is back.")
    }

    expect eve_visits(29) == 28
  })
}

test "watchers aren't kept waiting for a crew that has been cut off" {
  with_server(() => {
    keys = deal(["ann", "bob"]).keys
    _ = send("di", "join miso di")
    for name in ["ann", "bob"] { close(name) }
    expect receive("di").ends_with("bob is cut off.\nThe crew has gone. {hint}")
    expect send("di", "look") == "At this bowl: di.\n{hint}"
    for name, key in keys { expect come_back(name, key) == no_such_seat }
  })
}

test "the last to be cut off comes back to a paused game just as they left it" {
  with_server(() => {
    (keys, start) = pause_in_a_vote()
    wait_until(start, each(9m, 10m - 2s))
    seen = come_back("bob", keys["bob"])
    expect seen.starts_with("bob is back.\nAt this bowl: ann (away), bob.\n\nTurn 1 of")
    expect seen.ends_with("May it sail? Type yes or no.\n")

    wait_until(start, 20m)
    expect send("di", "join miso di").contains("You're watching")
    expect send("bob", "no").contains("Somebody said no.")
  })
}

test "anybody else who comes back to a paused game sees the last connection go" {
  with_server(() => {
    (keys, start) = pause_in_a_vote()
    wait_until(start, 9m)
    seen = come_back("ann", keys["ann"])
    expect seen.starts_with("ann is back.\nAt this bowl: ann, bob.\n\nTurn 1 of")
    expect seen.contains(
      "Waiting for bob.\nbob is cut off.\n{cook_answers}Everybody said yes. The spoon sails"
    )
    view = send("ann", "look")
    expect view.starts_with("At this bowl: ann, bob (away).\n\nTurn 2 of")
    expect seen.contains("You're the captain.") and view.contains("You're the captain.")
  })
}

test "a paused game is gone after 10 minutes" {
  with_server(() => {
    (keys, start) = pause_in_a_vote()
    wait_until(start, 10m)
    if each(false, true) {
      for _, key in keys { expect send("di", "back miso {key}") == no_such_seat }
    }

    expect send("di", "join miso di") == "di sits down. At this bowl: di.\n{hint}"
    for name, key in keys { expect come_back(name, key) == no_such_seat }
  })
}

test "the last player's leaving pauses a game for a friend, but ends their own key" {
  with_server(() => {
    keys = deal(["ann", "bob"]).keys
    close("bob")
    _ = receive("ann")
    expect send("ann", "leave") == "ann leaves the bowl.\n"
    expect send("ann", "back miso {keys["ann"]}") == no_such_seat
    expect send("ann", "join miso ann") == bowl_kept

    // They may share a terminal.
    seen = send("ann", "back miso {keys["bob"]}")
    expect seen.starts_with("bob is back.")
      and seen.contains("ann leaves the bowl.\n{cook_answers}")
    expect key_in(seen) == keys["bob"] and seen.contains("You're the captain.")
    expect send("ann", "look").starts_with("At this bowl: bob.\n")
    expect send("ann", "leave\njoin miso ann").ends_with("At this bowl: ann.\n{hint}")
  })
}

test "a crew whose network fails and mends all at once gets its game back" {
  with_server(() => {
    names: List<Str> = ["ann", "bob", "cy", "di", "ed"]
    keys = deal(names).keys
    _ = simulate(only: [], () => tasks.map(names, name => {
      close(name)
      send(name, "back miso {keys[name]}")
    }))

    for name in names { _ = receive(name) }
    views = names.map(name => send(name, "look"))
    for seat, view in views {
      expect view.starts_with("At this bowl: ann, bob, cy, di, ed.\n\nTurn 1 of")
      expect key_in(view) == keys[names[seat]]
    }

    expect views.count(view => view.contains("You're the captain.")) == 1
  })
}
