// These tests run the real main on a simulated network and clock.
import net
import random
import tasks
import server/scenarios { Checkpoint, checkpoint, close, send_sigterm, wait, write_bytes }
import ./model { Rule, Scene, rules_in }
import ./referee { Mail, Move, Referee, key_in, load_command }
import ./scenes/helpers {
  Deal, bowl_kept, come_back, cook_answers, deal, dial, eve_visits, gather, hint, is_connected,
  longest_name, many_helps, no_such_seat, play_turn, receive, send, send_first, start_game,
  take_seat, wait_until,
}

with scenarios

pub fn with_server(scenario: fn()) {
  scenarios.run(main, settings: ["--listen", "127.0.0.1:8090"], scenario)
}

test "players see who comes to their own bowl, and who goes" {
  with_server(() => {
    expect receive("ann").starts_with("Welcome to Ferry Across the Soup.")
    expect send("ann", "join miso ann") == "ann sits down. At this bowl: ann.\n{hint}"
    expect send("other", "join borscht ann").ends_with("At this bowl: ann.\n{hint}")
    expect send("bob", "join miso bob\r").ends_with("At this bowl: ann, bob.\n{hint}")
    expect send("bob", "leave") == "bob leaves the bowl.\n"
    expect receive("ann") == "bob sits down. At this bowl: ann, bob.\nbob leaves the bowl.\n"
    expect receive("other") == ""
  })
}

test "a mistake gets a hint, and the player can go on" {
  with_server(() => {
    gather(["ann"])
    expect send("ann", "join miso anna") == "Sorry: you're already at a bowl.\n"
    expect send("ann", "dance").starts_with("Sorry: that isn't a command.")
    expect send("ann", "load x").starts_with("Sorry: name each passenger once")
    expect send("ann", "load c") == "Sorry: \"c\" could mean crouton or carrot.\n"
    expect send("ann", "") == ""
    expect send("bob", "join miso").contains("Sorry: type join BOWL NAME, each up to 20 of")
    expect send("bob", "leave").ends_with("Sorry: sit down first, with join BOWL NAME.\n")
    expect send("bob", "join miso ANN") == "Sorry: somebody at that bowl has that name.\n"
    expect send("bob", "join miso bob") == "bob sits down. At this bowl: ann, bob.\n{hint}"
  })
}

test "six players who arrive at once get five places" {
  with_server(() => {
    replies = simulate(only: [], () => tasks.map_index(6, i => send("p{i}", "join miso p{i}")))
    expect replies.count(reply => reply.ends_with("Sorry: that bowl is full.\n")) == 1
  })
}

test "however a connection ends, its place is freed" {
  with_server(() => {
    gather(["ann", "bob", "cy", "di", "ed"])
    close("bob")
    expect receive("ann") == "bob leaves the bowl.\n"
    expect send("cy", "quit").ends_with("Goodbye.\n")
    expect send("di", "x".repeat(300)).ends_with("That line is too long. Goodbye.\n")
    wait(29m)
    expect send("ann", "") == "cy leaves the bowl.\ndi leaves the bowl.\n"
    wait(2m)
    expect receive("ed").ends_with("You've been quiet for too long. Goodbye.\n")
    expect receive("ann") == "ed leaves the bowl.\n"
  })
}

test "a line may have 256 bytes, and nothing that follows quit is run" {
  with_server(() => {
    gather(["ann", "bob"])
    expect send("bob", "look".pad_end(256)).starts_with("At this bowl: ann, bob.")
    expect send("bob", "quit\nstart") == "Goodbye.\n"
    expect send("ann", "look".pad_end(257))
      == "bob leaves the bowl.\nThat line is too long. Goodbye.\n"
  })
}

test "a web page can't play through its visitor's browser" {
  with_server(() => {
    gather(["ann"])
    expect write_bytes("page", "POST / HTTP/1.1\r\n\r\njoin miso eve\n", 1s).is_closed()
    expect receive("ann") == ""
  })
}

fn serve_two_at_most() -> u8 {
  with Shared = state.new() {
    _ = listener.serve(
      "127.0.0.1",
      8090,
      listener.Options { ..talk.options, max_connections: 2 },
      _ => {},
      connection => talk.handle_connection(edit connection),
      talk.send_goodbye,
    )
  }

  0
}

test "a full server makes room by evicting a client that has never said anything" {
  scenarios.run(serve_two_at_most, () => {
    gather(["ann"])
    _ = receive("lurker")
    wait(6s)
    expect send("bob", "join miso bob").contains("bob sits down.")
    expect write_bytes("lurker", "", 1s).is_closed() and is_connected("ann")
  })
}

test "a shutdown says goodbye, and doesn't wait for idle players" {
  with_server(() => {
    gather(["ann"])
    since = checkpoint()
    send_sigterm()
    expect since.exit_codes() == [0]
    expect checkpoint().at - since.at < 1000
    expect receive("ann") == "The kitchen is closing. Goodbye.\n"
  })
}

test "each player is shown a few conditions that nobody else sees" {
  with_server(() => {
    count = each(2..6)
    names: List<Str> = ["ann", "bob", "cy", "di", "ed"]
    hands = deal(names[..count]).hands
    expect hands.all(hand => hand.size == if count == 2 { 3 } else { 2 })
    expect Set.of(hands.flat_map(hand => hand)).size == hands.sum(hand => hand.size)
    for seat, hand in hands { expect rules_in(send(names[seat], "look")) == hand }
  })
}

fn conditions_dealt(names: [Str]) -> Set<Rule> {
  rules = deal(names).rules()
  for name in names { _ = send(name, "leave") }
  Set.of(rules)
}

// Otherwise a crew would know each other's hands from the ending of their last game.
test "each game gets a new puzzle, at a new bowl or at the same one" {
  with_server(() => {
    names: List<Str> = ["ann", "bob"]
    var puzzles = List.filled_by(3, _ => conditions_dealt(names))
    gather(names)
    for _ in 0..3 {
      _ = start_game(names)
      var seen = Text(), turn = 0
      while not seen.contains("The conditions were:") {
        seen = play_turn(names, turn % 2, [], "no")[0]
        turn += 1
      }

      puzzles.push(Set.of(rules_in(seen.cut_text("The conditions were:").1 else panic("it ended"))))
    }

    for at, puzzle in puzzles { expect not puzzles[..at].has(puzzle) }
  })
}

test "a game needs two players, and starts once though they all ask at once" {
  with_server(() => {
    gather(["p0"])
    expect send("p0", "start") == "Sorry: wait for a friend to join this bowl.\n"
    gather(["p1", "p2"])
    replies = simulate(only: [], () => tasks.map_index(3, i => send("p{i}", "start")))
    expect replies.all(reply => reply.count("starts a crossing") == 1)
    expect replies.count(reply => reply.contains("Sorry: a crossing is already under way.")) == 2
  })
}

test "a latecomer watches, even under the name of a player who left" {
  with_server(() => {
    _ = deal(["ann", "bob"])
    _ = send("ann", "quit")
    expect receive("bob")
      .ends_with("You're the captain. Type load and one or two passengers, or load nobody.\n")

    seen = send("eve", "join miso ann") + send("eve", "look")
    expect rules_in(seen).is_empty() and key_in(seen) is none
    expect seen.ends_with("You're watching until the next crossing.\nThe captain is bob.\n")
    expect send("eve", each("load pea", "no"))
      == "Sorry: you're watching until the next crossing.\n"

    close("bob")
    expect receive("eve") == "bob is cut off.\nThe crew has gone. {hint}"
  })
}

test "a crew that pools its hands crosses, and is compared with the shortest crossing" {
  with_server(() => {
    names: List<Str> = ["ann", "bob", "cy"]
    dealt = deal(names)
    (rules, shortest) = (dealt.rules(), dealt.shortest)
    detour = each(0, 2)  // The first load may go over and come straight back.
    loads = List.filled(detour, shortest[0]) + shortest

    var last = Text()
    for turn, load in loads {
      last = play_turn(names, turn % 3, load)[0]
      expect last.contains("The spoon sails")
    }

    verdict = if detour == 0 { "and none is shorter" } else { "which is 2 more than it needed" }
    expect last.contains("Everybody is across, on turn {loads.size} of {shortest.size + 15}!")
    expect last.contains("Your crossing took {loads.size} trips, {verdict}.")
    expect last.contains("The shortest crossing takes {shortest.size} trips:")
    expect Set.of(rules_in(last)) == Set.of(rules)

    // The crossing that's printed is a legal one of that length.
    printed =
      last.lines().filter(line => line.contains(". over with") or line.contains(". back with"))
    var scene = Scene {}
    for line in printed {
      load = model.everyone.filter(each => line.contains(each))
      expect scene.loads().any(each => each.sorted() == load)
      expect not rules.any(rule => rule.is_broken_by(scene.left_by(load)))
      scene = scene.after(load)
    }

    expect scene.near.is_empty() and printed.size == shortest.size
    expect send("bob", "start").contains("Turn 1 of")
  })
}

test "a load that breaks a condition spills, and only its holder hears which" {
  with_server(() => {
    names: List<Str> = ["ann", "bob", "cy"]
    dealt = deal(names)
    (hands, load) = (dealt.hands, dealt.unsafe_load())
    for seat, seen in play_turn(names, 0, load) {
      expect seen.contains("It spills") and seen.contains("Turn 3 of")
      expect seen.contains("far         (nobody)")
      broken = hands[seat].filter(rule => rule.is_broken_by(Scene {}.left_by(load)))
      expect seen.contains("you overlooked") == not broken.is_empty()

      // Those who answer are also reminded of their whole hands.
      expect rules_in(seen) == if seat == 0 { broken } else { hands[seat] }
    }
  })
}

test "however it's spelled, a no stops a safe load and a yes lets it sail" {
  with_server(() => {
    names: List<Str> = ["ann", "bob"]
    load = deal(names).safe_load()
    (answer, sails) =
      each(("n", false), ("N", false), ("no", false), ("y", true), ("Y", true), ("yes", true))
    for seen in play_turn(names, 0, load, answer) {
      expect seen.contains("The spoon sails") == sails
      expect seen.contains("Somebody said no") == not sails
      expect seen.contains("far         (nobody)") == not sails
    }
  })
}

test "the soup goes cold when the turns run out" {
  with_server(() => {
    names: List<Str> = ["ann", "bob"]
    limit = deal(names).shortest.size + 10
    for turn in 0..limit {
      seen = play_turn(names, turn % 2, ["pea"], "no")[0]
      expect seen.contains("Somebody said no.")
      expect seen.contains("The soup has gone cold, after {limit} turns and 0 trips.")
        == (turn == limit - 1)
    }

    expect send("ann", "load pea") == "Sorry: no crossing is under way.\n"
  })
}

test "answers and a hang-up that arrive together end the turn just once" {
  with_server(() => {
    names: List<Str> = ["ann", "bob", "cy", "di"]
    load = deal(names).safe_load()
    _ = send("ann", load_command(load))
    _ = simulate(
      only: [],
      () => tasks.map_index(3, i => send(names[i + 1], if i == 2 { "quit" } else { "yes\nno" })),
    )

    seen = receive("ann")
    expect seen.count("The spoon sails") == 1 and seen.count("Turn ") == 1
    expect seen.contains("The captain is bob.")
  })
}

test "help works anywhere, and look recalls what was refused and who has yet to answer" {
  with_server(() => {
    expect send("ann", "help").ends_with("hang up\n")

    names: List<Str> = ["ann", "bob", "cy"]
    _ = deal(names)
    _ = play_turn(names, 0, ["pea", "leek"], "no")
    _ = send("bob", "load carrot")
    _ = send("ann", "yes")
    seen = send("ann", "look")
    expect seen.contains("would have left behind:\n  crouton dumpling carrot noodle\n")
    expect seen.contains("The spoon would carry the carrot to the far rim.")
    expect seen.ends_with("Waiting for cy.\n")
  })
}

test "a player who stops reading is dropped, and the turn goes on" {
  with_server(() => {
    _ = deal(["ann", "bob"])
    _ = send("ann", "load pea")

    // This fills bob's connection well before he would be dropped for not moving.
    var seen = Text()
    for _ in 0..24 {
      _ = eve_visits(28, longest_name)
      wait(1m)
      seen += receive("ann")
      if seen.contains("bob is cut off.") { break }
    }

    expect seen.contains("bob is cut off.") and not seen.contains("too far behind")
    expect seen.ends_with(
      "You're the captain. Type load and one or two passengers, or load nobody.\n"
    )
  })
}

test "a stranger who keeps coming and going can't cost a slow reader their seat" {
  with_server(() => {
    _ = deal(["ann", "bob"])
    _ = send("ann", "load pea")
    for _ in 0..20 {
      _ = eve_visits(100, longest_name)
      _ = receive("ann")
    }

    // Bob has read nothing for a few seconds.
    seen = send("bob", "no")
    expect not seen.contains("You fell too far behind.")
    expect seen.contains("Your answer is in.\nSomebody said no.")
  })
}

test "a bowl seats 30 arrivals in a minute, and those who are turned away don't count" {
  with_server(() => {
    busy = "Sorry: too many have come and gone at that bowl. Try again in a minute.\n"
    gather(["ann"])
    for _ in 0..50 { _ = send("eve", "join miso ann") }
    expect eve_visits(29) == 29
    _ = receive("ann")

    expect send("bob", "join miso bob").ends_with(busy)
    expect send("bob", "join borscht bob\nleave").starts_with("bob sits down.")
    wait(30s)
    expect send("bob", "join miso bob\n".repeat(40)).count(busy) == 40
    expect send("ann", "look") == "At this bowl: ann.\n{hint}"
    wait(30s)
    expect send("bob", "join miso bob") == "bob sits down. At this bowl: ann, bob.\n{hint}"
  })
}

test "starting a game doesn't make room for a 31st arrival" {
  with_server(() => {
    gather(["ann", "bob"])
    expect eve_visits(28) == 28
    expect send("ann", "start").contains("ann starts a crossing.")
    expect send("cy", "join miso cy").contains("Sorry: too many have come and gone at that bowl.")
  })
}

test "a full crew can get up and sit down again five times in a minute" {
  with_server(() => {
    names: List<Str> = ["ann", "bob", "cy", "di", "ed"]
    gather(names)
    for _ in 0..5 {
      for name in names { expect send(name, "leave\njoin miso {name}").ends_with(hint) }
    }

    expect send("ann", "start").contains("ann starts a crossing.")
  })
}

test "a short form that fits two names is refused, and costs no turn" {
  with_server(() => {
    _ = deal(["ann", "bob"])
    expect send("ann", "load no") == "Sorry: \"no\" could mean noodle or nobody.\n"
    expect send("ann", "load n") == "Sorry: \"n\" could mean noodle or nobody.\n"
    expect send("ann", "load pea c") == "Sorry: \"c\" could mean crouton or carrot.\n"
    expect receive("bob") == ""

    seen = send("ann", "look")
    expect seen.contains("Turn 1 of") and seen.contains("You're the captain.")
  })
}

test "a short form that fits one name is proposed, and nobody is a name only by itself" {
  with_server(() => {
    _ = deal(["ann", "bob"])
    (line, reply) = each(
      ("load noo", "The spoon would carry the noodle to the far rim."),
      ("load nob", "The spoon would carry nobody to the far rim."),
      ("load p n", "The spoon would carry the pea and the noodle to the far rim."),
      (
        "load pea nob",
        "Sorry: name each passenger once, as in load pea leek, or type load nobody.",
      ),
    )
    expect send("ann", line).lines().has(reply)
  })
}

const taken_back = "Your seat was taken back from another connection. Goodbye.\n"

test "a seat is taken back from a connection that's still open, and its move is still awaited" {
  with_server(() => {
    keys = deal(["ann", "bob"]).keys
    _ = send("ann", "load pea")
    view = receive("bob") + send("bob", "look")

    seen = come_back("bob2", keys["bob"])
    expect view.ends_with(seen.strip_prefix("bob is back.\n") else panic("he's told first"))
    expect seen.contains("At this bowl: ann, bob.")
      and seen.ends_with("May it sail? Type yes or no.\n")
    last = write_bytes("bob", "", 1s)
    expect last.is_closed() and last.bytes().utf8_lossy() == taken_back
    expect receive("ann") == "bob is back.\n"

    ending = send("bob2", "no")
    expect ending.contains("Somebody said no.") and ending.contains("Turn 2 of")
  })
}

test "connections that all take a seat back and answer at once leave it with one, and one answer" {
  with_server(() => {
    dealt = deal(["ann", "bob", "cy"])
    _ = send("ann", load_command(dealt.safe_load()))
    lines =
      List.filled_by(4, i => if i == 0 { "yes" } else { "back miso {dealt.keys["bob"]}\nyes" })
    connections: List<Text> = ["bob", "bob2", "bob3", "bob4"]
    replies = simulate(only: [], () => tasks.map_index(4, i => send(connections[i], lines[i])))
    expect replies.count(reply => reply.contains("Your answer is in.")) == 1
    expect replies.count(reply => reply.ends_with(taken_back)) == 3
    expect receive("ann") == "bob is back.\n".repeat(3)
    expect send("cy", "yes").contains("The spoon sails")
  })
}

test "a wrong key or a slip after back is refused, and nobody else hears of it" {
  with_server(() => {
    keys = deal(["ann", "bob"]).keys
    key = keys["bob"]
    _ = send("other", "join borscht bob")
    expect send_first("eve", "back miso") == "Sorry: type back BOWL KEY.\n"
    for words in [
      "miso x",
      "stew {key}",
      "borscht {key}",
      "mi$o {key}",
      "miso 0{key}",
      "miso {"0".repeat(12)}",
    ] {
      expect send("eve", "back {words}") == no_such_seat
      expect send("ann", "back {words}") == "Sorry: you're already at a bowl.\n"
    }

    expect send("ann", "back miso {key}") == "Sorry: you're already at a bowl.\n"
    expect send("ann", "back miso {key} now") == "Sorry: type back BOWL KEY.\n"
    expect receive("bob") == "" and receive("other") == ""
    expect send("eve", "help").contains("back BOWL KEY")
  })
}

test "a seat is taken back five times in a minute, however many have arrived or been refused" {
  with_server(() => {
    too_often = "Sorry: you've come back too often. Try again in a minute.\n"
    keys = deal(["ann", "bob"]).keys
    expect eve_visits(28) == 28
    start = checkpoint()
    for i in 1..=5 {
      expect come_back("bob{i}", keys["bob"]).starts_with("bob is back.")
    }

    _ = receive("ann")

    expect come_back("bob6", keys["bob"]) == too_often
    expect receive("ann") == "" and send("bob5", "look").starts_with("At this bowl: ann, bob.")
    expect come_back("ann2", keys["ann"]).starts_with("ann is back.")
    wait_until(start, 55s)
    expect send("bob6", "back miso {keys["bob"]}\n".repeat(10)) == too_often.repeat(10)
    wait_until(start, 61s)
    expect send("bob6", "back miso {keys["bob"]}").starts_with("bob is back.")
  })
}

test "returns don't use up a bowl's arrivals" {
  with_server(() => {
    keys = deal(["ann", "bob"]).keys
    for i in 1..=5 {
      expect come_back("bob{i}", keys["bob"]).starts_with("bob is back.")
    }

    expect eve_visits(29) == 28
  })
}

test "a player who hangs up is listed as away, and comes back to their hand and their place" {
  with_server(() => {
    dealt = deal(["ann", "bob", "cy"])
    expect Set.of(dealt.keys.values()).size == 3
    view = send("bob", "look")
    expect view.contains("Turn 1 of") and key_in(view) == dealt.keys["bob"]
    close("bob")
    for name in ["ann", "cy"] { expect receive(name) == "bob is cut off.\n{cook_answers}" }
    expect send("ann", "look").starts_with("At this bowl: ann, bob (away), cy.\n")

    // It's his very first line, which the listener mustn't take for HTTP.
    expect send_first("bob", "back miso {dealt.keys["bob"]}".upper_ascii())
      == "bob is back.\n{view}"
    for name in ["ann", "cy"] { expect receive(name) == "bob is back.\n" }
    seen = play_turn(["ann", "bob", "cy"], 0, dealt.safe_load())[1]
    expect seen.contains("May it sail?") and seen.contains("You're the captain.")
  })
}

test "coming back undoes neither the cook's answer nor the passing of the captaincy" {
  with_server(() => {
    dealt = deal(["ann", "bob", "cy"])
    _ = send("ann", load_command(dealt.safe_load()))
    close("bob")
    expect come_back("bob", dealt.keys["bob"]).ends_with("Waiting for cy.\n")
    expect send("bob", "no") == "Sorry: nobody is waiting for an answer from you.\n"
    expect send("cy", "yes").contains("The spoon sails")
    expect receive("bob").contains("You're the captain.")

    close("bob")
    seen = come_back("bob", dealt.keys["bob"])
    expect seen.contains("Turn 2 of") and seen.ends_with("The captain is cy.\n")
    near = seen.lines().first_where(line => line.starts_with("  near")) else panic("it's shown")
    left = near.trim_prefix("  near").trim()
    expect seen.contains("Loads that sailed left behind:\n  {left}\nYour secret conditions:")
  })
}

test "a kept seat holds its name and place until the game ends, and quit gives a seat up" {
  with_server(() => {
    keys = deal(["ann", "bob", "cy", "di", "eve"]).keys
    close("bob")
    expect send_first("new", "join miso bob")
      == "Sorry: that seat is being kept. If it's yours, type back BOWL KEY.\n"
    expect send_first("fay", "join miso fay") == "Sorry: that bowl is full.\n"
    expect send("cy", each("quit", "leave")).starts_with("bob is cut off.")
    expect come_back("cy2", keys["cy"]) == no_such_seat

    seen = send("fay", "join miso fay") + send("fay", "look")
    expect seen.starts_with("fay sits down. At this bowl: ann, bob (away), di, eve, fay.\n")
    expect seen.contains("You're watching") and key_in(seen) is none

    var turn = 0
    while not play_turn(["ann", "di", "eve"], turn % 3, [], "no")[0].contains("gone cold") {
      turn += 1
    }

    expect send("ann", "look") == "At this bowl: ann, di, eve, fay.\n{hint}"
    for _, key in keys { expect send("new", "back miso {key}") == no_such_seat }
    expect send("new", "join miso bob").starts_with("bob sits down.")
    expect send("ann", "start").contains("ann starts a crossing.")
    for _, key in keys { expect send("cy2", "back miso {key}") == no_such_seat }
  })
}

test "watchers aren't kept waiting for a crew that has been cut off" {
  with_server(() => {
    keys = deal(["ann", "bob"]).keys
    _ = send("di", "join miso di")
    for name in ["ann", "bob"] { close(name) }
    expect receive("di").ends_with("bob is cut off.\nThe crew has gone. {hint}")
    expect send("di", "look") == "At this bowl: di.\n{hint}"
    for name, key in keys { expect come_back(name, key) == no_such_seat }
  })
}

// Ann proposes a safe load and hangs up, and then bob hangs up. This returns five minutes later.
fn pause_in_a_vote() -> (Map<Text, Text>, Checkpoint) {
  dealt = deal(["ann", "bob"])
  _ = send("ann", load_command(dealt.safe_load()))
  close("ann")
  expect receive("bob").ends_with("ann is cut off.\n{cook_answers}")
  start = checkpoint()
  close("bob")
  wait_until(start, 5m)
  expect send_first("di", "join miso di") == bowl_kept and send("di", "join miso bob") == bowl_kept
  (dealt.keys, start)
}

test "the last to be cut off comes back to a paused game just as they left it" {
  with_server(() => {
    (keys, start) = pause_in_a_vote()
    wait_until(start, each(9m, 10m - 2s))
    seen = come_back("bob", keys["bob"])
    expect seen.starts_with("bob is back.\nAt this bowl: ann (away), bob.\n\nTurn 1 of")
    expect seen.ends_with("May it sail? Type yes or no.\n")

    wait_until(start, 20m)
    expect send("di", "join miso di").contains("You're watching")
    expect send("bob", "no").contains("Somebody said no.")
  })
}

test "anybody else who comes back to a paused game sees the last connection go" {
  with_server(() => {
    (keys, start) = pause_in_a_vote()
    wait_until(start, 9m)
    seen = come_back("ann", keys["ann"])
    expect seen.starts_with("ann is back.\nAt this bowl: ann, bob.\n\nTurn 1 of")
    expect seen.contains(
      "Waiting for bob.\nbob is cut off.\n{cook_answers}Everybody said yes. The spoon sails"
    )
    view = send("ann", "look")
    expect view.starts_with("At this bowl: ann, bob (away).\n\nTurn 2 of")
    expect seen.contains("You're the captain.") and view.contains("You're the captain.")
  })
}

test "a paused game is gone after 10 minutes" {
  with_server(() => {
    (keys, start) = pause_in_a_vote()
    wait_until(start, 10m)
    if each(false, true) {
      for _, key in keys { expect send("di", "back miso {key}") == no_such_seat }
    }

    expect send("di", "join miso di") == "di sits down. At this bowl: di.\n{hint}"
    for name, key in keys { expect come_back(name, key) == no_such_seat }
  })
}

test "the last player's leaving pauses a game for a friend, but ends their own key" {
  with_server(() => {
    keys = deal(["ann", "bob"]).keys
    close("bob")
    _ = receive("ann")
    expect send("ann", "leave") == "ann leaves the bowl.\n"
    expect send("ann", "back miso {keys["ann"]}") == no_such_seat
    expect send("ann", "join miso ann") == bowl_kept

    // They may share a terminal.
    seen = send("ann", "back miso {keys["bob"]}")
    expect seen.starts_with("bob is back.")
      and seen.contains("ann leaves the bowl.\n{cook_answers}")
    expect key_in(seen) == keys["bob"] and seen.contains("You're the captain.")
    expect send("ann", "look").starts_with("At this bowl: bob.\n")
    expect send("ann", "leave\njoin miso ann").ends_with("At this bowl: ann.\n{hint}")
  })
}

test "a crew whose network fails and mends all at once gets its game back" {
  with_server(() => {
    names: List<Str> = ["ann", "bob", "cy", "di", "ed"]
    keys = deal(names).keys
    _ = simulate(only: [], () => tasks.map(names, name => {
      close(name)
      send(name, "back miso {keys[name]}")
    }))

    for name in names { _ = receive(name) }
    views = names.map(name => send(name, "look"))
    for seat, view in views {
      expect view.starts_with("At this bowl: ann, bob, cy, di, ed.\n\nTurn 1 of")
      expect key_in(view) == keys[names[seat]]
    }

    expect views.count(view => view.contains("You're the captain.")) == 1
  })
}

// Sends this, and hangs up with everything unread just as eve joins. The simulated network loses
// what the server hasn't read by then, as Linux doesn't, so that race is left to test/run.stet.
fn hang_up_after(take socket: net.Conn, last: Str) {
  eve = dial()
  socket.add(last)
  wait(1s)
  simulate(only: [], () => {
    eve.add("join miso eve\n")
    Net.close(socket)
    wait(1s)
  })
}

test "a no counts though its sender hangs up at once, whatever they've left unread" {
  with_server(() => {
    dealt = deal(["ann", "bob"])
    bob = take_seat(dealt.keys["bob"])
    _ = send("ann", load_command(dealt.safe_load()))
    hang_up_after(bob, each("", many_helps) + "no\n")

    (_, rest) = receive("ann").cut_text("Somebody said no.")
    expect rest?.contains("bob is cut off.") == true
    view = come_back("bob2", dealt.keys["bob"])
    expect view.contains("Turn 2 of") and view.contains("far         (nobody)")
  })
}

test "a last quit or leave gives up the seat, though its sender hangs up at once" {
  with_server(() => {
    dealt = deal(["ann", "bob"])
    bob = take_seat(dealt.keys["bob"])
    _ = send("ann", load_command(dealt.safe_load()))
    hang_up_after(bob, each("", many_helps) + each("quit\n", "leave\n", "quit\nno\n"))

    seen = receive("ann")
    expect seen.contains("bob leaves the bowl.") and not seen.contains("bob is cut off.")
    expect seen.contains("The spoon sails") and come_back("bob2", dealt.keys["bob"]) == no_such_seat
  })
}

test "a last load is put to the vote, though its captain hangs up at once" {
  with_server(() => {
    keys = deal(["ann", "bob"]).keys
    hang_up_after(take_seat(keys["ann"]), each("", many_helps) + "load pea\n")

    (_, rest) = receive("bob").cut_text("ann proposes a load.")
    expect rest?.contains("ann is cut off.") == true
    expect send("bob", "no").starts_with("Your answer is in.")
  })
}

test "half a line doesn't count when its sender hangs up" {
  with_server(() => {
    dealt = deal(["ann", "bob"])
    bob = take_seat(dealt.keys["bob"])
    _ = send("ann", load_command(dealt.safe_load()))
    hang_up_after(bob, each("", many_helps) + "no")
    expect receive("ann")
      .contains("bob is cut off.\n{cook_answers}Everybody said yes. The spoon sails")
  })
}

// Lines that bob might send in a burst, each with the move that the referee takes it for.
const burst_lines: List<(Text, Move?)> = [
  ("no\n", :answer(false)),
  ("yes\r\n", :answer(true)),
  ("load nobody\n", :load([])),
  ("look\n", :look),
  ("leave\n", :leave),
  ("join miso bob\n", :join),
  ("quit\n", :quit),
  ("\n", none),
  ("dance\n", none),
  ("help\n".repeat(80), none),
  ("help\n".repeat(80), none),
  ("no".pad_end(256) + "\r\n", :answer(false)),
  ("no".pad_end(257) + "\n", :hang_up),  // The server ends the connection at this one.
]

// Leaves out eve's arrival and departure, which may come at any point.
fn without_eve(text: Str) -> List<Text> {
  text.lines().filter(line => not line.starts_with("eve ")).map(line => line.replace(", eve", ""))
}

test "whatever a player sends before they hang up counts, in order, as if they had stayed" (
  seed: Int,
) {
  with_server(() => {
    var rng = random.new(seed), referee = Referee { bowl: "miso" }, sent = Mail()
    dealt = deal(["ann", "bob"])
    for name in ["ann", "bob"] { _ = referee.expected(name, :join, sent) }
    sent["ann"] = dealt.openings[0]
    sent["bob"] = dealt.openings[1]
    _ = referee.expected("ann", :start(none), sent)
    bob = take_seat(dealt.keys["bob"])
    _ = send("ann", "load pea")
    _ = referee.expected("ann", :load(["pea"]), sent)

    var burst = Text(), expected = Text(), has_ended = false
    for _ in 0..rng.below(10) {
      (line, move) = burst_lines[rng.below(burst_lines.size)]
      burst += line
      if move is some(made) and not has_ended {
        expected += referee.expected("bob", made, sent).get("ann") else ""
        has_ended = made is :quit | :hang_up
      }
    }

    expected += referee.expected("bob", :hang_up, sent).get("ann") else ""
    eve = dial()
    bob.add(burst + if rng.chance(0.5) { "quit" } else { "" })
    wait(1s)
    eve.add("join miso eve\nleave\n")
    if rng.chance(0.5) { net.reset(bob) } else { Net.close(bob) }
    wait(1s)
    expect without_eve(receive("ann")) == without_eve(expected)
  })
}

const bad_start = "Sorry: type start, or start TURNS with a number from 7 to 60.\n"

// After a plain start, the limit is the shortest crossing plus five turns for each player.
fn expect_usual_limit(dealt: Deal) {
  limit = dealt.shortest.size + 5 * dealt.hands.size
  for opening in dealt.openings { expect opening.contains("Turn 1 of {limit}.") }
}

test "the soup cools over a chosen number of turns, and the next game has the usual limit" {
  with_server(() => {
    names: List<Str> = ["ann", "bob"]
    gather(names)
    openings = start_game(names, "start 30", starter: 1).openings
    for opening in openings {
      expect opening.contains("bob starts a crossing.")
      expect opening.contains("Turn 1 of 30. The soup is piping hot.")
      expect rules_in(opening).size == 3 and key_in(opening) is not none
    }

    expect openings[0].contains("You're the captain.")
    stages: List<Str> = ["piping hot", "hot", "warm", "lukewarm", "nearly cold"]
    for turn in 1..=30 {
      for seen in play_turn(names, (turn - 1) % 2, ["pea"], "no") {
        expect seen.contains(
          if turn < 30 {
            "Turn {turn + 1} of 30. The soup is {stages[turn / 6]}."
          } else {
            "The soup has gone cold, after 30 turns and 0 trips."
          }
        )
      }
    }

    expect_usual_limit(start_game(names))
  })
}

test "a crew of five can land on the last of the turns that it chose, however few" {
  with_server(() => {
    names: List<Str> = ["ann", "bob", "cy", "di", "eve"]
    (line, limit) = each(("START 025", 25), ("start 7", 7), ("start 8", 8), ("start 60", 60))
    Deal { openings, hands, shortest, .. } = deal(names, line)
    expect openings.all(opening => opening.contains("Turn 1 of {limit}."))
    expect hands.all(hand => hand.size == 2)

    spare = limit - shortest.size
    for turn in 0..spare { _ = play_turn(names, turn % 5, [], "no") }
    var last = List<Text>()
    for trip, load in shortest { last = play_turn(names, (spare + trip) % 5, load) }
    expect last.all(seen => seen.contains("Everybody is across, on turn {limit} of {limit}!"))
    expect last.all(seen => seen.contains("and none is shorter."))
  })
}

test "a spill on the last of the chosen turns costs just that turn" {
  with_server(() => {
    names: List<Str> = ["ann", "bob"]
    load = deal(names, "start 25").unsafe_load()
    for turn in 0..24 { _ = play_turn(names, turn % 2, [], "no") }
    for seen in play_turn(names, 0, load) {
      expect seen.contains("It spills")
      expect seen.contains("The soup has gone cold, after 25 turns and 0 trips.")
    }
  })
}

test "a chosen limit holds for a watcher, against another start, and through a pause" {
  with_server(() => {
    key = deal(["ann", "bob"], "start 40").keys["ann"]
    expect send("di", "join miso di").contains("Turn 1 of 40.")
    _ = send("di", "leave")
    for name in ["ann", "bob"] { _ = receive(name) }

    expect send("bob", each("start 30", "start 1")) == "Sorry: a crossing is already under way.\n"
    expect send("bob", "start 61") == bad_start and receive("ann") == ""
    for name in ["ann", "bob"] { close(name) }
    expect come_back("ann", key).contains("Turn 1 of 40.")
  })
}

test "a slip after start, or a limit that no puzzle fits, is refused and nobody else hears of it" {
  with_server(() => {
    gather(["ann", "bob"])
    for rest in ["0", "61", "-30", "+30", "30.0", "thirty", "30 40", "9".repeat(40)] {
      expect send("ann", "start {rest}") == bad_start
    }

    for turns in 1..=6 {
      expect send("ann", "start {turns}")
        == "Sorry: no puzzle can be solved in fewer than 7 turns.\n"
    }

    expect receive("bob") == "" and send("ann", "look") == "At this bowl: ann, bob.\n{hint}"
    expect send("ann", "help")
      .lines()
      .has("  start [TURNS]    begin a crossing, with your own turn limit if you like")
    expect send("ann", "start 7").contains("Turn 1 of 7.")
  })
}

test "the numbers that the hint for start offers are just those that begin a game" {
  with_server(() => {
    gather(["ann", "bob"])
    offer = send("ann", "start soon").trim().trim_suffix(".")
    [low, high] = offer.words().filter_map(word => word.to_int()) else panic("it offers a range")
    turns = each(0..=70)
    expect send("ann", "start {turns}").contains("starts a crossing") == (low <= turns <= high)
  })
}

test "choosing a limit needs a bowl and a friend, and a choice that's refused is forgotten" {
  with_server(() => {
    line = each("start 30", "start 1", "start 3")
    expect send_first("ann", line) == "Sorry: sit down first, with join BOWL NAME.\n"
    expect send("ann", "start 61") == bad_start
    gather(["ann"])
    expect send("ann", line) == "Sorry: wait for a friend to join this bowl.\n"
    gather(["bob"])
    expect_usual_limit(start_game(["ann", "bob"], starter: 1))
  })
}

test "players who choose different limits at once all get the limit of whoever started" {
  with_server(() => {
    gather(["p0", "p1", "p2"])
    replies = simulate(only: [], () => tasks.map_index(3, i => send("p{i}", "start 3{i}")))
    starter = replies.find_where(reply => not reply.contains("Sorry")) else panic("one is first")
    expect replies.all(reply => reply.count("Turn 1 of") == 1)
    expect replies.all(reply => reply.contains("p{starter} starts a crossing."))
    expect replies.all(reply => reply.contains("Turn 1 of 3{starter}."))
  })
}
