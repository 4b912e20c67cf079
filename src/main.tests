// These tests run the real main on a simulated network and clock.
import tasks
import server/scenarios { checkpoint, close, send_sigterm, wait, write_bytes }
import ./model { Rule, Scene, rules_in }
import ./referee { key_in, load_command }
import ./scenes/helpers {
  Deal, come_back, deal, eve_visits, gather, hint, is_connected, play_turn, receive, send,
  send_first, start_game,
}

with scenarios

pub fn with_server(scenario: fn()) {
  scenarios.run(main, settings: ["--listen", "127.0.0.1:8090"], scenario)
}

test "players see who comes to their own bowl, and who goes" {
  with_server(() => {
    expect receive("ann").starts_with("Welcome to Ferry Across the Soup.")
    expect send("ann", "join miso ann") == "ann sits down. At this bowl: ann.\n{hint}"
    expect send("other", "join borscht ann").ends_with("At this bowl: ann.\n{hint}")
    expect send("bob", "join miso bob\r").ends_with("At this bowl: ann, bob.\n{hint}")
    expect send("bob", "leave") == "bob leaves the bowl.\n"
    expect receive("ann") == "bob sits down. At this bowl: ann, bob.\nbob leaves the bowl.\n"
    expect receive("other") == ""
  })
}

test "a mistake gets a hint, and the player can go on" {
  with_server(() => {
    gather(["ann"])
    expect send("ann", "join miso anna") == "Sorry: you're already at a bowl.\n"
    expect send("ann", "dance").starts_with("Sorry: that isn't a command.")
    expect send("ann", "load x").starts_with("Sorry: name each passenger once")
    expect send("ann", "load c") == "Sorry: \"c\" could mean crouton or carrot.\n"
    expect send("ann", "") == ""
    expect send("bob", "join miso").contains("Sorry: type join BOWL NAME, each up to 20 of")
    expect send("bob", "leave").ends_with("Sorry: sit down first, with join BOWL NAME.\n")
    expect send("bob", "join miso ANN") == "Sorry: somebody at that bowl has that name.\n"
    expect send("bob", "join miso bob") == "bob sits down. At this bowl: ann, bob.\n{hint}"
  })
}

test "six players who arrive at once get five places" {
  with_server(() => {
    replies = simulate(only: [], () => tasks.map_index(6, i => send("p{i}", "join miso p{i}")))
    expect replies.count(reply => reply.ends_with("Sorry: that bowl is full.\n")) == 1
  })
}

fn serve_two_at_most() -> u8 {
  with Shared = state.new() {
    _ = listener.serve(
      "127.0.0.1",
      8090,
      listener.Options { ..talk.options, max_connections: 2 },
      _ => {},
      connection => talk.handle_connection(edit connection),
      talk.send_goodbye,
    )
  }

  0
}

test "a full server makes room by evicting a client that has never said anything" {
  scenarios.run(serve_two_at_most, () => {
    gather(["ann"])
    _ = receive("lurker")
    wait(6s)
    expect send("bob", "join miso bob").contains("bob sits down.")
    expect write_bytes("lurker", "", 1s).is_closed() and is_connected("ann")
  })
}

test "a shutdown says goodbye, and doesn't wait for idle players" {
  with_server(() => {
    gather(["ann"])
    since = checkpoint()
    send_sigterm()
    expect since.exit_codes() == [0]
    expect checkpoint().at - since.at < 1000
    expect receive("ann") == "The kitchen is closing. Goodbye.\n"
  })
}

test "each player is shown a few conditions that nobody else sees" {
  with_server(() => {
    count = each(2..6)
    names: List<Str> = ["ann", "bob", "cy", "di", "ed"]
    hands = deal(names[..count]).hands
    expect hands.all(hand => hand.size == if count == 2 { 3 } else { 2 })
    expect Set.of(hands.flat_map(hand => hand)).size == hands.sum(hand => hand.size)
    for seat, hand in hands { expect rules_in(send(names[seat], "look")) == hand }
  })
}

fn conditions_dealt(names: [Str]) -> Set<Rule> {
  rules = deal(names).rules()
  for name in names { _ = send(name, "leave") }
  Set.of(rules)
}

// Otherwise a crew would know each other's hands from the ending of their last game.
test "each game gets a new puzzle, at a new bowl or at the same one" {
  with_server(() => {
    names: List<Str> = ["ann", "bob"]
    var puzzles = List.filled_by(3, _ => conditions_dealt(names))
    gather(names)
    for _ in 0..3 {
      _ = start_game(names)
      var seen = Text(), turn = 0
      while not seen.contains("The conditions were:") {
        seen = play_turn(names, turn % 2, [], "no")[0]
        turn += 1
      }

      puzzles.push(Set.of(rules_in(seen.cut_text("The conditions were:").1 else panic("it ended"))))
    }

    for at, puzzle in puzzles { expect not puzzles[..at].has(puzzle) }
  })
}

test "a game needs two players, and starts once though they all ask at once" {
  with_server(() => {
    gather(["p0"])
    expect send("p0", "start") == "Sorry: wait for a friend to join this bowl.\n"
    gather(["p1", "p2"])
    replies = simulate(only: [], () => tasks.map_index(3, i => send("p{i}", "start")))
    expect replies.all(reply => reply.count("starts a crossing") == 1)
    expect replies.count(reply => reply.contains("Sorry: a crossing is already under way.")) == 2
  })
}

test "a latecomer watches, even under the name of a player who left" {
  with_server(() => {
    _ = deal(["ann", "bob"])
    _ = send("ann", "quit")
    expect receive("bob")
      .ends_with("You're the captain. Type load and one or two passengers, or load nobody.\n")

    seen = send("eve", "join miso ann") + send("eve", "look")
    expect rules_in(seen).is_empty() and key_in(seen) is none
    expect seen.ends_with("You're watching until the next crossing.\nThe captain is bob.\n")
    expect send("eve", each("load pea", "no"))
      == "Sorry: you're watching until the next crossing.\n"

    close("bob")
    expect receive("eve") == "bob is cut off.\nThe crew has gone. {hint}"
  })
}

test "a crew that pools its hands crosses, and is compared with the shortest crossing" {
  with_server(() => {
    names: List<Str> = ["ann", "bob", "cy"]
    dealt = deal(names)
    (rules, shortest) = (dealt.rules(), dealt.shortest)
    detour = each(0, 2)  // The first load may go over and come straight back.
    loads = List.filled(detour, shortest[0]) + shortest

    var last = Text()
    for turn, load in loads {
      last = play_turn(names, turn % 3, load)[0]
      expect last.contains("The spoon sails")
    }

    verdict = if detour == 0 { "and none is shorter" } else { "which is 2 more than it needed" }
    expect last.contains("Everybody is across, on turn {loads.size} of {shortest.size + 15}!")
    expect last.contains("Your crossing took {loads.size} trips, {verdict}.")
    expect last.contains("The shortest crossing takes {shortest.size} trips:")
    expect Set.of(rules_in(last)) == Set.of(rules)

    // The crossing that's printed is a legal one of that length.
    printed =
      last.lines().filter(line => line.contains(". over with") or line.contains(". back with"))
    var scene = Scene {}
    for line in printed {
      load = model.everyone.filter(each => line.contains(each))
      expect scene.loads().any(each => each.sorted() == load)
      expect not rules.any(rule => rule.is_broken_by(scene.left_by(load)))
      scene = scene.after(load)
    }

    expect scene.near.is_empty() and printed.size == shortest.size
    expect send("bob", "start").contains("Turn 1 of")
  })
}

test "a load that breaks a condition spills, and only its holder hears which" {
  with_server(() => {
    names: List<Str> = ["ann", "bob", "cy"]
    dealt = deal(names)
    (hands, load) = (dealt.hands, dealt.unsafe_load())
    for seat, seen in play_turn(names, 0, load) {
      expect seen.contains("It spills") and seen.contains("Turn 3 of")
      expect seen.contains("far         (nobody)")
      broken = hands[seat].filter(rule => rule.is_broken_by(Scene {}.left_by(load)))
      expect seen.contains("you overlooked") == not broken.is_empty()

      // Those who answer are also reminded of their whole hands.
      expect rules_in(seen) == if seat == 0 { broken } else { hands[seat] }
    }
  })
}

test "however it's spelled, a no stops a safe load and a yes lets it sail" {
  with_server(() => {
    names: List<Str> = ["ann", "bob"]
    load = deal(names).safe_load()
    (answer, sails) =
      each(("n", false), ("N", false), ("no", false), ("y", true), ("Y", true), ("yes", true))
    for seen in play_turn(names, 0, load, answer) {
      expect seen.contains("The spoon sails") == sails
      expect seen.contains("Somebody said no") == not sails
      expect seen.contains("far         (nobody)") == not sails
    }
  })
}

test "the soup goes cold when the turns run out" {
  with_server(() => {
    names: List<Str> = ["ann", "bob"]
    limit = deal(names).shortest.size + 10
    for turn in 0..limit {
      seen = play_turn(names, turn % 2, ["pea"], "no")[0]
      expect seen.contains("Somebody said no.")
      expect seen.contains("The soup has gone cold, after {limit} turns and 0 trips.")
        == (turn == limit - 1)
    }

    expect send("ann", "load pea") == "Sorry: no crossing is under way.\n"
  })
}

test "answers and a hang-up that arrive together end the turn just once" {
  with_server(() => {
    names: List<Str> = ["ann", "bob", "cy", "di"]
    load = deal(names).safe_load()
    _ = send("ann", load_command(load))
    _ = simulate(
      only: [],
      () => tasks.map_index(3, i => send(names[i + 1], if i == 2 { "quit" } else { "yes\nno" })),
    )

    seen = receive("ann")
    expect seen.count("The spoon sails") == 1 and seen.count("Turn ") == 1
    expect seen.contains("The captain is bob.")
  })
}

test "help works anywhere, and look recalls what was refused and who has yet to answer" {
  with_server(() => {
    expect send("ann", "help").ends_with("hang up\n")

    names: List<Str> = ["ann", "bob", "cy"]
    _ = deal(names)
    _ = play_turn(names, 0, ["pea", "leek"], "no")
    _ = send("bob", "load carrot")
    _ = send("ann", "yes")
    seen = send("ann", "look")
    expect seen.contains("would have left behind:\n  crouton dumpling carrot noodle\n")
    expect seen.contains("The spoon would carry the carrot to the far rim.")
    expect seen.ends_with("Waiting for cy.\n")
  })
}

test "a bowl seats 30 arrivals in a minute, and those who are turned away don't count" {
  with_server(() => {
    busy = "Sorry: too many have come and gone at that bowl. Try again in a minute.\n"
    gather(["ann"])
    for _ in 0..50 { _ = send("eve", "join miso ann") }
    expect eve_visits(29) == 29
    _ = receive("ann")

    expect send("bob", "join miso bob").ends_with(busy)
    expect send("bob", "join borscht bob\nleave").starts_with("bob sits down.")
    wait(30s)
    expect send("bob", "join miso bob\n".repeat(40)).count(busy) == 40
    expect send("ann", "look") == "At this bowl: ann.\n{hint}"
    wait(30s)
    expect send("bob", "join miso bob") == "bob sits down. At this bowl: ann, bob.\n{hint}"
  })
}

test "starting a game doesn't make room for a 31st arrival" {
  with_server(() => {
    gather(["ann", "bob"])
    expect eve_visits(28) == 28
    expect send("ann", "start").contains("ann starts a crossing.")
    expect send("cy", "join miso cy").contains("Sorry: too many have come and gone at that bowl.")
  })
}

test "a full crew can get up and sit down again five times in a minute" {
  with_server(() => {
    names: List<Str> = ["ann", "bob", "cy", "di", "ed"]
    gather(names)
    for _ in 0..5 {
      for name in names { expect send(name, "leave\njoin miso {name}").ends_with(hint) }
    }

    expect send("ann", "start").contains("ann starts a crossing.")
  })
}

test "a short form that fits two names is refused, and costs no turn" {
  with_server(() => {
    _ = deal(["ann", "bob"])
    expect send("ann", "load no") == "Sorry: \"no\" could mean noodle or nobody.\n"
    expect send("ann", "load n") == "Sorry: \"n\" could mean noodle or nobody.\n"
    expect send("ann", "load pea c") == "Sorry: \"c\" could mean crouton or carrot.\n"
    expect receive("bob") == ""

    seen = send("ann", "look")
    expect seen.contains("Turn 1 of") and seen.contains("You're the captain.")
  })
}

test "a short form that fits one name is proposed, and nobody is a name only by itself" {
  with_server(() => {
    _ = deal(["ann", "bob"])
    (line, reply) = each(
      ("load noo", "The spoon would carry the noodle to the far rim."),
      ("load nob", "The spoon would carry nobody to the far rim."),
      ("load p n", "The spoon would carry the pea and the noodle to the far rim."),
      (
        "load pea nob",
        "Sorry: name each passenger once, as in load pea leek, or type load nobody.",
      ),
    )
    expect send("ann", line).lines().has(reply)
  })
}

const bad_start = "Sorry: type start, or start TURNS with a number from 7 to 60.\n"

// After a plain start, the limit is the shortest crossing plus five turns for each player.
fn expect_usual_limit(dealt: Deal) {
  limit = dealt.shortest.size + 5 * dealt.hands.size
  for opening in dealt.openings { expect opening.contains("Turn 1 of {limit}.") }
}

test "the soup cools over a chosen number of turns, and the next game has the usual limit" {
  with_server(() => {
    names: List<Str> = ["ann", "bob"]
    gather(names)
    openings = start_game(names, "start 30", starter: 1).openings
    for opening in openings {
      expect opening.contains("bob starts a crossing.")
      expect opening.contains("Turn 1 of 30. The soup is piping hot.")
      expect rules_in(opening).size == 3 and key_in(opening) is not none
    }

    expect openings[0].contains("You're the captain.")
    stages: List<Str> = ["piping hot", "hot", "warm", "lukewarm", "nearly cold"]
    for turn in 1..=30 {
      for seen in play_turn(names, (turn - 1) % 2, ["pea"], "no") {
        expect seen.contains(
          if turn < 30 {
            "Turn {turn + 1} of 30. The soup is {stages[turn / 6]}."
          } else {
            "The soup has gone cold, after 30 turns and 0 trips."
          }
        )
      }
    }

    expect_usual_limit(start_game(names))
  })
}

test "a crew of five can land on the last of the turns that it chose, however few" {
  with_server(() => {
    names: List<Str> = ["ann", "bob", "cy", "di", "eve"]
    (line, limit) = each(("START 025", 25), ("start 7", 7), ("start 8", 8), ("start 60", 60))
    Deal { openings, hands, shortest, .. } = deal(names, line)
    expect openings.all(opening => opening.contains("Turn 1 of {limit}."))
    expect hands.all(hand => hand.size == 2)

    spare = limit - shortest.size
    for turn in 0..spare { _ = play_turn(names, turn % 5, [], "no") }
    var last = List<Text>()
    for trip, load in shortest { last = play_turn(names, (spare + trip) % 5, load) }
    expect last.all(seen => seen.contains("Everybody is across, on turn {limit} of {limit}!"))
    expect last.all(seen => seen.contains("and none is shorter."))
  })
}

test "a spill on the last of the chosen turns costs just that turn" {
  with_server(() => {
    names: List<Str> = ["ann", "bob"]
    load = deal(names, "start 25").unsafe_load()
    for turn in 0..24 { _ = play_turn(names, turn % 2, [], "no") }
    for seen in play_turn(names, 0, load) {
      expect seen.contains("It spills")
      expect seen.contains("The soup has gone cold, after 25 turns and 0 trips.")
    }
  })
}

test "a chosen limit holds for a watcher, against another start, and through a pause" {
  with_server(() => {
    key = deal(["ann", "bob"], "start 40").keys["ann"]
    expect send("di", "join miso di").contains("Turn 1 of 40.")
    _ = send("di", "leave")
    for name in ["ann", "bob"] { _ = receive(name) }

    expect send("bob", each("start 30", "start 1")) == "Sorry: a crossing is already under way.\n"
    expect send("bob", "start 61") == bad_start and receive("ann") == ""
    for name in ["ann", "bob"] { close(name) }
    expect come_back("ann", key).contains("Turn 1 of 40.")
  })
}

test "a slip after start, or a limit that no puzzle fits, is refused and nobody else hears of it" {
  with_server(() => {
    gather(["ann", "bob"])
    for rest in ["0", "61", "-30", "+30", "30.0", "thirty", "30 40", "9".repeat(40)] {
      expect send("ann", "start {rest}") == bad_start
    }

    for turns in 1..=6 {
      expect send("ann", "start {turns}")
        == "Sorry: no puzzle can be solved in fewer than 7 turns.\n"
    }

    expect receive("bob") == "" and send("ann", "look") == "At this bowl: ann, bob.\n{hint}"
    expect send("ann", "help")
      .lines()
      .has("  start [TURNS]    begin a crossing, with your own turn limit if you like")
    expect send("ann", "start 7").contains("Turn 1 of 7.")
  })
}

test "the numbers that the hint for start offers are just those that begin a game" {
  with_server(() => {
    gather(["ann", "bob"])
    offer = send("ann", "start soon").trim().trim_suffix(".")
    [low, high] = offer.words().filter_map(word => word.to_int()) else panic("it offers a range")
    turns = each(0..=70)
    expect send("ann", "start {turns}").contains("starts a crossing") == (low <= turns <= high)
  })
}

test "choosing a limit needs a bowl and a friend, and a choice that's refused is forgotten" {
  with_server(() => {
    line = each("start 30", "start 1", "start 3")
    expect send_first("ann", line) == "Sorry: sit down first, with join BOWL NAME.\n"
    expect send("ann", "start 61") == bad_start
    gather(["ann"])
    expect send("ann", line) == "Sorry: wait for a friend to join this bowl.\n"
    gather(["bob"])
    expect_usual_limit(start_game(["ann", "bob"], starter: 1))
  })
}

test "players who choose different limits at once all get the limit of whoever started" {
  with_server(() => {
    gather(["p0", "p1", "p2"])
    replies = simulate(only: [], () => tasks.map_index(3, i => send("p{i}", "start 3{i}")))
    starter = replies.find_where(reply => not reply.contains("Sorry")) else panic("one is first")
    expect replies.all(reply => reply.count("Turn 1 of") == 1)
    expect replies.all(reply => reply.contains("p{starter} starts a crossing."))
    expect replies.all(reply => reply.contains("Turn 1 of 3{starter}."))
  })
}
