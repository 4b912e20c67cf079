// Scenes of dealing a game and playing its turns.
import tasks
import server/scenarios
import /src/main { with_server }
import /src/model { Rule, Scene, rules_in }
import /src/referee { load_command }
import ./helpers { deal, gather, play_turn, receive, send, start_game }

with scenarios

fn conditions_dealt(names: [Str]) -> Set<Rule> {
  rules = deal(names).rules()
  for name in names { _ = send(name, "leave") }
  Set.of(rules)
}

test "a game needs two players, and starts once though they all ask at once" {
  with_server(() => {
    gather(["p0"])
    expect send("p0", "start") == "Sorry: wait for a friend to join this bowl.\n"
    gather(["p1", "p2"])
    replies = simulate(only: [], () => tasks.map_index(3, i => send("p{i}", "start")))
    expect replies.all(reply => reply.count("starts a crossing") == 1)
    expect replies.count(reply => reply.contains("Sorry: a crossing is already under way.")) == 2
  })
}

test "each player is shown a few conditions that nobody else sees" {
  with_server(() => {
    count = each(2..6)
    names: List<Str> = ["ann", "bob", "cy", "di", "ed"]
    hands = deal(names[..count]).hands
    expect hands.all(hand => hand.size == if count == 2 { 3 } else { 2 })
    expect Set.of(hands.flat_map(hand => hand)).size == hands.sum(hand => hand.size)
    for seat, hand in hands { expect rules_in(send(names[seat], "look")) == hand }
  })
}

// Otherwise a crew would know each other's hands from the ending of their last game.
test "each game gets a new puzzle, at a new bowl or at the same one" {
  with_server(() => {
    names: List<Str> = ["ann", "bob"]
    var puzzles = List.filled_by(3, _ => conditions_dealt(names))
    gather(names)
    for _ in 0..3 {
      _ = start_game(names)
      var seen = Text(), turn = 0
      while not seen.contains("The conditions were:") {
        seen = play_turn(names, turn % 2, [], "no")[0]
        turn += 1
      }

      puzzles.push(Set.of(rules_in(seen.cut_text("The conditions were:").1 else panic("it ended"))))
    }

    for at, puzzle in puzzles { expect not puzzles[..at].has(puzzle) }
  })
}

test "a crew that pools its hands crosses, and is compared with the shortest crossing" {
  with_server(() => {
    names: List<Str> = ["ann", "bob", "cy"]
    dealt = deal(names)
    (rules, shortest) = (dealt.rules(), dealt.shortest)
    detour = each(0, 2)  // The first load may go over and come straight back.
    loads = List.filled(detour, shortest[0]) + shortest

    var last = Text()
    for turn, load in loads {
      last = play_turn(names, turn % 3, load)[0]
      expect last.contains("The spoon sails")
    }

    verdict = if detour == 0 { "and none is shorter" } else { "which is 2 more than it needed" }
    expect last.contains("Everybody is across, on turn {loads.size} of {shortest.size + 15}!")
    expect last.contains("Your crossing took {loads.size} trips, {verdict}.")
    expect last.contains("The shortest crossing takes {shortest.size} trips:")
    expect Set.of(rules_in(last)) == Set.of(rules)

    // The crossing that's printed is a legal one of that length.
    printed =
      last.lines().filter(line => line.contains(". over with") or line.contains(". back with"))
    var scene = Scene {}
    for line in printed {
      load = model.everyone.filter(each => line.contains(each))
      expect scene.loads().any(each => each.sorted() == load)
      expect not rules.any(rule => rule.is_broken_by(scene.left_by(load)))
      scene = scene.after(load)
    }

    expect scene.near.is_empty() and printed.size == shortest.size
    expect send("bob", "start").contains("Turn 1 of")
  })
}

test "a load that breaks a condition spills, and only its holder hears which" {
  with_server(() => {
    names: List<Str> = ["ann", "bob", "cy"]
    dealt = deal(names)
    (hands, load) = (dealt.hands, dealt.unsafe_load())
    for seat, seen in play_turn(names, 0, load) {
      expect seen.contains("It spills") and seen.contains("Turn 3 of")
      expect seen.contains("far         (nobody)")
      broken = hands[seat].filter(rule => rule.is_broken_by(Scene {}.left_by(load)))
      expect seen.contains("you overlooked") == not broken.is_empty()

      // Those who answer are also reminded of their whole hands.
      expect rules_in(seen) == if seat == 0 { broken } else { hands[seat] }
    }
  })
}

test "however it's spelled, a no stops a safe load and a yes lets it sail" {
  with_server(() => {
    names: List<Str> = ["ann", "bob"]
    load = deal(names).safe_load()
    (answer, sails) =
      each(("n", false), ("N", false), ("no", false), ("y", true), ("Y", true), ("yes", true))
    for seen in play_turn(names, 0, load, answer) {
      expect seen.contains("The spoon sails") == sails
      expect seen.contains("Somebody said no") == not sails
      expect seen.contains("far         (nobody)") == not sails
    }
  })
}

test "the soup goes cold when the turns run out" {
  with_server(() => {
    names: List<Str> = ["ann", "bob"]
    limit = deal(names).shortest.size + 10
    for turn in 0..limit {
      seen = play_turn(names, turn % 2, ["pea"], "no")[0]
      expect seen.contains("Somebody said no.")
      expect seen.contains("The soup has gone cold, after {limit} turns and 0 trips.")
        == (turn == limit - 1)
    }

    expect send("ann", "load pea") == "Sorry: no crossing is under way.\n"
  })
}

test "answers and a hang-up that arrive together end the turn just once" {
  with_server(() => {
    names: List<Str> = ["ann", "bob", "cy", "di"]
    load = deal(names).safe_load()
    _ = send("ann", load_command(load))
    _ = simulate(
      only: [],
      () => tasks.map_index(3, i => send(names[i + 1], if i == 2 { "quit" } else { "yes\nno" })),
    )

    seen = receive("ann")
    expect seen.count("The spoon sails") == 1 and seen.count("Turn ") == 1
    expect seen.contains("The captain is bob.")
  })
}

test "help works anywhere, and look recalls what was refused and who has yet to answer" {
  with_server(() => {
    expect send("ann", "help").ends_with("hang up\n")

    names: List<Str> = ["ann", "bob", "cy"]
    _ = deal(names)
    _ = play_turn(names, 0, ["pea", "leek"], "no")
    _ = send("bob", "load carrot")
    _ = send("ann", "yes")
    seen = send("ann", "look")
    expect seen.contains("would have left behind:\n  crouton dumpling carrot noodle\n")
    expect seen.contains("The spoon would carry the carrot to the far rim.")
    expect seen.ends_with("Waiting for cy.\n")
  })
}

test "a short form that fits two names is refused, and costs no turn" {
  with_server(() => {
    _ = deal(["ann", "bob"])
    expect send("ann", "load no") == "Sorry: \"no\" could mean noodle or nobody.\n"
    expect send("ann", "load n") == "Sorry: \"n\" could mean noodle or nobody.\n"
    expect send("ann", "load pea c") == "Sorry: \"c\" could mean crouton or carrot.\n"
    expect receive("bob") == ""

    seen = send("ann", "look")
    expect seen.contains("Turn 1 of") and seen.contains("You're the captain.")
  })
}

test "a short form that fits one name is proposed, and nobody is a name only by itself" {
  with_server(() => {
    _ = deal(["ann", "bob"])
    (line, reply) = each(
      ("load noo", "The spoon would carry the noodle to the far rim."),
      ("load nob", "The spoon would carry nobody to the far rim."),
      ("load p n", "The spoon would carry the pea and the noodle to the far rim."),
      (
        "load pea nob",
        "Sorry: name each passenger once, as in load pea leek, or type load nobody.",
      ),
    )
    expect send("ann", line).lines().has(reply)
  })
}
