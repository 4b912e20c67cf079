// Scenes of choosing a turn limit, with start TURNS.
import tasks
import server/scenarios { close }
import /src/main { with_server }
import /src/model { rules_in }
import /src/referee { key_in }
import ./helpers {
  Deal, come_back, deal, gather, hint, play_turn, receive, send, send_first, start_game,
}

with scenarios

const bad_start = "Sorry: type start, or start TURNS with a number from 7 to 60.\n"

// After a plain start, the limit is the shortest crossing plus five turns for each player.
fn expect_usual_limit(dealt: Deal) {
  limit = dealt.shortest.size + 5 * dealt.hands.size
  for opening in dealt.openings { expect opening.contains("Turn 1 of {limit}.") }
}

test "the soup cools over a chosen number of turns, and the next game has the usual limit" {
  with_server(() => {
    names: List<Str> = ["ann", "bob"]
    gather(names)
    openings = start_game(names, "start 30", starter: 1).openings
    for opening in openings {
      expect opening.contains("bob starts a crossing.")
      expect opening.contains("Turn 1 of 30. The soup is piping hot.")
      expect rules_in(opening).size == 3 and key_in(opening) is not none
    }

    expect openings[0].contains("You're the captain.")
    stages: List<Str> = ["piping hot", "hot", "warm", "lukewarm", "nearly cold"]
    for turn in 1..=30 {
      for seen in play_turn(names, (turn - 1) % 2, ["pea"], "no") {
        expect seen.contains(
          if turn < 30 {
            "Turn {turn + 1} of 30. The soup is {stages[turn / 6]}."
          } else {
            "The soup has gone cold, after 30 turns and 0 trips."
          }
        )
      }
    }

    expect_usual_limit(start_game(names))
  })
}

test "a crew of five can land on the last of the turns that it chose, however few" {
  with_server(() => {
    names: List<Str> = ["ann", "bob", "cy", "di", "eve"]
    (line, limit) = each(("START 025", 25), ("start 7", 7), ("start 8", 8), ("start 60", 60))
    Deal { openings, hands, shortest, .. } = deal(names, line)
    expect openings.all(opening => opening.contains("Turn 1 of {limit}."))
    expect hands.all(hand => hand.size == 2)

    spare = limit - shortest.size
    for turn in 0..spare { _ = play_turn(names, turn % 5, [], "no") }
    var last = List<Text>()
    for trip, load in shortest { last = play_turn(names, (spare + trip) % 5, load) }
    expect last.all(seen => seen.contains("Everybody is across, on turn {limit} of {limit}!"))
    expect last.all(seen => seen.contains("and none is shorter."))
  })
}

test "a spill on the last of the chosen turns costs just that turn" {
  with_server(() => {
    names: List<Str> = ["ann", "bob"]
    load = deal(names, "start 25").unsafe_load()
    for turn in 0..24 { _ = play_turn(names, turn % 2, [], "no") }
    for seen in play_turn(names, 0, load) {
      expect seen.contains("It spills")
      expect seen.contains("The soup has gone cold, after 25 turns and 0 trips.")
    }
  })
}

test "a chosen limit holds for a watcher, against another start, and through a pause" {
  with_server(() => {
    key = deal(["ann", "bob"], "start 40").keys["ann"]
    expect send("di", "join miso di").contains("Turn 1 of 40.")
    _ = send("di", "leave")
    for name in ["ann", "bob"] { _ = receive(name) }

    expect send("bob", each("start 30", "start 1")) == "Sorry: a crossing is already under way.\n"
    expect send("bob", "start 61") == bad_start and receive("ann") == ""
    for name in ["ann", "bob"] { close(name) }
    expect come_back("ann", key).contains("Turn 1 of 40.")
  })
}

test "a slip after start, or a limit that no puzzle fits, is refused and nobody else hears of it" {
  with_server(() => {
    gather(["ann", "bob"])
    for rest in ["0", "61", "-30", "+30", "30.0", "thirty", "30 40", "9".repeat(40)] {
      expect send("ann", "start {rest}") == bad_start
    }

    for turns in 1..=6 {
      expect send("ann", "start {turns}")
        == "Sorry: no puzzle can be solved in fewer than 7 turns.\n"
    }

    expect receive("bob") == "" and send("ann", "look") == "At this bowl: ann, bob.\n{hint}"
    expect send("ann", "help")
      .lines()
      .has("  start [TURNS]    begin a crossing, with your own turn limit if you like")
    expect send("ann", "start 7").contains("Turn 1 of 7.")
  })
}

test "the numbers that the hint for start offers are just those that begin a game" {
  with_server(() => {
    gather(["ann", "bob"])
    offer = send("ann", "start soon").trim().trim_suffix(".")
    [low, high] = offer.words().filter_map(word => word.to_int()) else panic("it offers a range")
    turns = each(0..=70)
    expect send("ann", "start {turns}").contains("starts a crossing") == (low <= turns <= high)
  })
}

test "choosing a limit needs a bowl and a friend, and a choice that's refused is forgotten" {
  with_server(() => {
    line = each("start 30", "start 1", "start 3")
    expect send_first("ann", line) == "Sorry: sit down first, with join BOWL NAME.\n"
    expect send("ann", "start 61") == bad_start
    gather(["ann"])
    expect send("ann", line) == "Sorry: wait for a friend to join this bowl.\n"
    gather(["bob"])
    expect_usual_limit(start_game(["ann", "bob"], starter: 1))
  })
}

test "players who choose different limits at once all get the limit of whoever started" {
  with_server(() => {
    gather(["p0", "p1", "p2"])
    replies = simulate(only: [], () => tasks.map_index(3, i => send("p{i}", "start 3{i}")))
    starter = replies.find_where(reply => not reply.contains("Sorry")) else panic("one is first")
    expect replies.all(reply => reply.count("Turn 1 of") == 1)
    expect replies.all(reply => reply.contains("p{starter} starts a crossing."))
    expect replies.all(reply => reply.contains("Turn 1 of 3{starter}."))
  })
}
