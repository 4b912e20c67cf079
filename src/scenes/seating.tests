// Scenes of sitting down at a bowl and getting up, and of the limit on arrivals.
import tasks
import server/scenarios { close, wait, write_bytes }
import /src/main { with_server }
import /src/model { rules_in }
import /src/referee { key_in }
import ./helpers { deal, eve_visits, gather, hint, receive, send }

with scenarios

test "players see who comes to their own bowl, and who goes" {
  with_server(() => {
    expect receive("ann").starts_with("Welcome to Ferry Across the Soup.")
    expect send("ann", "join miso ann") == "ann sits down. At this bowl: ann.\n{hint}"
    expect send("other", "join borscht ann").ends_with("At this bowl: ann.\n{hint}")
    expect send("bob", "join miso bob\r").ends_with("At this bowl: ann, bob.\n{hint}")
    expect send("bob", "leave") == "bob leaves the bowl.\n"
    expect receive("ann") == "bob sits down. At this bowl: ann, bob.\nbob leaves the bowl.\n"
    expect receive("other") == ""
  })
}

test "a mistake gets a hint, and the player can go on" {
  with_server(() => {
    gather(["ann"])
    expect send("ann", "join miso anna") == "Sorry: you're already at a bowl.\n"
    expect send("ann", "dance").starts_with("Sorry: that isn't a command.")
    expect send("ann", "load x").starts_with("Sorry: name each passenger once")
    expect send("ann", "load c") == "Sorry: \"c\" could mean crouton or carrot.\n"
    expect send("ann", "") == ""
    expect send("bob", "join miso").contains("Sorry: type join BOWL NAME, each up to 20 of")
    expect send("bob", "leave").ends_with("Sorry: sit down first, with join BOWL NAME.\n")
    expect send("bob", "join miso ANN") == "Sorry: somebody at that bowl has that name.\n"
    expect send("bob", "join miso bob") == "bob sits down. At this bowl: ann, bob.\n{hint}"
  })
}

test "a comma is read as a space, and a byte that isn't text is refused like any other slip" {
  with_server(() => {
    expect send("ann", "join miso,ann").ends_with("ann sits down. At this bowl: ann.\n{hint}")
    gather(["bob"])
    unknown = "Sorry: that isn't a command. Type help to see them.\n"
    expect send("bob", ",") == unknown
    expect write_bytes("bob", [0xFF, '\n'], 1s).bytes().utf8_lossy() == unknown

    reply = write_bytes("eve", concat(["join miso e", [0xFF, '\n']]), 1s)
    expect reply.bytes().ends_with("Sorry: type join BOWL NAME, each up to 20 of a-z, 0-9 and -.\n")
    expect send("ann", "start ,30").contains("Turn 1 of 30.")
  })
}

test "six players who arrive at once get five places" {
  with_server(() => {
    replies = simulate(only: [], () => tasks.map_index(6, i => send("p{i}", "join miso p{i}")))
    expect replies.count(reply => reply.ends_with("Sorry: that bowl is full.\n")) == 1
  })
}

test "a latecomer watches, even under the name of a player who left" {
  with_server(() => {
    _ = deal(["ann", "bob"])
    _ = send("ann", "quit")
    expect receive("bob")
      .ends_with("You're the captain. Type load and one or two passengers, or load nobody.\n")

    seen = send("eve", "join miso ann") + send("eve", "look")
    expect rules_in(seen).is_empty() and key_in(seen) is none
    expect seen.ends_with("You're watching until the next crossing.\nThe captain is bob.\n")
    expect send("eve", each("load pea", "no"))
      == "Sorry: you're watching until the next crossing.\n"

    close("bob")
    expect receive("eve") == "bob is cut off.\nThe crew has gone. {hint}"
  })
}

test "a bowl seats 30 arrivals in a minute, and those who are turned away don't count" {
  with_server(() => {
    busy = "Sorry: too many have come and gone at that bowl. Try again in a minute.\n"
    gather(["ann"])
    for _ in 0..50 { _ = send("eve", "join miso ann") }
    expect eve_visits(29) == 29
    _ = receive("ann")

    expect send("bob", "join miso bob").ends_with(busy)
    expect send("bob", "join borscht bob\nleave").starts_with("bob sits down.")
    wait(30s)
    expect send("bob", "join miso bob\n".repeat(40)).count(busy) == 40
    expect send("ann", "look") == "At this bowl: ann.\n{hint}"
    wait(30s)
    expect send("bob", "join miso bob") == "bob sits down. At this bowl: ann, bob.\n{hint}"
  })
}

test "starting a game doesn't make room for a 31st arrival" {
  with_server(() => {
    gather(["ann", "bob"])
    expect eve_visits(28) == 28
    expect send("ann", "start").contains("ann starts a crossing.")
    expect send("cy", "join miso cy").contains("Sorry: too many have come and gone at that bowl.")
  })
}

test "a full crew can get up and sit down again five times in a minute" {
  with_server(() => {
    names: List<Str> = ["ann", "bob", "cy", "di", "ed"]
    gather(names)
    for _ in 0..5 {
      for name in names { expect send(name, "leave\njoin miso {name}").ends_with(hint) }
    }

    expect send("ann", "start").contains("ann starts a crossing.")
  })
}
