// Scenes of connections that send too much, stop reading, or hang up with lines still to be run.
import net
import random
import server/scenarios { close, wait, write_bytes }
import /src/main { with_server }
import /src/referee { Mail, Move, Referee, load_command }
import ./helpers {
  come_back, cook_answers, deal, dial, eve_visits, gather, longest_name, many_helps, no_such_seat,
  read_to_end, receive, send, take_seat,
}

with scenarios

// Lines that bob might send in a burst, each with the move that the referee takes it for.
const burst_lines: List<(Text, Move?)> = [
  ("no\n", :answer(false)),
  ("yes\r\n", :answer(true)),
  ("load nobody\n", :load([])),
  ("look\n", :look),
  ("leave\n", :leave),
  ("join miso bob\n", :join),
  ("quit\n", :quit),
  ("\n", none),
  ("dance\n", none),
  ("help\n".repeat(80), none),
  ("help\n".repeat(80), none),
  ("no".pad_end(256) + "\r\n", :answer(false)),
  ("no".pad_end(257) + "\n", :hang_up),  // The server ends the connection at this one.
]

// Sends this, and hangs up with everything unread just as eve joins. The simulated network loses
// what the server hasn't read by then, as Linux doesn't, so that race is left to test/run.stet.
fn hang_up_after(take socket: net.Conn, last: Str) {
  eve = dial()
  socket.add(last)
  wait(1s)
  simulate(only: [], () => {
    eve.add("join miso eve\n")
    Net.close(socket)
    wait(1s)
  })
}

// Leaves out eve's arrival and departure, which may come at any point.
fn without_eve(text: Str) -> List<Text> {
  text.lines().filter(line => not line.starts_with("eve ")).map(line => line.replace(", eve", ""))
}

test "however a connection ends, its place is freed" {
  with_server(() => {
    gather(["ann", "bob", "cy", "di", "ed"])
    close("bob")
    expect receive("ann") == "bob leaves the bowl.\n"
    expect send("cy", "quit").ends_with("Goodbye.\n")
    expect send("di", "x".repeat(300)).ends_with("That line is too long. Goodbye.\n")
    wait(29m)
    expect send("ann", "") == "cy leaves the bowl.\ndi leaves the bowl.\n"
    wait(2m)
    expect receive("ed").ends_with("You've been quiet for too long. Goodbye.\n")
    expect receive("ann") == "ed leaves the bowl.\n"
  })
}

test "a line may have 256 bytes, and nothing that follows quit is run" {
  with_server(() => {
    gather(["ann", "bob"])
    expect send("bob", "look".pad_end(256)).starts_with("At this bowl: ann, bob.")
    expect send("bob", "quit\nstart") == "Goodbye.\n"
    expect send("ann", "look".pad_end(257))
      == "bob leaves the bowl.\nThat line is too long. Goodbye.\n"
  })
}

test "the replies to a line go out before the goodbye for a long one that came with it" {
  with_server(() => {
    _ = deal(["ann", "bob"])
    _ = send("ann", "load pea")
    _ = receive("bob")
    seen = send("bob", "no\n{"x".repeat(300)}")
    expect seen.starts_with("Your answer is in.\nSomebody said no.") and seen.contains("Turn 2 of")
    expect seen.ends_with("or load nobody.\nThat line is too long. Goodbye.\n")
    told = receive("ann")
    expect told.starts_with("Somebody said no.") and told.contains("bob is cut off.")
  })
}

test "a web page can't play through its visitor's browser" {
  with_server(() => {
    gather(["ann"])
    expect write_bytes("page", "POST / HTTP/1.1\r\n\r\njoin miso eve\n", 1s).is_closed()
    expect receive("ann") == ""
  })
}

test "a player who stops reading is dropped, and the turn goes on" {
  with_server(() => {
    _ = deal(["ann", "bob"])
    _ = send("ann", "load pea")

    // This fills bob's connection well before he would be dropped for not moving.
    var seen = Text()
    for _ in 0..24 {
      _ = eve_visits(28, longest_name)
      wait(1m)
      seen += receive("ann")
      if seen.contains("bob is cut off.") { break }
    }

    expect seen.contains("bob is cut off.") and not seen.contains("too far behind")
    expect seen.ends_with(
      "You're the captain. Type load and one or two passengers, or load nobody.\n"
    )
  })
}

test "a stranger who keeps coming and going can't cost a slow reader their seat" {
  with_server(() => {
    _ = deal(["ann", "bob"])
    _ = send("ann", "load pea")
    for _ in 0..20 {
      _ = eve_visits(100, longest_name)
      _ = receive("ann")
    }

    // Bob has read nothing for a few seconds.
    seen = send("bob", "no")
    expect not seen.contains("You fell too far behind.")
    expect seen.contains("Your answer is in.\nSomebody said no.")
  })
}

test "a player who closes only their sending side gets every reply, and is then cut off" {
  with_server(() => {
    keys = deal(["ann", "bob"]).keys
    bob = take_seat(keys["bob"])
    _ = send("ann", "load pea")
    bob.add("no\nlook\n")
    Net.shutdown(bob)

    seen = read_to_end(bob).cut_text("May it sail? Type yes or no.\n").1 else panic("he's asked")
    expect seen.starts_with("Your answer is in.\nSomebody said no.")
    expect seen.contains("At this bowl: ann, bob.\n\nTurn 2 of")
    expect seen.ends_with("or load nobody.\n")
    told = receive("ann")
    expect told.starts_with("Somebody said no.") and told.contains("bob is cut off.")
    expect come_back("bob2", keys["bob"]).starts_with("bob is back.")
  })
}

test "a no counts though its sender hangs up at once, whatever they've left unread" {
  with_server(() => {
    dealt = deal(["ann", "bob"])
    bob = take_seat(dealt.keys["bob"])
    _ = send("ann", load_command(dealt.safe_load()))
    hang_up_after(bob, each("", many_helps) + "no\n")

    (_, rest) = receive("ann").cut_text("Somebody said no.")
    expect rest?.contains("bob is cut off.") == true
    view = come_back("bob2", dealt.keys["bob"])
    expect view.contains("Turn 2 of") and view.contains("far         (nobody)")
  })
}

test "a last quit or leave gives up the seat, though its sender hangs up at once" {
  with_server(() => {
    dealt = deal(["ann", "bob"])
    bob = take_seat(dealt.keys["bob"])
    _ = send("ann", load_command(dealt.safe_load()))
    hang_up_after(bob, each("", many_helps) + each("quit\n", "leave\n", "quit\nno\n"))

    seen = receive("ann")
    expect seen.contains("bob leaves the bowl.") and not seen.contains("bob is cut off.")
    expect seen.contains("The spoon sails") and come_back("bob2", dealt.keys["bob"]) == no_such_seat
  })
}

test "a last load is put to the vote, though its captain hangs up at once" {
  with_server(() => {
    keys = deal(["ann", "bob"]).keys
    hang_up_after(take_seat(keys["ann"]), each("", many_helps) + "load pea\n")

    (_, rest) = receive("bob").cut_text("ann proposes a load.")
    expect rest?.contains("ann is cut off.") == true
    expect send("bob", "no").starts_with("Your answer is in.")
  })
}

test "half a line doesn't count when its sender hangs up" {
  with_server(() => {
    dealt = deal(["ann", "bob"])
    bob = take_seat(dealt.keys["bob"])
    _ = send("ann", load_command(dealt.safe_load()))
    hang_up_after(bob, each("", many_helps) + "no")
    expect receive("ann")
      .contains("bob is cut off.\n{cook_answers}Everybody said yes. The spoon sails")
  })
}

test "whatever a player sends before they hang up counts, in order, as if they had stayed" (
  seed: Int,
) {
  with_server(() => {
    var rng = random.new(seed), referee = Referee { bowl: "miso" }, sent = Mail()
    dealt = deal(["ann", "bob"])
    for name in ["ann", "bob"] { _ = referee.expected(name, :join, sent) }
    sent["ann"] = dealt.openings[0]
    sent["bob"] = dealt.openings[1]
    _ = referee.expected("ann", :start(none), sent)
    bob = take_seat(dealt.keys["bob"])
    _ = send("ann", "load pea")
    _ = referee.expected("ann", :load(["pea"]), sent)

    var burst = Text(), expected = Text(), has_ended = false
    for _ in 0..rng.below(10) {
      (line, move) = burst_lines[rng.below(burst_lines.size)]
      burst += line
      if move is some(made) and not has_ended {
        expected += referee.expected("bob", made, sent).get("ann") else ""
        has_ended = made is :quit | :hang_up
      }
    }

    expected += referee.expected("bob", :hang_up, sent).get("ann") else ""
    eve = dial()
    bob.add(burst + if rng.chance(0.5) { "quit" } else { "" })
    wait(1s)
    eve.add("join miso eve\nleave\n")
    if rng.chance(0.5) { net.reset(bob) } else { Net.close(bob) }
    wait(1s)
    expect without_eve(receive("ann")) == without_eve(expected)
  })
}
