import tasks
import ./referee { key_in }
import ./soup

test "a client that doesn't read is cut off, and nothing is left once everyone has gone" {
  var state = State {}, tx = Tx.for_test()
  slow = state.connect()
  busy = state.connect()
  state.run(edit tx, slow, :join("miso", "ann"))
  for _ in 0..1000 {
    _ = tasks.sleep(3s)  // A bowl limits how fast players arrive.
    state.run(edit tx, busy, :join("miso", "bob"))
    state.run(edit tx, busy, :leave)
    expect not state.take_outbox(busy).is_last
  }

  outbox = state.take_outbox(slow)
  expect outbox.is_last and outbox.text.ends_with("You fell too far behind. Goodbye.\n")
  expect 49_152 - 100 < outbox.text.size < 49_152 + 100

  for id in [slow, busy, slow] { state.disconnect(edit tx, id) }
  expect state.clients.is_empty() and state.bowls.is_empty()
}

test "nothing counts that a connection sends once its seat has been taken back" {
  var state = State {}, tx = Tx.for_test()
  (ann, first, second) = (state.connect(), state.connect(), state.connect())
  state.run(edit tx, ann, :join("miso", "ann"))
  state.run(edit tx, first, :join("miso", "bob"))
  state.run(edit tx, ann, :play(:start(none)))
  state.run(edit tx, ann, :play(:propose(soup.nobody)))
  key = key_in(state.take_outbox(first).text) else panic("bob is shown a key")
  state.run(edit tx, second, :back("miso", key))
  for id in [ann, second] { _ = state.take_outbox(id) }

  commands: List<Command> = [
    :back("miso", key),
    :join("miso", "cy"),
    :play(:answer(false)),
    :leave,
    :quit,
  ]
  state.run(edit tx, first, each(commands))
  state.disconnect(edit tx, first)
  expect not state.has_output(ann)
    and not state.has_output(second)
    and state.move_deadline(second) is not none
}

// Starts a game whose players both hang up, and returns the command that brings one of them back.
fn State.cut_off_crew(edit self, edit tx: Tx, bowl_name: Name) -> Command {
  (ann, bob) = (@connect(), @connect())
  @run(edit tx, ann, :join(bowl_name, "ann"))
  @run(edit tx, bob, :join(bowl_name, "bob"))
  @run(edit tx, ann, :play(:start(none)))
  key = key_in(@take_outbox(ann).text) else panic("ann is shown a key")
  for id in [ann, bob] { @disconnect(edit tx, id) }
  :back(bowl_name, key)
}

test "1,000 games are paused at once, and one that resumes or expires makes room for another" {
  set_time_limit(120s)
  var state = State {}, tx = Tx.for_test()
  returns = List.filled_by(1001, number => state.cut_off_crew(edit tx, "b{number}"))
  expect state.run(edit tx, state.connect(), returns[1000]) fails :wrong_key
  state.run(edit tx, state.connect(), :join("b1000", "di"))

  _ = tasks.sleep(5m)
  state.run(edit tx, state.connect(), returns[999])
  kept = state.cut_off_crew(edit tx, "kept")
  ended = state.cut_off_crew(edit tx, "ended")
  expect state.run(edit tx, state.connect(), ended) fails :wrong_key

  // No join or return comes between the expiry and this pause.
  last = state.connect()
  state.run(edit tx, last, returns[0])
  _ = state.cut_off_crew(edit tx, "filler")
  _ = tasks.sleep(5m)
  state.disconnect(edit tx, last)
  expect state.bowls.keys().sorted() == ["b0", "b1000", "b999", "filler", "kept"]
  for command in [returns[0], kept] { state.run(edit tx, state.connect(), command) }
}
