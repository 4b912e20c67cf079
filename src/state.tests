import tasks
import ./referee { key_in }
import ./soup

test "a client that doesn't read is cut off, and nothing is left once everyone has gone" {
  var state = State {}, tx = Tx.for_test()
  slow = state.connect()
  busy = state.connect()
  state.run(edit tx, slow, :join("miso", "ann"))
  for _ in 0..1000 {
    _ = tasks.sleep(3s)  // A bowl limits how fast players arrive.
    state.run(edit tx, busy, :join("miso", "bob"))
    state.run(edit tx, busy, :leave)
    expect not state.take_outbox(busy).is_last
  }

  outbox = state.take_outbox(slow)
  expect outbox.is_last and outbox.text.ends_with("You fell too far behind. Goodbye.\n")
  expect 32_768 - 100 < outbox.text.size < 32_768 + 100

  for id in [slow, busy, slow] { state.disconnect(edit tx, id) }
  expect state.clients.is_empty() and state.bowls.is_empty()
}

test "nothing counts that a connection sends once its seat has been taken back" {
  var state = State {}, tx = Tx.for_test()
  (ann, first, second) = (state.connect(), state.connect(), state.connect())
  state.run(edit tx, ann, :join("miso", "ann"))
  state.run(edit tx, first, :join("miso", "bob"))
  state.run(edit tx, ann, :play(:start))
  state.run(edit tx, ann, :play(:propose(soup.nobody)))
  key = key_in(state.take_outbox(first).text) else panic("bob is shown a key")
  state.run(edit tx, second, :back("miso", key))
  for id in [ann, second] { _ = state.take_outbox(id) }

  commands: List<Command> = [
    :back("miso", key),
    :join("miso", "cy"),
    :play(:answer(false)),
    :leave,
    :quit,
  ]
  state.run(edit tx, first, each(commands))
  state.disconnect(edit tx, first)
  expect not state.has_output(ann) and not state.has_output(second) and state.is_waiting_for(second)
}
