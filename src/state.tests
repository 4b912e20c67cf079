import tasks

test "a client that doesn't read is cut off, and nothing is left once everyone has gone" {
  var state = State {}, tx = Tx.for_test()
  slow = state.connect()
  busy = state.connect()
  state.run(edit tx, slow, :join("miso", "ann"))
  for _ in 0..1000 {
    _ = tasks.sleep(3s)  // A bowl limits how fast players arrive.
    state.run(edit tx, busy, :join("miso", "bob"))
    state.run(edit tx, busy, :leave)
    expect not state.take_outbox(busy).is_last
  }

  outbox = state.take_outbox(slow)
  expect outbox.is_last and outbox.text.ends_with("You fell too far behind. Goodbye.\n")
  expect 32_768 - 100 < outbox.text.size < 32_768 + 100

  for id in [slow, busy, slow] { state.disconnect(edit tx, id) }
  expect state.clients.is_empty() and state.bowls.is_empty()
}
