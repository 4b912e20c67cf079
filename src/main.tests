// Scenes of the server as a whole. Those of the game are in scenes/, by subject.
import server/scenarios { checkpoint, run_command, send_sigterm, wait, write_bytes }
import ./scenes/helpers { deal, gather, is_connected, receive, send }

with scenarios

pub fn with_server(scenario: fn()) {
  scenarios.run(main, settings: ["--listen", "127.0.0.1:8090"], scenario)
}

fn serve_two_at_most() -> u8 {
  with Shared = state.new() {
    _ = listener.serve(
      "127.0.0.1",
      8090,
      listener.Options { ..talk.options, max_connections: 2 },
      _ => {},
      connection => talk.handle_connection(edit connection),
      talk.send_goodbye,
    )
  }

  0
}

test "a full server makes room by evicting a client that has never said anything" {
  scenarios.run(serve_two_at_most, () => {
    gather(["ann"])
    _ = receive("lurker")
    wait(6s)
    expect send("bob", "join miso bob").contains("bob sits down.")
    expect write_bytes("lurker", "", 1s).is_closed() and is_connected("ann")
  })
}

test "a shutdown says goodbye, and doesn't wait for idle players" {
  with_server(() => {
    gather(["ann"])
    since = checkpoint()
    send_sigterm()
    expect since.exit_codes() == [0]
    expect checkpoint().at - since.at < 1000
    expect receive("ann") == "The kitchen is closing. Goodbye.\n"
  })
}

test "a shutdown during a vote says goodbye to the whole crew" {
  with_server(() => {
    _ = deal(["ann", "bob"])
    _ = send("ann", "load pea")
    send_sigterm()
    expect receive("ann") == "The kitchen is closing. Goodbye.\n"
    expect receive("bob").ends_with("Type yes or no.\nThe kitchen is closing. Goodbye.\n")
  })
}

test "a bad option exits with 2 and a port that's in use with 1, and each says why" {
  with_server(() => {
    (arguments, code, reason) = each(
      ("", 2, "--listen"),
      ("--listen nonsense", 2, "HOST:PORT"),
      ("--listen 127.0.0.1:8090", 1, "in use"),
    )
    ended = run_command(arguments)
    expect ended.exit_code == code and ended.stderr.contains(reason)
    expect not ended.stdout.contains("listening on")
  })
}
