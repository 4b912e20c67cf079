// Handles one connection: it sends what's in the client's outbox, and runs each line that it reads.
import net
import shared_state
import tasks
import server/listener
import ./bowl { ClientId }
import ./command { ParseError }
import ./game
import ./state { Outbox, Shared }
import ./words

const max_line_size = 256

// The replies to a burst of lines go out together, up to this size.
const max_batch_size = 64 << 10

// A game may begin to wait for a player during a write to them, and that doesn't wake the write. No
// wait is shorter than this, so a write that asks again this often never misses a deadline.
const deadline_check_interval = bowl.max_move_time

// What the listener allows by default for a connection, before it holds anything of ours.
const bare_connection_memory = 20_480

pub const options: listener.Options = listener.Options {
  idle_timeout: bowl.max_silence,
  shutdown_timeout: 4s,
  files_per_connection: 0,

  // One outbox may be filling while the last is being written.
  memory_per_connection: bare_connection_memory + 2 * state.max_outbox_size,
  limits: tasks.Limits { cpu: :per_slice(10s), memory: 4 << 20 },
}

// How much of the next line has arrived. Reading an unfinished one would wait, and reading a long
// one may fail, and end the connection.
type NextLine = unfinished | short | long

// However the connection ends, its Session is dropped, and that takes the player from their bowl.
unique type Session { id: ClientId } cleanup disconnect(id)

fn disconnect(id: ClientId) {
  shared_state.change(Shared, (state, tx) => state.disconnect(edit tx, id))
}

pub fn handle_connection(edit connection: listener.Connection) {
  session = Session { id: shared_state.change(Shared, (state, _) => state.connect()) }
  send(connection.socket, session.id, words.welcome)

  // Until the first line there's nothing to push, and this read lets a full listener evict a client
  // that never says anything. After it, how long a client may be silent is up to its bowl.
  connection.mark_idle()
  run_line(session.id, connection.read_line(max_line_size).utf8_lossy())
  connection.idle_timeout = forever
  var last_input = Clock.monotonic()
  loop {
    replies = run_burst(edit connection, session.id)
    send(connection.socket, session.id, replies.text)
    if replies.is_last { return }
    connection.mark_idle()  // A shutdown doesn't wait for a connection that is between requests.

    // A line that ends a wait is run before the clock is checked again.
    if wait_for_line(edit connection, session.id, edit last_input) {
      run_next_line(edit connection, session.id)
    }
  }
}

// Runs the lines that have already arrived, and returns all that there is to send. It stops before
// any read that might wait or fail, so that the replies so far are neither held up nor lost.
fn run_burst(edit connection: listener.Connection, id: ClientId) -> Outbox {
  var replies = check_time_and_take_outbox(id)
  while not replies.is_last
      and replies.text.size < max_batch_size
      and next_line(connection) is :short {
    run_next_line(edit connection, id)
    more = check_time_and_take_outbox(id)
    replies.text += more.text
    replies.is_last = more.is_last
  }

  replies
}

// This comes between every two lines, so that no burst can put off a move's deadline.
fn check_time_and_take_outbox(id: ClientId) -> Outbox {
  shared_state.change(Shared, (state, tx) => {
    state.cut_off_if_late(edit tx, id)
    state.take_outbox(id)
  })
}

fn next_line(connection: listener.Connection) -> NextLine {
  match connection.buffered().find('\n') {
    some(size) if size <= max_line_size => :short

    // A line of the greatest size may have its CR, and still be waiting for its LF.
    none if connection.buffered_size() <= max_line_size + "\r".size => :unfinished
    else => :long
  }
}

// Waits for any byte, for something to send or for a move to be late, unless there's a line to read
// already. Returns whether there's one now. It fails if the client is silent for too long.
fn wait_for_line(
  edit connection: listener.Connection,
  id: ClientId,
  edit last_input: MonotonicTime,
) -> Bool {
  if next_line(connection) is not :unfinished { return true }

  size_before = connection.buffered_size()
  event = connection.wait_for_more_input_or(
    state.output_for(id),
    min(time_to_move(id), time_to_speak(id, last_input)),
    () => has_output(id),
  )
  if connection.buffered_size() > size_before { last_input = Clock.monotonic() }

  // A game may have begun just as the time ran out, so ask again.
  if event is :timed_out and time_to_speak(id, last_input) <= 0s { fail listener.EndReason.idle }
  next_line(connection) is not :unfinished
}

// The listener lets other connections run first, and may leave the line unread if there's something
// to send.
fn run_next_line(edit connection: listener.Connection, id: ClientId) {
  line =
    connection.read_line_or(max_line_size, state.output_for(id), () => has_output(id)) else return
  run_line(id, line.utf8_lossy())
}

// What's sent to a client that has hung up is just dropped. Its last lines may have yet to be read,
// and `Connection.send` would fail and take them with it.
fn send(socket: net.Conn, id: ClientId, text: Str) {
  if text.is_empty() { return }
  :sent(at_once) = Net.write_some(socket, text) else return
  var rest = text.bytes[at_once..]
  while not rest.is_empty() {
    // A slow reader mustn't hold up a game.
    limit = min(time_to_move(id), deadline_check_interval)
    if limit <= 0s { fail listener.EndReason.aborted }
    match tasks.within(limit, () => net.write_counted(socket, rest, options.write_timeout)) {
      :whole((:sent | :closed, _)) => return
      :cut_short((_, count)) if not tasks.is_canceled() => rest = rest[count..]
      else => fail listener.EndReason.aborted
    }
  }
}

fn has_output(id: ClientId) -> Bool { shared_state.read(Shared, state => state.has_output(id)) }

fn time_to_move(id: ClientId) -> Duration {
  time_until(shared_state.read(Shared, state => state.move_deadline(id)))
}

fn time_to_speak(id: ClientId, last_input: MonotonicTime) -> Duration {
  time_until(shared_state.read(Shared, state => state.silence_deadline(id, last_input)))
}

fn time_until(deadline: MonotonicTime?) -> Duration {
  if deadline is some(time) { time - Clock.monotonic() } else { forever }
}

// People mistype, so a bad line gets a hint and the connection stays open.
fn run_line(id: ClientId, line: Str) {
  if line.is_blank() { return }
  shared_state.change(Shared, (state, tx) => state.run(edit tx, id, command.parse(line))) catch e {
    reason = match e {
      ParseError(error) => words.explain_parse_error(error)
      state.Refusal(refusal) => words.explain_state_refusal(refusal)
      bowl.Refusal(refusal) => words.explain_bowl_refusal(refusal)
      game.Refusal(refusal) => words.explain_game_refusal(refusal)
    }

    shared_state.change(Shared, (state, tx) => state.tell(edit tx, id, words.sorry(reason)))
  }
}

// The listener calls this whenever a connection ends, unless handle_connection returned normally.
pub fn send_goodbye(socket: net.Conn, reason: listener.EndReason) {
  text = match reason {
    :full => words.kitchen_is_full
    :draining => words.kitchen_is_closing
    :idle => words.quiet_too_long
    :too_long => words.line_too_long
    :stopped(_) | :closed | :aborted => return
  }

  _ = Net.write(socket, text)
}
