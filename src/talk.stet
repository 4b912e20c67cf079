// Handles one connection: it sends what's in the client's outbox, and runs each line that it reads.
import net
import shared_state
import tasks
import server/listener
import ./bowl { ClientId }
import ./command { ParseError, max_name_size }
import ./game
import ./puzzle { max_turns, min_turns }
import ./state { Shared }

const max_line_size = 256

// The replies to a burst of lines go out together, up to this size.
const max_batch_size = 64 << 10

pub const options: listener.Options = listener.Options {
  idle_timeout: bowl.max_silence,
  shutdown_timeout: 4s,
  files_per_connection: 0,
  memory_per_connection: 20_480 + 2 * state.max_outbox_size,
  limits: tasks.Limits { cpu: :per_slice(10s), memory: 4 << 20 },
}

const welcome = "Welcome to Ferry Across the Soup. Type join BOWL NAME to sit down, or help.\n"

// However the connection ends, its Session is dropped, and that takes the player from their bowl.
unique type Session { id: ClientId } cleanup disconnect(id)

fn disconnect(id: ClientId) {
  shared_state.change(Shared, (state, tx) => state.disconnect(edit tx, id))
}

pub fn handle_connection(edit connection: listener.Connection) {
  session = Session { id: shared_state.change(Shared, (state, _) => state.connect()) }
  send(connection.socket, session.id, welcome)

  // Until the first line there's nothing to push, and this read lets a full listener evict a client
  // that never says anything. After it, how long a client may be silent is up to its bowl.
  connection.mark_idle()
  run_line(session.id, connection.read_line(max_line_size).utf8_lossy())
  connection.idle_timeout = forever
  var last_input = Clock.monotonic(), batch = Text()
  loop {
    outbox = shared_state.change(Shared, (state, tx) => {
      state.cut_off_if_late(edit tx, session.id)
      state.take_outbox(session.id)
    })

    batch += outbox.text
    if outbox.is_last or batch.size >= max_batch_size or not has_short_line(connection) {
      send(connection.socket, session.id, replace(edit batch, ""))
      if outbox.is_last { return }
      connection.mark_idle()  // A shutdown doesn't wait for a connection that is between requests.
    }

    if not has_line(connection) { wait_for_input(edit connection, session.id, edit last_input) }
    if not has_line(connection) { continue }
    line = connection.read_line_or(
      max_line_size,
      state.output_for(session.id),
      () => has_output(session.id),
    ) else continue

    run_line(session.id, line.utf8_lossy())
  }
}

// What's sent to a client that has hung up is just dropped. Its last lines may have yet to be read,
// and `Connection.send` would fail and take them with it.
fn send(socket: net.Conn, id: ClientId, text: Str) {
  if text.is_empty() { return }
  :sent(at_once) = Net.write_some(socket, text) else return
  var rest = text.bytes[at_once..]
  while not rest.is_empty() {
    // A slow reader mustn't hold up a game, even one that begins to wait for them meanwhile.
    limit = min(time_to_move(id), bowl.max_move_time)
    if limit <= 0s { fail listener.EndReason.aborted }
    match tasks.within(limit, () => net.write_counted(socket, rest, options.write_timeout)) {
      :whole((:sent | :closed, _)) => return
      :cut_short((_, count)) if not tasks.is_canceled() => rest = rest[count..]
      else => fail listener.EndReason.aborted
    }
  }
}

fn has_output(id: ClientId) -> Bool { shared_state.read(Shared, state => state.has_output(id)) }

// Whether a line can be read, or refused for its length, without waiting.
fn has_line(connection: listener.Connection) -> Bool {
  connection.buffered().has('\n') or connection.buffered_size() > max_line_size + "\r".size
}

// Whether the next read will neither wait nor fail.
fn has_short_line(connection: listener.Connection) -> Bool {
  connection.buffered().find('\n') is some(size) and size <= max_line_size
}

// Waits for any byte, for something to send or for a move to be late. It fails if the client is
// silent for too long.
fn wait_for_input(
  edit connection: listener.Connection,
  id: ClientId,
  edit last_input: MonotonicTime,
) {
  size_before = connection.buffered_size()
  event = connection.wait_for_more_input_or(
    state.output_for(id),
    min(time_to_move(id), time_to_speak(id, last_input)),
    () => has_output(id),
  )
  if connection.buffered_size() > size_before { last_input = Clock.monotonic() }

  // A game may have begun just as the time ran out, so ask again.
  if event is :timed_out and time_to_speak(id, last_input) <= 0s { fail listener.EndReason.idle }
}

fn time_to_move(id: ClientId) -> Duration {
  time_until(shared_state.read(Shared, state => state.move_deadline(id)))
}

fn time_to_speak(id: ClientId, last_input: MonotonicTime) -> Duration {
  time_until(shared_state.read(Shared, state => state.silence_deadline(id, last_input)))
}

fn time_until(deadline: MonotonicTime?) -> Duration {
  if deadline is some(time) { time - Clock.monotonic() } else { forever }
}

// People mistype, so a bad line gets a hint and the connection stays open.
fn run_line(id: ClientId, line: Str) {
  if line.is_blank() { return }
  shared_state.change(Shared, (state, tx) => state.run(edit tx, id, command.parse(line))) catch e {
    reason = match e {
      ParseError(error) => explain_parse_error(error)
      state.Refusal(refusal) => explain_state_refusal(refusal)
      bowl.Refusal(refusal) => explain_bowl_refusal(refusal)
      game.Refusal(refusal) => explain_game_refusal(refusal)
    }

    shared_state.change(Shared, (state, tx) => state.tell(edit tx, id, "Sorry: {reason}\n"))
  }
}

fn explain_parse_error(error: ParseError) -> Text {
  match error {
    :unknown_command => "that isn't a command. Type help to see them."
    :bad_name => "type join BOWL NAME, each up to {max_name_size} of a-z, 0-9 and -."
    :bad_back => "type back BOWL KEY."
    :bad_start => "type start, or start TURNS with a number from {min_turns} to {max_turns}."
    :bad_load => "name each passenger once, as in load pea leek, or type load nobody."
    :ambiguous(word, names) => "\"{word}\" could mean {names.join(" or ")}."
  }
}

table explain_state_refusal(refusal: state.Refusal) -> Text {
  :already_seated => "you're already at a bowl."
  :not_seated     => "sit down first, with join BOWL NAME."
}

table explain_bowl_refusal(refusal: bowl.Refusal) -> Text {
  :name_taken      => "somebody at that bowl has that name."
  :seat_kept       => "that seat is being kept. If it's yours, type back BOWL KEY."
  :bowl_kept       => "that bowl is being kept for its crew. If you're one of them, type back BOWL KEY."
  :bowl_full       => "that bowl is full."
  :bowl_busy       => "too many have come and gone at that bowl. Try again in a minute."
  :wrong_key       => "no seat there has that key."
  :back_too_often  => "you've come back too often. Try again in a minute."
  :too_few_players => "wait for a friend to join this bowl."
  :too_few_turns   => "no puzzle can be solved in fewer than {min_turns} turns."
  :game_under_way  => "a crossing is already under way."
  :no_game         => "no crossing is under way."
  :watching        => "you're watching until the next crossing."
}

table explain_game_refusal(refusal: game.Refusal) -> Text {
  :game_over      => "the crossing is over."
  :not_captain    => "you aren't the captain this turn."
  :vote_under_way => "a load is still waiting for its answers."
  :too_heavy      => "the spoon holds only two."
  :wrong_rim      => "passengers can board only from the rim where the spoon is."
  :not_asked      => "nobody is waiting for an answer from you."
}

// The listener calls this whenever a connection ends, unless handle_connection returned normally.
pub fn send_goodbye(socket: net.Conn, reason: listener.EndReason) {
  text = match reason {
    :full => "The kitchen is full. Try again later.\n"
    :draining => "The kitchen is closing. Goodbye.\n"
    :idle => "You've been quiet for too long. Goodbye.\n"
    :too_long => "That line is too long. Goodbye.\n"
    :stopped(_) | :closed | :aborted => return
  }

  _ = Net.write(socket, text)
}
